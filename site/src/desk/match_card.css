.match { display: flex; flex: 1; flex-direction: column; gap: 0.75rem; }

header { display: flex; justify-content: space-between; align-items: baseline; gap: 0.75rem; }
h2 { margin: 0; font: 700 1.35rem/1.15 var(--font-heading); overflow-wrap: anywhere; }
.badge { flex: none; }
ul { margin: 0; padding: 0; list-style: none; outline: none; }
.nothing { margin: 0.3rem 0 0; color: var(--muted-foreground); font: italic 0.95rem var(--font-heading); }

.rows li {
  display: grid;
  grid-template-columns: auto minmax(0, 1fr) auto auto;
  align-items: baseline;
  gap: 0 0.5rem;
  padding-block: 0.35rem;
  border-bottom: 1px solid var(--hairline);
  line-height: 1.3;
}

.name { font-size: 0.88rem; font-weight: 600; overflow-wrap: anywhere; }
.finding { font-weight: 700; font-variant-numeric: tabular-nums; text-align: right; }
.repeat .finding { color: var(--muted-foreground); font-weight: 400; text-decoration: line-through; }
.rows small { grid-area: 2 / 2; color: var(--muted-foreground); font-size: 0.76rem; overflow-wrap: anywhere; }
.own { grid-area: 3 / 2 / auto / -1; }
.rows button { grid-area: 1 / 4 / 3; align-self: center; margin-right: -0.4rem; }

.rows select {
  grid-area: 2 / 3;
  width: 7.4rem;
  height: 1.5rem;
  min-height: 0;
  padding-block: 0;
  padding-left: 0.4rem;
  font-size: 0.76rem;
}

.reasons li { display: flex; gap: 0.45rem; margin-top: 0.25rem; font-size: 0.82rem; line-height: 1.3; }

footer {
  display: grid;
  gap: 0.6rem;
  margin-top: auto;
  padding-block: 0.65rem 0.9rem;
  border-top: 1px solid var(--foreground);
  background: var(--card);
}

/* The buttons stay in reach, however many rows the match has. */
@media (min-width: 68.01rem) {
  footer { position: sticky; bottom: 0; }
}
