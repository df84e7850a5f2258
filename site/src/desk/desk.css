aside {
  padding: 0.25rem 1rem 0;
  border: 1px solid var(--hairline);
  border-top: 4px solid var(--spotlight);
  background: var(--card);
  outline: none;
}

.tray { padding: 0.75rem 0 0; }
small { display: block; color: var(--muted-foreground); font-size: 0.78rem; }

.latest, .shortcut-offer, .sites li, .sites .plain {
  display: flex;
  justify-content: space-between;
  align-items: center;
  gap: 0.75rem;
}

.latest, .shortcut-offer { margin: 0 0 0.6rem; padding: 0.3rem 0.6rem; background: var(--wash); font-size: 0.82rem; }
.link, .shortcut-offer button { flex: none; }
.sites { margin: 0 0 0.5rem; padding: 0; list-style: none; outline: none; font-size: 0.88rem; }
.sites li { padding-block: 0.45rem; overflow-wrap: anywhere; }
.sites li:has(.survey-row) { display: grid; grid-template-columns: minmax(0, 1fr) auto; row-gap: 0.15rem; }
.survey-row { grid-column: 1 / -1; color: var(--muted-foreground); font-size: 0.78rem; }
.sites li + li { border-top: 1px solid var(--hairline); }
.sites .plain { width: 100%; text-align: left; white-space: normal; }
.sites .plain:hover b { text-decoration: underline; }

/* The desk keeps its height, so that its buttons stay under the pointer from one match to the next. */
@media (min-width: 68.01rem) {
  aside { position: sticky; top: 0.75rem; height: min(100dvh - 5.5rem, 46rem); }
  aside, .tray { display: flex; flex-direction: column; }
  aside > :global([role="tablist"]) { flex: none; }
  .tray { flex: 1; margin-inline: -1rem; padding-inline: 1rem; overflow-y: auto; }
}

@media print {
  aside { display: none; }
}
