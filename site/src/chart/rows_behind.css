section { margin-top: 1.5rem; }

/* Scrolling to the heading brings the first rows into view with it. */
header {
  display: flex;
  flex-wrap: wrap;
  justify-content: space-between;
  align-items: center;
  gap: 0.5rem;
  margin-bottom: 0.6rem;
  scroll-margin-bottom: 16rem;
}

h2 { margin: 0; font: 700 1.35rem var(--font-heading); }
h2 span, .places b { color: var(--tone); }
section :global(td) { padding-block: 0.55rem; vertical-align: top; }
.site { display: block; line-height: 1.3; }
.link { font-size: 0.78rem; }

.sources { display: grid; gap: 0.4rem; text-align: left; }
.source { display: flex; align-items: baseline; gap: 0.4rem; font-size: 0.82rem; line-height: 1.3; }
.source .row-id { flex: none; }
small { display: block; color: var(--muted-foreground); font-size: 0.74rem; }

.places { display: inline-grid; justify-items: end; gap: 0.2rem; width: 4.5rem; }
.places span { height: 0.55rem; background: var(--fill); print-color-adjust: exact; }

/* On a phone each site is a card, in which the two lists need the whole width. */
section :global(td:has(.sources)) { flex-basis: 100%; grid-column: 1 / -1; }

@media print {
  .link, header > :global(:not(h2)) { display: none; }
}
