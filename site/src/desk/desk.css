aside {
  padding: 0.25rem 1rem 0;
  border: 1px solid var(--hairline);
  border-top: 4px solid var(--spotlight);
  background: var(--card);
}

.finished { display: grid; justify-items: start; gap: 0.6rem; padding-block: 0.5rem 1.25rem; }
.finished h2 { margin: 0; font: 700 1.35rem var(--font-heading); }
.finished p { margin: 0; }

@media (min-width: 68.01rem) {
  aside { position: sticky; top: 0.75rem; max-height: calc(100dvh - 5.5rem); overflow-y: auto; }
}
