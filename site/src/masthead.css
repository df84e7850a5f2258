header {
  display: flex;
  flex-wrap: wrap;
  align-items: center;
  gap: 0.25rem 1rem;
  padding-block: 0.6rem;
  border-bottom: 3px double var(--foreground);
}

.nameplate { margin: 0; font: italic 700 1.45rem var(--font-heading); }
.tools { display: flex; flex-wrap: wrap; gap: 0.25rem; }

@media (min-width: 50rem) {
  .tools { margin-left: auto; }
}

@media print {
  .tools { display: none; }
}
