.list-field { display: grid; grid-template-columns: minmax(0, 1fr); align-content: start; gap: 0.35rem; }
h3 { margin: 0; font: 700 1.1rem var(--font-heading); }
p { margin: 0; font-size: 0.82rem; }

textarea {
  height: min(17rem, 32dvh);
  field-sizing: fixed;
  font: 0.76rem/1.5 ui-monospace, monospace;
  text-overflow: clip;
  white-space: pre;
}

.choices { margin-block: 0.3rem; overflow-wrap: anywhere; }
legend { font-weight: 600; }

.remarks { margin: 0; padding: 0; list-style: none; color: var(--muted-foreground); font-size: 0.78rem; }
.list-field .remarks { max-height: 6rem; overflow-y: auto; color: var(--warning); }
