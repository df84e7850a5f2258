.recording { width: min(28rem, 100vw - 1.5rem); }
h2 { margin: 0; font: 700 1.6rem var(--font-heading); }
p { margin: 0; overflow-wrap: anywhere; }
small { display: block; color: var(--muted-foreground); }
.record-button { font-size: 0.76rem; }

@media print {
  .record-button { display: none; }
}
