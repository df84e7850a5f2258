.paper { max-width: 88rem; margin-inline: auto; padding: 0 clamp(0.9rem, 2.5vw, 2rem) 4rem; }

main {
  display: grid;
  grid-template-columns: minmax(0, 1fr) clamp(24rem, 32vw, 28rem);
  align-items: start;
  gap: 2rem;
  padding-top: 1.1rem;
}

h1 { margin: 0; font: 700 clamp(1.55rem, 2.6vw, 2.15rem)/1.1 var(--font-heading); letter-spacing: -0.01em; white-space: pre-line; }
.standfirst { min-height: 2lh; margin: 0.5rem 0 0.9rem; color: var(--muted-foreground); font: 1.1rem/1.3 var(--font-heading); }
figure { margin: 0; }
figcaption { padding-top: 0.5rem; border-top: 1px solid var(--foreground); color: var(--muted-foreground); font-size: 0.78rem; }

@media print, (max-width: 68rem) {
  main { grid-template-columns: minmax(0, 1fr); }
}

.to-desk { margin-bottom: 1rem; }

@media (min-width: 68.01rem) {
  .to-desk { display: none; }
}

@media print {
  .on-screen { display: none; }
}
