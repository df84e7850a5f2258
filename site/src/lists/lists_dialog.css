.lists { width: min(70rem, 100vw - 1.5rem); max-width: none; }
form { max-width: none; }
h2 { margin: 0; font: 700 1.6rem var(--font-heading); }
p { max-width: 48rem; margin: 0; }
.county { max-width: 18rem; }
.pair { display: grid; grid-template-columns: repeat(auto-fit, minmax(min(20rem, 100%), 1fr)); gap: 1.25rem; }
.dropped ul { margin: 0.35rem 0 0; padding: 0; list-style: none; font-size: 0.85rem; overflow-wrap: anywhere; }
