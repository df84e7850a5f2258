.lookalike { padding: 0.5rem 0.65rem; background: var(--warning-soft); font-size: 0.82rem; }
p { margin: 0 0 0.4rem; }
