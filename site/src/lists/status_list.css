.statuses { margin-top: 0.5rem; }
legend { font-weight: 600; }
ul { max-height: 16rem; margin: 0; padding: 0; overflow-y: auto; list-style: none; }

li {
  display: grid;
  grid-template-columns: minmax(0, 1fr) 9rem;
  align-items: center;
  gap: 0.75rem;
  padding: 0.25rem 0.2rem 0.25rem 0;
  font-size: 0.85rem;
  line-height: 1.25;
}

li + li { border-top: 1px solid var(--hairline); }
.status-text { overflow-wrap: anywhere; }
.status-text small { white-space: nowrap; }
small { font-size: 0.76rem; }
small:not(.warning) { color: var(--muted-foreground); }
