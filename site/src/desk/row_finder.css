.option {
  display: grid;
  grid-template-columns: auto minmax(0, 1fr) auto;
  align-items: baseline;
  gap: 0.5rem;
  width: 100%;
  padding-block: 0.2rem;
  font-size: 0.85rem;
}

small { display: block; color: var(--muted-foreground); }
