.rounding {
  display: flex;
  flex-wrap: wrap;
  justify-content: flex-end;
  align-items: center;
  gap: 0.5rem;
  margin-bottom: 0.5rem;
  color: var(--muted-foreground);
  font-size: 0.78rem;
}

@media print {
  .rounding { display: none; }
}
