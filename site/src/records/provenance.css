.provenance {
  display: block;
  margin-block: 0.15rem;
  padding-left: 0.4rem;
  border-left: 2px solid var(--foreground);
  color: var(--foreground);
  font-size: 0.76rem;
  line-height: 1.3;
  white-space: normal;
  overflow-wrap: anywhere;
}
