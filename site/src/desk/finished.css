.finished { padding-block: 0.25rem 1rem; }
h2 { margin: 0; font: 700 1.35rem var(--font-heading); }
p { margin: 0.4rem 0 0.7rem; }
section { margin-top: 1.25rem; padding-top: 0.9rem; border-top: 1px solid var(--foreground); }
ol { margin: 0; padding: 0; }
b { color: var(--tone); }

li {
  display: flex;
  justify-content: space-between;
  gap: 1rem;
  padding-block: 0.4rem;
  border-top: 1px solid var(--hairline);
}
