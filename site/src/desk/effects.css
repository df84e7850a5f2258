.effects { display: flex; flex-wrap: wrap; gap: 0.1rem 0.9rem; }
.effect { color: var(--tone); font-size: 0.85rem; font-weight: 700; white-space: nowrap; }

.effect::before {
  content: "";
  display: inline-block;
  width: 0.7rem;
  height: 0.7rem;
  margin-right: 0.35rem;
  background: var(--fill);
}
