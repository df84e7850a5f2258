p { margin: 0; }
details { padding: 0; border: 0; }
summary { width: fit-content; min-height: 0; padding-block: 0; font-size: inherit; font-weight: 400; }
.rounded, .records, .meanings { color: var(--foreground); overflow-wrap: anywhere; }
