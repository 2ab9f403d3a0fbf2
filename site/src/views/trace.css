.ranking { --gap: 0.5rem; margin-bottom: 0.75rem; }

.trace {
  display: grid;
  grid-template-columns: minmax(0, 1fr) 23rem;
  align-items: start;
  gap: 0.75rem;
}

@media (max-width: 62rem) {
  .trace { grid-template-columns: minmax(0, 1fr); }
}

.hops {
  display: flex;
  flex-wrap: wrap;
  gap: 0.4rem;
  margin: 0;
  padding: 0.5rem;
  border-bottom: 1px solid var(--border);
  color: var(--muted-foreground);
}

.hops li { display: flex; align-items: center; gap: 0.4rem; margin: 0; }

.hop {
  display: grid;
  gap: 0;
  padding: 0.25rem 0.6rem;
  border-radius: var(--radius);
  line-height: 1.3;
  text-align: start;
}

.hop strong { color: var(--foreground); }
.hop:hover, .hop[aria-current="true"] { background: var(--paper); }
