.finding { outline: none; }
section { display: grid; gap: 0.5rem; padding: 0.85rem 1rem; }
section > * { margin: 0; }
section + section { border-top: 1px solid var(--border); }
header { display: flex; align-items: center; justify-content: space-between; gap: 0.5rem; }
h2 { font: 600 1.35rem/1.15 var(--font-heading); }
.reason { margin-top: 0.15rem; }

.steps { max-height: 23rem; margin: -3px; padding: 3px; overflow-y: auto; }
.step + .step { margin-top: 0.4rem; }

.step {
  width: 100%;
  display: grid;
  grid-template-columns: 1fr minmax(5.5rem, auto);
  align-items: center;
  gap: 0.1rem 0.5rem;
  padding: 0.4rem 0.6rem;
  border: 1px solid var(--border);
  border-radius: var(--radius);
  text-align: start;
}

.step:hover { border-color: var(--primary-text); background: var(--paper); }
.step small { color: var(--muted-foreground); }
.step :global(.link-badge), .count { justify-self: end; }

.other-traffic { display: grid; max-height: 8rem; overflow-y: auto; }
