.buyers {
  display: grid;
  grid-auto-columns: minmax(16rem, 1fr);
  grid-auto-flow: column;
  gap: 0.75rem;
  margin: -4px;
  padding: 4px;
  overflow-x: auto;
}

.buyer {
  display: grid;
  grid-template-columns: minmax(0, 1fr);
  align-content: start;
  gap: 0.35rem;
  max-width: 28rem;
  padding: 0.75rem 1rem;
  border: 1px solid var(--border);
  border-radius: var(--radius);
  background: var(--card);
  text-align: start;
}

.buyer:hover { border-color: var(--primary-text); }
.buyer[aria-pressed="true"] { border-color: var(--primary-text); box-shadow: 0 0 0 1.5px var(--primary-text); }

.heading { display: flex; align-items: center; justify-content: space-between; gap: 0.5rem; }
.name { overflow: hidden; font-weight: 600; text-overflow: ellipsis; white-space: nowrap; }
.total, .routes { color: var(--muted-foreground); }
.total strong { color: var(--foreground); font: 600 1.45rem/1.1 var(--font-heading); }
.routes { display: flex; flex-wrap: wrap; justify-content: space-between; gap: 0 0.5rem; }
.route { color: var(--tone-text); }
