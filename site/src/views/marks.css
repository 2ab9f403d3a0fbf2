.link-badge {
  padding: 0.05rem 0.55rem;
  border: 1.5px solid var(--tone);
  border-radius: 1rem;
  color: var(--tone-text);
  font: 600 0.75rem/1.4 var(--font-sans);
  white-space: nowrap;
}

.link-badge.is-certain { background: var(--tone); color: var(--card); }
.link-badge.is-possible { border-style: dashed; }

.range-bar {
  display: flex;
  height: 0.55rem;
  overflow: hidden;
  border-radius: 2px;
  background: var(--muted);
}

.fill.is-certain { background: var(--tone); }

.fill.is-possible {
  background: repeating-linear-gradient(120deg, var(--tone) 0 3px, transparent 3px 5px);
}
