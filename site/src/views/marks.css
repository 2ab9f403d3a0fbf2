.link-badge {
  padding: 0.05rem 0.55rem;
  border: 1.5px solid var(--tone);
  border-radius: 1rem;
  color: var(--tone-text);
  font: 600 0.75rem/1.4 var(--font-sans);
  white-space: nowrap;
}

.link-badge.is-certain { background: var(--tone); color: var(--card); }
.link-badge.is-possible { border-style: dashed; }

.range-bar {
  display: flex;
  height: 0.55rem;
  overflow: hidden;
  border-radius: 2px;
  background: var(--muted);
}

.fill.is-certain { background: var(--tone); }

.fill.is-possible {
  background: repeating-linear-gradient(120deg, var(--tone) 0 3px, transparent 3px 5px);
}

.herd { display: grid; grid-template-columns: repeat(auto-fill, 5px); gap: 1px; }
.herd span { aspect-ratio: 1; border-radius: 50%; background: var(--tone); }
.herd .is-possible { opacity: 0.7; }
.herd .is-unlinked { opacity: 0.35; }
.herd.faces { grid-template-columns: repeat(auto-fill, var(--face-size, 15px)); }

/* This is a steer's head, with its horns and ears. */
.faces span {
  border-radius: 0;
  clip-path: polygon(
    12% 2%, 24% 20%, 38% 24%, 62% 24%, 76% 20%, 88% 2%, 86% 26%, 73% 37%, 98% 44%, 88% 56%, 73% 54%,
    65% 78%, 67% 90%, 59% 98%, 41% 98%, 33% 90%, 35% 78%, 27% 54%, 12% 56%, 2% 44%, 27% 37%, 14% 26%
  );
}
