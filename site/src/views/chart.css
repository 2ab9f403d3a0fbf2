.chart { display: block; width: 100%; background: var(--card); font-size: 12px; }
.tick { stroke: var(--border); stroke-opacity: 0.6; }
.tick-label { fill: var(--muted-foreground); }
.crowded { padding: 0.5rem 1rem; }

.legend {
  display: flex;
  flex-wrap: wrap;
  gap: 0.25rem 1.25rem;
  margin: 0;
  padding: 0.6rem 1rem;
  border-top: 1px solid var(--border);
  color: var(--muted-foreground);
  font-size: 0.8rem;
}

.legend li { display: flex; align-items: center; gap: 0.4rem; margin: 0; }
.stroke { width: 1.5rem; border-top: 3px solid var(--tone); }
.stroke.is-possible { border-top-style: dashed; }
.land { width: 1.5rem; height: 0.7rem; border-radius: 2px; background: var(--canopy); }
.land.cleared { background: var(--soil); }
.land.faded { opacity: 0.2; }
.land.waiting { opacity: 0.5; }
