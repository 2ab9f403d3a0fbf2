.group {
  fill: var(--primary-text);
  font-size: 10.5px;
  font-weight: 600;
  letter-spacing: 0.06em;
  text-transform: uppercase;
}

.lane-name { fill: var(--foreground); font-size: 13.5px; font-weight: 600; }
.detail, .is-past .lane-name { fill: var(--muted-foreground); font-weight: 400; }
.stay { fill: var(--muted-foreground); font-size: 11px; }

.plant { fill: light-dark(#16301f, #bccdbb); }
.forest { fill: url(#forest); }
.stumps { fill: url(#stumps); }
.canopy { fill: var(--canopy); }
.canopy.far { fill: color-mix(in srgb, var(--canopy), var(--card) 30%); }
.trunks { stroke: var(--canopy); stroke-width: 1.5; }
.soil { fill: var(--soil); }
.stump { fill: light-dark(#5a3420, #d2a684); }

.veil, .gap { fill: var(--card); opacity: 0.82; }
.wait { fill: var(--card); opacity: 0.5; }

@media (prefers-reduced-motion: no-preference) {
  .veil { transition: translate 0.5s ease-out; }
}
