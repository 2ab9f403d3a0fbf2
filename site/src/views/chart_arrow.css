.mark { cursor: pointer; transition: opacity 0.3s; }
.aside { opacity: 0.22; }
.aside:hover { opacity: 1; }
.mark.missed { --tone: var(--unlinked); --tone-text: var(--muted-foreground); cursor: help; opacity: 0.7; }
.missed .shaft { stroke-width: 1; stroke-dasharray: 2 3; }
.missed .end { fill: var(--card); stroke: var(--tone); }
.missed .pill { stroke: none; }
.missed text { font-style: italic; font-weight: 400; }

.halo { fill: none; stroke: var(--tone); stroke-opacity: 0; stroke-width: 16; stroke-linecap: round; }
.followed .halo, .mark:hover .halo { stroke-opacity: 0.2; }

.shaft { fill: none; stroke: var(--tone); }
.is-possible:not(.missed) .shaft { stroke-dasharray: 6 3; }
.end { fill: var(--tone); }

.pill { fill: var(--card); stroke: var(--tone); }
text { fill: var(--tone-text); font-size: 11px; font-weight: 600; text-anchor: middle; }
.followed .pill { fill: var(--tone-text); stroke: none; }
.followed text { fill: var(--card); }
