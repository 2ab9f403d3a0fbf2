.mark { cursor: pointer; transition: opacity 0.3s; }
.aside { opacity: 0.22; }
.aside:hover { opacity: 1; }
.mark.too_late { --tone: var(--unlinked); --tone-text: var(--muted-foreground); cursor: help; opacity: 0.7; }
.too_late .shaft { stroke-width: 1; stroke-dasharray: 2 3; }
.too_late .end { fill: var(--card); stroke: var(--tone); }
.too_late .pill { stroke: none; }
.too_late text { font-style: italic; font-weight: 400; }

.halo { fill: none; stroke: var(--tone); stroke-opacity: 0; stroke-width: 16; stroke-linecap: round; }
.followed .halo, .mark:hover .halo { stroke-opacity: 0.2; }

.shaft { fill: none; stroke: var(--tone); }
.is-possible:not(.too_late) .shaft { stroke-dasharray: 6 3; }
.end { fill: var(--tone); }

.pill { fill: var(--card); stroke: var(--tone); }
text { fill: var(--tone-text); font-size: 11px; font-weight: 600; text-anchor: middle; }
.followed .pill { fill: var(--tone-text); stroke: none; }
.followed text { fill: var(--card); }
