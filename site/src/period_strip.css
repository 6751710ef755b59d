svg { overflow: visible }
.patterns { position: absolute; width: 0; height: 0; fill: var(--foreground) }
.bands, .axis { display: block; width: 100% }
.bands { height: 1.75rem }
.swatch { flex: none; width: 1.4rem; height: 1rem }

.band { stroke: var(--foreground); stroke-width: 0.75 }
.overdue { fill: light-dark(#8f1d14, #f2877c); stroke: none }
.on_time { fill: none; pointer-events: all }
.kept_apart { fill: url(#strip-hatch) }
.same_home { fill: url(#strip-dots) }
.not_both_in_group { fill: var(--muted-foreground); stroke: none }

.axis { height: 1rem; fill: var(--muted-foreground); font-size: 11px }
.axis line { stroke: var(--muted-foreground) }
