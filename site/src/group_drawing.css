.pair-ring { display: block; width: 100%; max-height: 26rem; margin: auto; overflow: visible }
text { text-anchor: middle; dominant-baseline: central }

/* Each kind of line has its own weight or dashes, so that color isn't the only sign. */
.pair-line { stroke: var(--clock); stroke-width: 2; stroke-linecap: round }
.pair-line.is-overdue { stroke-width: 4; stroke-dasharray: 7 9 }
.pair-line.is-due_soon { stroke-width: 4 }
.pair-line.is-same_home { stroke-width: 8; opacity: 0.35 }
.pair-line.is-kept_apart { stroke-dasharray: 0.1 6 }

.line-label rect { fill: color-mix(in oklab, var(--clock) 10%, var(--card)); stroke: var(--clock) }
.line-label text { fill: var(--foreground); font-size: 12.5px; font-weight: 600 }

.face circle { fill: var(--primary); stroke: var(--card); stroke-width: 4 }
.left-out circle { fill: var(--left-out) }
.left-out .initial { fill: var(--card) }
.initial { fill: var(--primary-foreground); font: 700 20px var(--font-heading) }
.name, .place { paint-order: stroke; stroke: var(--card); stroke-width: 4 }
.name { fill: var(--foreground); font-size: 16px; font-weight: 600 }
.place { fill: var(--muted-foreground); font-size: 13px }

.thumbnail { flex: none; width: 8.5rem; margin: -0.6rem }
.thumbnail :is(.name, .place) { display: none }
.thumbnail .face { scale: 1.8 }
.thumbnail .pair-line { stroke-width: 7 }
.thumbnail .is-overdue { stroke-dasharray: 12 16 }
.thumbnail .is-kept_apart { stroke-dasharray: 0.1 16 }

.key { display: flex; flex-wrap: wrap; justify-content: center; gap: 0.25rem 0.75rem; padding: 0; list-style: none; color: var(--muted-foreground); font-size: 0.8rem }
.key li { display: flex; align-items: center; gap: 0.25rem; margin: 0 }
