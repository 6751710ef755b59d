.clock-cell { display: inline-flex; align-items: center; gap: 0.5rem; vertical-align: middle }
.clock-cell.is-overdue { color: var(--clock); font-weight: 600 }
svg { flex: none; rotate: -90deg; fill: none; stroke: var(--clock) }
.rim { stroke-width: 1.5 }
.used { stroke-width: 7 }
.is-kept_apart .rim { stroke-dasharray: 2 2.7 }
