/* A box is at least as wide as its name, which wraps only if a whole row is too short for it. */
.ticks { display: flex; flex-flow: row wrap; gap: 0.5rem }
.ticks label { flex: 1 1 auto; min-width: 8rem; display: flex; align-items: center; gap: 0.5rem; padding: 0.5rem 0.75rem; border: 1px solid var(--border); border-radius: var(--radius); cursor: pointer; overflow-wrap: anywhere }
.ticks label:has(:checked) { border-color: var(--primary); background: color-mix(in oklab, var(--primary) 9%, transparent) }
.ticks input { margin: 0 }
