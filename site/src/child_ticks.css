.ticks { display: grid; grid-template-columns: repeat(auto-fill, minmax(9rem, 1fr)); gap: 0.5rem }
.ticks label { display: flex; align-items: center; gap: 0.5rem; padding: 0.5rem 0.75rem; border: 1px solid var(--border); border-radius: var(--radius); cursor: pointer; overflow-wrap: anywhere }
.ticks label:has(:checked) { border-color: var(--primary); background: color-mix(in oklab, var(--primary) 9%, transparent) }
.ticks input { margin: 0 }
