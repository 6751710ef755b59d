/* The squares shrink until the last row has room for a name. */
.pair-grid { container-type: inline-size; width: 100%; margin-block: auto }
.step { --side: min(3rem, (100cqw - 5.5rem) / var(--count)); display: flex; align-items: center; height: max(var(--side), 1.1rem) }

.square, .initial { display: grid; place-items: center; flex: none; width: var(--side); font-size: min(0.9rem, var(--side) * 0.38); font-weight: 600; line-height: 1 }
.square { height: 100%; border: 1px solid var(--card); border-radius: 18%; background: color-mix(in oklab, var(--clock) 14%, var(--card)); color: var(--clock) }
.square.is-overdue { color: var(--foreground) }
.square.solid { background: color-mix(in oklab, var(--clock) 65%, var(--card)) }
.square :global(svg) { width: min(70%, 1.4rem); height: min(70%, 1.4rem) }

.initial { height: var(--side); border: 1px solid var(--card); border-radius: 50%; background: var(--primary); color: var(--primary-foreground); font-family: var(--font-heading); font-size: calc(var(--side) * 0.42) }
.left-out .initial { background: var(--left-out); color: var(--card) }
.who { margin-inline-start: 0.35rem; overflow: hidden; font-size: clamp(0.75rem, var(--side) * 0.45, 1rem); white-space: nowrap; text-overflow: ellipsis }
.who small { font-size: 0.85em }
.who small, .how, .key { color: var(--muted-foreground) }

.thumbnail { flex: none; width: 6rem; margin: 0 }
.thumbnail .step { --side: calc(100cqw / var(--count)); height: var(--side) }
.thumbnail :is(.square, .initial) { border-width: 0.5px }

.key { --side: 1.4rem; display: flex; flex-wrap: wrap; justify-content: center; gap: 0.25rem 0.75rem; padding: 0; list-style: none; font-size: 0.8rem }
.key li { display: flex; align-items: center; gap: 0.25rem; height: var(--side); margin: 0 }
.key .square { font-size: 0.75rem }
.how { text-align: center }
