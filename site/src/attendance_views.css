.is-lit { background: color-mix(in oklab, var(--left-out) 8%, var(--card)) }
.is-lit .eyebrow { color: var(--left-out) }

/* A name, and then a column for each of the ten latest gatherings. */
.strip { display: grid; grid-template-columns: clamp(6.2rem, 16%, 12rem) repeat(10, minmax(0, 1fr)); align-items: center; margin: 0; padding: 0.5rem }
.dates { padding-block: 0; color: var(--muted-foreground); font-size: clamp(0.62rem, 2vw, 0.8rem); line-height: 1.2; text-align: center }
.records { padding: 0; list-style: none }
.record { border-radius: var(--radius); overflow-wrap: anywhere }
.record small { display: block; color: var(--muted-foreground) }

.mark { position: relative; display: inline-block; justify-self: center; width: 1.1rem; height: 1.1rem; border-radius: 50% }
.came { background: var(--primary) }
.missed { border: 2px solid var(--left-out) }
.kept_away { border: 2px dotted var(--left-out) }
.not_in_group { height: 2px; border-radius: 0; background: var(--input) }

.key { max-width: none; text-wrap: wrap; color: var(--muted-foreground); font-size: 0.8rem; gap: 0.4rem 1.25rem }
.key > span { display: flex; align-items: center; gap: 0.4rem }
