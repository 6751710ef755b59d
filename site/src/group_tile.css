.tile { position: relative; margin: 0; align-content: start; overflow-wrap: anywhere; --gap: 0.45rem }
.tile:hover { border-color: var(--primary) }
.top { flex-wrap: nowrap; align-items: start; margin-bottom: 0.25rem }
.top > .stack { flex: 1; align-items: start; justify-items: start }
h2 { min-height: 0; margin: 0; font: 700 1.35rem/1.2 var(--font-heading) }
a { color: inherit; text-decoration: none }
a::after { content: ""; position: absolute; inset: 0 }
p { display: flex; align-items: center; gap: 0.5rem }
.left-out { color: var(--left-out) }
