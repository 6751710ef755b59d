.visits > li { flex-wrap: wrap; align-items: start; column-gap: 1rem }
.visits .stack { flex: 1 1 14rem; --gap: 0.2rem }
.visits .row { margin-inline-start: auto; --gap: 0.25rem }
.note { white-space: pre-line; overflow-wrap: anywhere }
