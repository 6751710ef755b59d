.pair { break-inside: avoid; --gap: 0.6rem }
h3 { margin: 0; overflow-wrap: anywhere }
dl, dd { margin: 0 }
dt { color: var(--muted-foreground); font-size: 0.85rem; font-weight: 400 }

.counts { display: flex; flex-wrap: wrap; gap: 0.4rem 1.75rem }
.counts dt { display: flex; align-items: center; gap: 0.4rem }
.counts dd { font-weight: 600 }

.facts { display: grid; grid-template-columns: auto 1fr; gap: 0.2rem 1rem; align-items: baseline }
.meetings { display: flex; flex-wrap: wrap; gap: 0 1.25rem }

@media (max-width: 30rem) {
  .counts { display: grid; grid-template-columns: auto auto; column-gap: 1rem }
  .facts { grid-template-columns: 1fr }
}
