.period-form { display: flex; flex-flow: row wrap; align-items: end; gap: 0.75rem 1rem; max-width: none }
.period-form :global(.form-error) { flex-basis: 100% }
.child-records .badge { margin-inline: 0.25rem 0 }
.missed-most { color: var(--left-out) }

@media print {
  .period-form { display: none }
  .child-records { break-inside: avoid }
}
