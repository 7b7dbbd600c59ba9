h2, p { margin: 0; overflow-wrap: anywhere }

.sum { display: grid; gap: 0; margin: 0 }
.sum div { display: flex; justify-content: space-between; gap: 1rem; padding: .35rem 0; border-bottom: 1px solid var(--line) }
.sum dt { color: var(--faint) }
.sum dd { margin: 0; font-weight: 600 }

.leaving { margin: 0; overflow-wrap: anywhere }
