.log { display: grid; grid-template-columns: minmax(0, 1fr); gap: .6rem; margin-top: 1rem }

header { display: flex; align-items: center; justify-content: space-between; gap: 1rem }
h2 { flex: none; margin: 0; font-size: 1.1rem }

.log :global(td.log-detail) { width: 50%; white-space: normal; overflow-wrap: anywhere }

.override { color: var(--close) }
.taken-back { color: var(--faint); text-decoration: line-through }
