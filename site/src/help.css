header { display: flex; align-items: center; justify-content: space-between; gap: 1rem }
h2, p, dl, dd { margin: 0 }

.terms { display: grid; gap: .9rem }
dt { color: var(--dawn); font-size: inherit; font-weight: 600 }
dd { color: #ccd4ec }
