h2, p { margin: 0 }

.fields { display: grid; grid-template-columns: repeat(3, minmax(0, 1fr)); align-items: end; gap: .75rem }
.names { grid-template-columns: minmax(0, 3fr) minmax(0, 2fr) }
.bases { display: grid; gap: .4rem }

input:invalid, input[aria-invalid="true"] { border-color: var(--late) }
.remove { margin-right: auto; color: var(--late) }
