.tonight {
  display: flex;
  flex-wrap: wrap;
  align-items: baseline;
  gap: .3rem 1rem;
  padding: .45rem .75rem;
  border-radius: 8px;
  background: #ffffff0d;
  color: #ccd4ec;
  overflow-wrap: anywhere;
}

@media screen {
  p { margin: 0 }
  strong { color: var(--tone) }
  b { color: var(--foreground) }
}

button { border-color: #ffffff30; background: #ffffff12 }
button:hover { background: #ffffff26 }

/* Each button wraps with its words, so that neither slides under a pointer that has pressed the other. */
.ready, .proposal { display: flex; flex-wrap: wrap; align-items: baseline; gap: .6rem }

.held-back { color: var(--close) }
.missing { flex-basis: 100%; color: var(--late) }
