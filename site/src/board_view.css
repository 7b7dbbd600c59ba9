.board { display: grid; grid-template-columns: repeat(4, minmax(0, 1fr)); gap: .5rem }

.lane {
  position: relative;
  display: flex;
  flex-direction: column;
  gap: .6rem;
  padding: .75rem .4rem .4rem;
  border-radius: 12px;
  background: var(--well);
}

h2 { display: flex; align-items: center; gap: .5rem; padding-inline: .35rem; color: var(--foreground) }
h2::before { content: ""; width: .5rem; height: .5rem; border-radius: 50%; background: var(--dot, var(--faint)) }
h2 span { color: var(--faint) }
.running { --dot: var(--work) }
.verified { --dot: var(--calm) }
.backed_out { --dot: var(--undo) }

.cards { flex: 1; min-height: 5rem }
.cards > :global(li) { position: relative; padding: .65rem }
.cards > :global(li:has(.deferred)) { border: 1px dashed var(--faint); background: none }
.cards > :global(li:has(.lit)) { border-color: var(--undo) }

/* The handle for dragging goes in the corner, which leaves the card its whole width. */
.cards > :global(li > button) { position: absolute; top: .3rem; right: .15rem }

/* It lies over the empty list, which has to stay there to take a drop. */
.hint {
  position: absolute;
  inset: 3.5rem 1rem auto;
  margin: 0;
  color: var(--faint);
  font-size: .85rem;
  text-align: center;
  pointer-events: none;
}

.hint button { pointer-events: auto }

@media (max-width: 62rem) {
  .board { grid-template-columns: repeat(2, minmax(0, 1fr)) }
}

@media (max-width: 34rem) {
  .board { grid-template-columns: minmax(0, 1fr) }
}
