.welcome { margin: -.35rem 0; color: var(--faint) }
.unreadable { display: flex; flex-wrap: wrap; align-items: center; gap: .5rem 1rem }

/* The night runs from left to right, toward a glow where the bank opens. */
.sky {
  display: grid;
  grid-template-columns: minmax(0, 1fr);
  gap: .75rem;
  padding: 1.1rem 1.25rem;
  border: 1px solid var(--line);
  border-radius: 16px;
  background:
    radial-gradient(42% 95% at 100% 100%, #ff9d5c55, #b8508a26 50%, transparent),
    linear-gradient(100deg, #0d1330, #151a42 55%, #281f52);
}

.floor { display: grid; grid-template-columns: minmax(0, 1fr) clamp(18rem, 23vw, 23rem); gap: 1rem }

@media (max-width: 76rem) {
  .floor { grid-template-columns: minmax(0, 1fr) }
}

/* Only the retreat and the running order go on paper. */
@media print {
  .page > :global(:not(.floor, .running-order)), .floor > :global(.board) { display: none }
  .floor { display: block }
}

@media (max-width: 40rem) {
  .sky { padding: .9rem .75rem }
}
