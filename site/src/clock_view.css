.clock {
  display: flex;
  align-items: center;
  gap: .15rem;
  min-height: 2.75rem;
  padding: 0 .3rem 0 .6rem;
  border: 1px solid var(--line);
  border-radius: 12px;
  background: var(--well);
}

strong { padding-inline: .5rem; font-size: 1.35rem }
button { padding-inline: .55rem; white-space: nowrap }

@media (max-width: 46rem) {
  .clock { order: 3; flex: 1 1 100%; flex-wrap: wrap }
  button:not(.icon) :global(svg) { display: none }
  strong { margin-right: auto; padding-inline: .3rem; font-size: 1.15rem }
  button { padding-inline: .35rem; font-size: .85rem }
}
