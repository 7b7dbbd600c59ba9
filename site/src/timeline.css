.timeline {
  --gutter: 4.8rem;
  position: relative;
  display: grid;
  grid-template: repeat(2, minmax(0, max-content)) / minmax(0, 1fr);
  align-content: center;
  gap: 3px;
  min-height: 7rem;
  max-height: max(10rem, 33vh);
  margin-left: var(--gutter);
  padding: 1.5rem 0 1.6rem;
  font-size: .72rem;
  container-type: inline-size;
}

/* The work and the retreat each scroll, under a scale that stays put. They keep its width, so a
   scrollbar hangs outside it. */
.lanes {
  position: relative;
  display: grid;
  grid-template-columns: 100cqw;
  gap: 3px;
  margin: -1px -.75rem -1px calc(-1 * var(--gutter));
  padding: 1px 0 1px var(--gutter);
  overflow: hidden auto;
  scrollbar-width: thin;
  scrollbar-color: var(--faint) transparent;
}

.backdrop { position: absolute; inset: 0 0 1.25rem; border-bottom: 1px solid #ffffff2e }
.backdrop > div { position: absolute; top: 1.2rem; bottom: 0; transition: left .3s, width .3s }

.tick { border-left: 1px solid #ffffff12 }
.tick span { position: absolute; top: calc(100% + .25rem); color: #b4bedb; translate: -50% }

.spare { background: color-mix(in srgb, var(--tone) 9%, transparent) }

.daylight { right: 0; border-left: 2px solid var(--dawn); background: linear-gradient(90deg, #ffcf7d40, transparent); color: var(--dawn) }
.daylight :global(svg) { position: absolute; bottom: .15rem; left: .35rem; width: 1.2rem; height: 1.2rem }

.backdrop > .marker { top: .1rem; z-index: 1; border-left: 2px solid; color: var(--tone, #fff); pointer-events: none }
.marker > span { position: absolute; top: -.1rem; left: .3rem; font-weight: 600; white-space: nowrap }
.marker.leftward > span { right: .45rem; left: auto }

.lanes:not(:has(.track)) { display: none }
.track { position: relative; height: 1.35rem }
.label { position: absolute; left: calc(-1 * var(--gutter)); color: var(--faint); line-height: 1.35rem }

.bar {
  position: absolute;
  inset-block: 0;
  overflow: hidden;
  border-radius: 4px;
  box-shadow: inset 0 0 0 1px color-mix(in srgb, var(--color) 70%, #151a42), 0 0 0 1px #151a42;
  background: color-mix(in srgb, var(--color) 26%, #151a42);
  line-height: 1.35rem;
  text-indent: .35rem;
  text-overflow: ellipsis;
  white-space: nowrap;
  transition: left .3s, width .3s;
}

.bar.lit { box-shadow: inset 0 0 0 1.5px #fff }

.running { --color: var(--work) }
.verified { --color: var(--calm) }
.undo, .under_way { --color: var(--undo) }
.overdue { --color: var(--late) }
.under_way { background: var(--color); color: #13132f }

@media (max-width: 46rem) {
  .timeline { --gutter: 0rem; font-size: .62rem }
  .label, .bar span, .tick:nth-child(odd) span, .daylight :global(svg) { display: none }
  .bar { text-indent: 2px; text-overflow: clip }
}

@media (prefers-reduced-motion: reduce) {
  .bar, .backdrop > div { transition: none }
}
