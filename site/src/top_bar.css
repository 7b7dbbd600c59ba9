.top { display: flex; flex-wrap: wrap; align-items: center; gap: .6rem 1rem; padding-top: .9rem }

.name { display: flex; flex: 1 1 9rem; align-items: center; gap: .7rem; min-width: 0 }
.name > :global(svg) { flex: none; width: 1.9rem; height: 1.9rem; color: var(--dawn) }

hgroup { display: grid; gap: 0; min-width: 0 }
hgroup p { font-size: .68rem }
h1 { margin: 0; overflow: hidden; font-size: 1.2rem; line-height: 1.25; text-overflow: ellipsis; white-space: nowrap }

.tools { display: flex; align-items: center; gap: .25rem }

@media (max-width: 30rem) {
  .top { column-gap: .25rem }
  .name > :global(svg) { display: none }
  h1 { font-size: 1.05rem }
  .tools { gap: 0 }
}
