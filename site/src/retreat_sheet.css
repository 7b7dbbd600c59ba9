.retreat { display: grid; align-content: start; gap: .6rem; overflow-wrap: anywhere }

header { display: flex; align-items: center; justify-content: space-between }
h2 { margin: 0; font-size: 1.1rem }
h3, p { margin: 0 }
h3.eyebrow { margin-top: .5rem }
ol, ul { display: grid; gap: .4rem; margin: 0; padding: 0; list-style: none }
ol { gap: 0 }
ul { font-size: .85rem }
q { font-style: italic }

.step { display: flex; align-items: start; gap: .6rem; padding: .6rem 0; border-top: 1px solid var(--border); break-inside: avoid }
.what { display: grid; flex: 1; gap: .1rem; min-width: 0 }
.what h3 { font-size: .92rem; font-weight: 500; line-height: 1.35 }
.times { display: flex; flex-wrap: wrap; gap: 0 .6rem }

.number {
  display: grid;
  flex: none;
  place-items: center;
  width: 1.5rem;
  height: 1.5rem;
  border: 1px solid;
  border-radius: 50%;
  font-size: .8rem;
  font-weight: 700;
  overflow-wrap: normal;
}

@media screen {
  .retreat { padding: .75rem 1rem; border: 1px solid #3a3470; border-radius: 12px; background: #13132f }
  .on-paper, .tick { display: none }
  .lead, .who, .times, .how, small { color: var(--faint); font-size: .8rem; line-height: 1.4 }
  .how { color: #c3cbe4; white-space: pre-line }
  .number, .what :global(b) { color: var(--undo) }
  .under-way .number { background: var(--undo); color: #13132f }
  .lit { background: #221f4a; box-shadow: -.5rem 0 #221f4a, .5rem 0 #221f4a }
  .latest { color: var(--tone) }
  button { flex: none; background: #2a2757 }
  button:hover { background: #3a3470 }
}

@media print {
  .retreat { display: block; color: #000; font-size: 11pt }
  .retreat > * { margin-bottom: .6rem }
  button { display: none }
  .step { border-color: #999 }
  h2 { font-size: 20pt }
  h3.eyebrow { margin-top: 1.2rem; color: #000; font-size: 10pt }
  ul, small { font-size: 11pt }
  .what h3 { font-size: 12pt; font-weight: 700 }
  .latest { font-weight: 700 }
  .late { padding: .4rem .6rem; border: 2px solid; font-size: 13pt; font-weight: 700 }
  .how { white-space: pre-line }
  .tick { flex: none; width: 1.4rem; height: 1.4rem; border: 1.5px solid #000; border-radius: 3px }
}
