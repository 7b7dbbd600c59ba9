.change {
  --accent-bar: var(--work);
  display: grid;
  flex: 1;
  gap: .4rem;
  min-width: 0;
  container-type: inline-size;
}

.change.undoing { --accent-bar: var(--undo) }
.change.deferred h3 { color: var(--faint) }

h3 { margin: 0 1.4rem 0 0; font-size: .95rem; line-height: 1.3; overflow-wrap: anywhere }
p { margin: 0 }

.about, .estimates, .activity, .note, .blocked { color: var(--faint); font-size: .78rem; line-height: 1.35 }
.about, .estimates { display: flex; flex-wrap: wrap; align-items: center; gap: .15rem .5rem }
.about { overflow-wrap: anywhere }
b { color: var(--foreground); font-weight: 600 }

.base { padding: 0 .35rem; border: 1px solid var(--line); border-radius: 1rem; white-space: nowrap }
.base.unmet { border-style: dashed; border-color: var(--faint) }

.irreversible { display: inline-flex; align-items: center; gap: .2rem; color: var(--close) }

.deadline {
  padding: .3rem .5rem;
  border-radius: 6px;
  background: color-mix(in srgb, var(--tone) 11%, transparent);
  color: var(--tone);
}

.when { display: flex; flex-wrap: wrap; align-items: baseline; justify-content: space-between; gap: 0 .4rem; font-size: .78rem }
.when strong { font-size: 1.05rem }
.when small, .deadline .note { color: inherit; font-size: .75rem }

.list-time { color: var(--tone); font-size: .78rem; line-height: 1.35 }

.meter { height: 4px; overflow: hidden; border-radius: 2px; background: var(--line) }
.meter div { height: 100%; background: var(--accent-bar); transition: width .3s }

footer { display: flex; align-items: center; gap: .4rem }
footer button { background: #2b375e }
footer button:hover { background: #3a497a }
footer .flag, footer .pencil { flex: none; margin: 0 -.3rem 0 0; background: none; color: var(--faint) }
footer .flag { margin-left: auto }
.flag[aria-pressed="true"] :global(svg) { color: var(--work); fill: currentColor }
.blocked { font-style: italic }

/* On a small laptop, this keeps the estimates, the deadline and the buttons to a line each. */
@container (max-width: 14.5rem) {
  h3 { font-size: .88rem }
  .about, .estimates { column-gap: .35rem; font-size: .73rem }
  .deadline { padding-inline: .35rem }
  .when, .when small { font-size: .71rem }
  .when strong { font-size: .95rem }
  footer { gap: .25rem }
  footer button:not(.icon) { padding-inline: .5rem }
}
