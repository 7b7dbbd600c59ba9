.headline { display: flex; flex-wrap: wrap; align-items: start; justify-content: space-between; gap: 1rem 2.5rem }

p, dl, dd { margin: 0 }

.verdict { flex: 1 1 20rem }
.figure { display: flex; flex-wrap: wrap; align-items: baseline; gap: 0 .9rem; color: var(--tone) }
.figure strong { font-size: clamp(2.4rem, 4.2vw, 3.6rem); font-weight: 700; letter-spacing: -.03em; line-height: 1.1 }
.figure span { font-size: 1.3rem }
.tone-settled strong { color: var(--foreground) }
.sentence { color: #ccd4ec }

.facts { display: flex; flex-wrap: wrap; gap: .75rem 2.5rem }
.facts dd { display: flex; align-items: center; gap: .5rem; min-height: 2.4rem; font-size: 1.5rem; font-weight: 600 }
.facts .aside { min-height: 0; color: #b4bedb; font-size: .8rem; font-weight: 400 }
.opening { color: var(--dawn) }

.crew span { min-width: 1.5ch; text-align: center }
.crew button { border-color: #ffffff30; background: #ffffff12 }

/* The link is only needed where the retreat has dropped below the board. */
@media (min-width: 76.01rem) {
  .to-retreat { display: none }
}

@media (max-width: 40rem) {
  .facts { flex: 1 1 100%; display: grid; grid-template-columns: 1.1fr 1fr auto; gap: .75rem }
  .facts dd { font-size: 1.1rem }
}
