@import "stet/look";

/* The page is used at night, so it's always dark. Each view's own rules are in a sheet beside it. */
@palette { color: #7c9cff }

:root {
  --radius: 8px;
  --font-size: 14px;

  --well: #0f1528;
  --line: #2a3556;
  --faint: #9aa6c7;

  /* A color always means the same: blue is work, violet is undoing, and gold is the opening. */
  --work: #6cb2ff;
  --undo: #b9a0ff;
  --dawn: #ffcf7d;
  --calm: #67dcaa;
  --close: #ffb44d;
  --late: #ff8585;
}

/* Stet's widgets take the night's blues too. Paper keeps the palette's own light colors. */
@media screen {
  :root {
    --background: #0a0e1c;
    --card: #182039;
    --popover: #182039;
    --muted: #222c4b;
    --accent: #28335a;
    --secondary: #222c4b;
    --border: #2a3556;
    --muted-foreground: #9aa6c7;
  }
}

@media print {
  :root, body { color-scheme: light; background: #fff }
}

body { font-variant-numeric: tabular-nums }

/* How pressing a time is. */
.tone-calm { --tone: var(--calm) }
.tone-close { --tone: var(--close) }
.tone-late { --tone: var(--late) }
.tone-settled { --tone: var(--faint) }

.eyebrow {
  margin: 0;
  color: var(--faint);
  font-size: .75rem;
  font-weight: 600;
  letter-spacing: .07em;
  text-transform: uppercase;
}

.page {
  display: grid;
  grid-template-columns: minmax(0, 1fr);
  gap: 1rem;
  max-width: 110rem;
  margin: 0 auto;
  padding: 0 1.25rem 3rem;
}

@media (max-width: 40rem) {
  .page { padding-inline: .75rem }
}
