h2 { margin: 0; font-size: 1.1rem }
ul { display: grid; gap: .4rem; margin: 0; padding: 0; list-style: none; overflow-wrap: anywhere }

.running-order :global(td.order-change) { white-space: normal; overflow-wrap: anywhere }

@media screen {
  .running-order { display: grid; grid-template-columns: minmax(0, 56rem); gap: .6rem; margin-top: 1rem }
  .paper-lead { display: none }
}

/* It has a sheet to itself, so that nobody takes it for more steps to undo. */
@media print {
  .running-order { break-before: page; padding-top: .6rem; border-top: 3px solid; color: #000; font-size: 11pt }
  .running-order > :global(*) { margin: 0 0 .6rem }
  h2 { font-size: 20pt }
}
