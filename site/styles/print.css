/* A printout is just the sheet that's open. */
@media print {
  html, body { background: none; }
  main, .sheet { display: block; padding: 0; }
  main > :not(.sheet), .lead { display: none; }
  .listing { max-height: none; margin-top: 1rem; }
}
