/* A printout is just the sheet that's open. */
@media print {
  main, .sheet { display: block; padding: 0; }
  main > :not(.sheet), .lead, .claim aside { display: none; }
  .paper { padding: 0; box-shadow: none; font-size: 11pt; }
  .legend, .listing { margin-top: 1rem; }
}
