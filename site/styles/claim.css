.claim { display: flex; flex-wrap: wrap; gap: 1.5rem 3rem; align-items: start; }
.claim aside { flex: 1 1 18rem; }

.paper {
  display: grid;
  flex: 4 1 36rem;
  grid-template-columns: minmax(0, 1fr);
  gap: 0.9em;
  padding: clamp(1rem, 4vw, 3.2rem);
  color: var(--ink);
  background: white;
  box-shadow: 0 1px 2px #0002, 0 10px 30px -14px #0006;
  font: 1.05rem / 1.45 var(--font-heading);
  font-variant-numeric: lining-nums;
  overflow-wrap: break-word;
}

.paper > *, .paper li, .paper dd { margin: 0; }
.paper h2 { padding-bottom: 0.4rem; border-bottom: 2px solid var(--gold); font-size: 1.3em; }
.paper ul { padding-inline-start: 1rem; list-style: none; text-indent: -1rem; }
.paper .lines { white-space: pre-line; }

.account { display: block; max-width: 32rem; break-inside: avoid; }
.account div { display: flex; gap: 1rem; justify-content: space-between; padding-block: 0.2em; border-bottom: 1px solid #0002; }
.account dt { color: inherit; font: inherit; }
.account dd { font-variant-numeric: lining-nums tabular-nums; white-space: nowrap; }
.account div:last-child { border-bottom: 3px double; font-weight: 700; }
