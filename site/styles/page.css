:root {
  --font-heading: "Iowan Old Style", "Palatino Linotype", Palatino, Georgia, "Liberation Serif", serif;
  --radius: 6px;
  --ink: #2a2019;
  --gold: #d2a94f;
}

@media screen {
  :root { --background: light-dark(#faf5eb, #161110); }
}

h2, h3 { font-family: var(--font-heading); }

main {
  display: grid;
  grid-template-columns: minmax(0, 1fr);
  gap: 1.1rem;
  max-width: 92rem;
  margin-inline: auto;
  padding: 1.1rem clamp(0.75rem, 2.5vw, 2rem) 4rem;
}

.masthead {
  display: flex;
  flex-wrap: wrap;
  gap: 0.5rem 1rem;
  align-items: center;
  justify-content: space-between;
}

.masthead h1 { color: var(--primary-text); font-size: 2rem; font-style: italic; font-weight: 500; }

.verdict {
  display: grid;
  grid-template-columns: repeat(3, 1fr);
  gap: 0 clamp(0.5rem, 2vw, 2rem);
  margin: 0;
}

.verdict > div {
  display: grid;
  grid-row: span 3;
  grid-template-rows: subgrid;
  padding-inline-start: clamp(0.5rem, 1.2vw, 1rem);
  border-inline-start: 2px solid var(--gold);
}

.verdict dt, .verdict dd { margin: 0; color: var(--muted-foreground); font-size: 0.85rem; }
.verdict dt { color: var(--foreground); font-weight: 600; }

.verdict .figure {
  color: var(--foreground);
  font: 500 clamp(1.5rem, 4vw, 2.4rem) / 1.15 var(--font-heading);
  font-variant-numeric: lining-nums;
}

.verdict .short dd { color: var(--primary-text); }

@media (width < 40rem) {
  .toolbar { flex: 1; gap: 0; justify-content: space-between; }
  .toolbar svg { display: none; }
}
