/* The cloth, and what lies on it. These keep their colors in dark mode and on paper. */
:root { --flaw: #d92638; --flaw-text: white; }
.minor { --flaw: #f7b733; --flaw-text: var(--ink); }

.tint-0 { --tint: #fbf0d6; }
.tint-1 { --tint: #f8dcd8; }
.tint-2 { --tint: #d9ecf5; }
.tint-3 { --tint: #dfefcf; }
.tint-4 { --tint: #e8dcf5; }
.tint-5 { --tint: #fbdab5; }

.drawing { position: relative; min-height: 0; background: #12454c; user-select: none; print-color-adjust: exact; }
.over { position: absolute; }

.brocade { position: absolute; inset: 0; width: 100%; height: 100%; }
.brocade path { fill: #ad9450; }
.brocade .vine { fill: none; stroke: #ad9450; stroke-width: 0.9; }
.brocade .seeds { fill: #12454c; }

.tissue {
  container-type: size;
  display: flex;
  overflow: hidden;
  color: var(--ink);
  background: color-mix(in srgb, var(--tint) 85%, transparent);
  box-shadow: inset 0 0 0 1px #2a201980;
}

.tissue .caption { display: grid; flex: 1; place-content: center; min-width: 0; text-align: center; line-height: 1.2; }
.tissue b { font: 700 min(1.15rem, 62cqh) / 1.1 var(--font-heading); font-variant-numeric: lining-nums; }
.tissue .caption span { overflow: hidden; padding-inline: 0.2rem; font-size: 0.75rem; text-overflow: ellipsis; white-space: nowrap; }

@container (height < 44px) or (width < 48px) { .tissue .caption span { display: none; } }
@container (height < 12px) or (width < 20px) { .tissue b { display: none; } }

.hem {
  flex: none;
  background-image: repeating-linear-gradient(135deg, #2a201955 0 1px, transparent 1px 4px);
}

/* These differ in shade and in shape, so that they can be told apart in grey. A planned piece is
   pale, a cut one is dark with a white rim, and one that doesn't count is crossed out. */
:is(.tissue, .mark, .key).is-cut {
  --tint: #6a645e;
  color: white;
  background: var(--tint);
  box-shadow: inset 0 0 0 1px var(--ink), inset 0 0 0 3px white;
  print-color-adjust: exact;
}

:is(.tissue, .mark, .key):is(.is-spoiled, .is-spare) {
  --tint: #c4c0ba;
  --stroke: transparent calc(50% - 1px), var(--ink) 50%, transparent calc(50% + 1px);
  background: linear-gradient(to top right, var(--stroke)), linear-gradient(to top left, var(--stroke)), var(--tint);
  outline: 2px dashed var(--ink);
  outline-offset: -2px;
  print-color-adjust: exact;
}

:is(.is-spoiled, .is-spare) .caption > * { justify-self: center; max-width: 100%; background: var(--tint); }
.is-cut .hem { background-image: repeating-linear-gradient(135deg, #fff8 0 1px, transparent 1px 4px); }

/* A cross would hide a mark that fills its box. */
.listing .mark:is(.is-spoiled, .is-spare) { background: var(--tint); }

.flaw { background: color-mix(in srgb, var(--flaw) 85%, transparent); outline: 1px solid var(--flaw-text); }

.pin {
  display: inline-grid;
  place-content: center;
  width: 1.5rem;
  height: 1.5rem;
  min-height: 0;
  padding: 0;
  border: 0;
  border-radius: 50%;
  color: var(--flaw-text);
  background: radial-gradient(circle at 30% 22%, #fff8, transparent 38%), var(--flaw);
  font: 700 0.75rem / 1 var(--font-sans);
  print-color-adjust: exact;
}

/* On the cloth, a pin's head stands on its shaft, so that it doesn't hide the flaw. */
.flaw .pin { position: absolute; z-index: 1; bottom: calc(100% + 8px); left: 50%; translate: -50%; box-shadow: 1px 2px 4px #0009; }
.flaw .pin::after { content: ""; position: absolute; top: 100%; left: calc(50% - 1px); width: 2px; height: 9px; background: linear-gradient(90deg, #fff, #555); }

@media (prefers-reduced-motion: no-preference) {
  .tissue { transition: left 0.35s ease, top 0.35s ease; }
}

/* On a wide screen, a figure stops growing once its marks have room and its cloth is 150px high. */
.plan { max-width: max(40rem, 150px * var(--row-length) / var(--width)); margin: 0; }
.plan figcaption { margin: 0; color: inherit; break-after: avoid; }

/* The gap is set aside even when there's no new cloth, so that all rows keep the same scale. */
.plan-row {
  --cm: calc((100cqw - 0.75rem) / var(--row-length));
  container-type: inline-size;
  display: grid;
  grid-template-columns: auto 1fr;
  column-gap: 0.75rem;
  padding-top: 0.6rem;
  break-inside: avoid;
}

.plan-row + .plan-row { padding-top: 1.1rem; }

/* Each length of cloth has room for pins, its drawing and its extent, level with its neighbor's. */
.plan-row > div { display: grid; grid-row: span 3; grid-template: subgrid / 100%; width: calc(var(--length) * var(--cm)); }
.plan-row > div::before { content: ""; height: calc(var(--headroom, 0) * var(--cm)); }
.plan .reach { grid-column: 1 / -1; margin: 0 0 0.2rem; font: 600 0.75rem var(--font-sans); }
.plan .drawing { width: 100%; height: calc(var(--width) * var(--cm)); }

.pin-room { z-index: 1; display: grid; place-items: center; grid-template: 100% / 100%; }
.pin-room .pin { width: min(1.05rem, 95%); height: min(1.05rem, 95%); font-size: 0.6rem; }
.shaft { position: absolute; inset: 0; overflow: visible; width: 100%; height: 100%; }

/* A flaw is solid and colored, so the line to it is a row of ink dots. Their white rims show them on
   bare cloth. */
.shaft line { stroke: white; stroke-width: 3px; stroke-dasharray: 0 5px; stroke-linecap: round; vector-effect: non-scaling-stroke; }
.shaft .dots { stroke: var(--ink); stroke-width: 1.6px; }

/* A mark may use the whole piece, hem and all, and a pin's shaft passes behind it, but it hides no
   flaw. A sliver at a break leaves its mark to the other row. */
.plan .is-planned, .plan .caption > * { background: var(--tint); }
.plan .hem { position: absolute; inset: 0 0 0 auto; }
.plan .caption, .plan .flaw { z-index: 1; }
.plan .tissue b { display: block; font-size: min(1.15rem, 75cqh, 135cqw / var(--letters)); white-space: nowrap; }
@container (height < 9px) or (width < 16px) { .plan .tissue b { display: none; } }

.extent {
  margin: 0.35rem 0 0;
  padding-top: 0.15rem;
  min-height: 6px;
  border-top: 1px solid;
  background:
    linear-gradient(currentColor 0 0) 0 0 / 1px var(--start-tick, 5px) no-repeat,
    linear-gradient(currentColor 0 0) 100% 0 / 1px var(--end-tick, 5px) no-repeat;
  font: 0.75rem var(--font-sans);
  text-align: center;
}

.extent.carried-on { --start-tick: 0; white-space: nowrap; }
.extent.runs-on { --end-tick: 0; }
