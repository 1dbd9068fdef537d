.cutting-table {
  --margin: clamp(0.9rem, 2vw, 1.4rem);
  padding-block: 1rem;
  border-radius: 12px;
  color: var(--foreground);
  background: radial-gradient(ellipse at 50% 0, #43302a, #251a18 75%);
  box-shadow: 0 8px 24px -12px #2a1410;
}

.cutting-table > * { padding-inline: var(--margin); }
.cutting-table > header { display: flex; flex-wrap: wrap; gap: 0.6rem 1.2rem; align-items: center; }
.cutting-table hgroup { flex: 1 1 16rem; min-width: 0; overflow-wrap: anywhere; }
.cutting-table h2 { color: #f3dfae; font-size: 1.35rem; font-weight: 500; }
.cutting-table .badge { margin-inline-start: 0.6rem; font-family: var(--font-sans); vertical-align: middle; }

/* The height doesn't follow the bolt's, so the tabs below stay under the pointer when a new size is
   entered. The padding leaves room for the heads of pins along the top edge. */
.worktop {
  --depth: clamp(130px, 14vw, 205px);
  display: flex;
  align-items: center;
  overflow: auto hidden;
  height: calc(var(--zoom) * var(--depth) + 5.2rem);
  padding-top: 2rem;
}

/* The bolt fills the table, unless that would leave it too thin to work on or too tall to see. */
.unrolled {
  flex: none;
  width: calc(var(--zoom) * clamp(var(--proportions) * 130px, 100%, var(--proportions) * var(--depth)));
}

.unrolled .drawing { box-shadow: 0 -2px var(--gold), 0 2px var(--gold), 0 6px 14px #000a; }

.tape {
  position: relative;
  overflow: hidden;
  height: 1.5rem;
  margin-top: 0.6rem;
  color: var(--ink);
  background: linear-gradient(90deg, var(--ink) 1px, transparent 1px) 0 0 / var(--tick) 5px repeat-x, #ecd48a;
  font-size: 0.7rem;
}

.tape span { position: absolute; inset-block: 0; padding: 0.35rem 0.25rem 0; border-left: 1px solid; white-space: nowrap; }

.legend { display: flex; flex-wrap: wrap; gap: 0.3rem 1.4rem; margin: 0; color: var(--muted-foreground); font-size: 0.8rem; list-style: none; }
.legend li { display: flex; gap: 0.4rem; align-items: center; margin: 0; }
.cutting-table i { width: 0.85rem; height: 0.85rem; }
.legend .key { width: 1.5rem; height: 1rem; border: 1px solid #2a201980; background-color: var(--tint, #fbf0d6); print-color-adjust: exact; }
.legend .swatch { background-color: #e4dfc6; }

/* A finger on bare cloth scrolls the table, and a finger on a flaw drags it. */
#bolt { cursor: crosshair; }
#bolt .flaw, #bolt .pin { cursor: grab; touch-action: none; }
#bolt .selected { z-index: 2; }
#bolt .selected .pin { box-shadow: 0 0 0 2px white, 0 0 0 4px var(--ink); }

.handle {
  position: absolute;
  top: 100%;
  left: 100%;
  width: 11px;
  height: 11px;
  border: 1px solid var(--ink);
  border-radius: 0 50% 50%;
  background: white;
  cursor: nwse-resize;
}

.touch-hint { display: none; }

@media (pointer: coarse) {
  .handle { width: 20px; height: 20px; }
  .mouse-hint { display: none; }
  .touch-hint { display: inline; }
}

@media (width < 40rem) {
  .cutting-table > header { column-gap: 0; }
  .cutting-table hgroup { flex-basis: 12rem; }
  .cutting-table .segmented { order: 1; }
  .cutting-table .measure label { flex: 1 1 40%; }
  .cutting-table .shows { flex: 1 1 10rem; }
}

/* Side by side, these would make the page wider than the narrowest phones. */
@media (width < 22.5rem) and (pointer: coarse) {
  .cutting-table .segmented { display: grid; grid-auto-flow: row; }
}
