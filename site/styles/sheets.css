/* The lists and forms under the cutting table. */
.sheet { display: grid; grid-template-columns: minmax(0, 1fr); gap: 1rem; align-content: start; }
.lead { display: flex; flex-wrap: wrap; gap: 0.5rem; align-items: center; }
.lead p { flex: 1 1 20rem; margin: 0; color: var(--muted-foreground); }

@media screen and (width >= 48rem) { .listing { max-height: 80vh; } }

/* In the cutting list and the list of flaws, all but a panel's name wraps in place of being cut short.
   An amount is a number and its unit, which stay together. */
@media screen {
  :is(#cuts, #flaws) table { min-width: 0; }
  :is(#cuts, #flaws) :is(th span, td:not(.card-top)) { white-space: normal; }
  :is(#cuts, #flaws) .table-sort { height: auto; min-height: 28px; text-align: inherit; }
  .amount { white-space: nowrap; }
}

@media screen and (48rem < width < 72rem) {
  :is(#cuts, #flaws) :is(th, td):not(:first-child) { padding-inline: 0.75rem 0.25rem; }
}

.measure input { width: 100%; min-width: 0; }
.measure small { display: block; margin-top: 0.4rem; color: var(--muted-foreground); }
.measure .refusal { margin: 0.4rem 0 0; font-size: 0.8rem; line-height: 1.3; white-space: normal; }
.measure:has(.refusal) .input { border-color: var(--destructive); }
.elsewhere > div { flex: 1; }
.elsewhere p { margin: 0; }

/* A flaw's fields are narrow, so their messages go on lines of their own, below them all. */
.flaw-fields .measure { display: contents; }
.flaw-fields .refusal { order: 1; flex-basis: 100%; grid-column: 1 / -1; margin: 0; }

.flaw-fields { display: grid; grid-template-columns: 1fr 1fr; gap: 0.75rem; align-items: end; }
.flaw-fields .shows, .flaw-fields > .pin { margin-bottom: 0.45rem; }

.cutting-table .flaw-fields {
  display: flex;
  flex-wrap: wrap;
  margin-top: 0.9rem;
  padding-top: 0.8rem;
  border-top: 1px solid #fff2;
}

.cutting-table .measure label { width: 6.5rem; }

/* It grows downward, so that a message doesn't move the field that's being typed in. */
dialog:has(.flaw-fields) { margin-top: max(1rem, 50dvh - 16rem); }

/* It keeps its height when it turns into a complaint, so that no button moves under the pointer. */
.advice { min-height: 2lh; }

.sheet .legend { padding: 0; }
.listing input:not([type=checkbox]) { width: 100%; }
.listing .measure label { display: inline-block; width: 5rem; }
.listing .measure input { text-align: end; }
.listing tr:has(.refusal) > * { vertical-align: top; }

.line-actions { display: flex; gap: 0.25rem; justify-content: end; }

/* Between cards and a wide screen, as on a phone held sideways, the columns close up to stay in view. */
@media (48rem < width < 72rem) {
  #panels table { min-width: 0 !important; table-layout: auto; }
  #panels :is(col, th) { width: auto !important; }
  #panels :is(th, td) { padding-inline: 0.25rem; }
  #panels .refusal { contain: inline-size; }
}

@media (width <= 48rem), (pointer: coarse) {
  .line-actions .icon { width: 44px; height: 44px; }
}

.mark {
  display: inline-block;
  min-width: 2rem;
  padding: 0.1rem 0.35rem;
  border: 1px solid #2a201940;
  color: var(--ink);
  background: var(--tint);
  text-align: center;
}

.field-groups { display: grid; grid-template-columns: repeat(auto-fit, minmax(min(20rem, 100%), 1fr)); gap: 1.5rem 3rem; }
.sheet fieldset { display: grid; grid-template-columns: 1fr 1fr; gap: 0.9rem; align-content: start; align-items: start; min-width: 0; }
.sheet legend { margin-bottom: 0.6rem; font: 600 1.15rem var(--font-heading); }
.whole-row { grid-column: 1 / -1; }
