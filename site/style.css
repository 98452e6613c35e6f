@import "stet/look";

@palette { color: #1d64b8; gray: cool }

/* Any text that people type may be one long word, such as a link. */
body { overflow-wrap: anywhere }
.list small { white-space: normal } /* The look would cut it off after one line. */

/* The bar grows for a long name, which would otherwise widen every screen and the printed record. */
.shell > header { height: auto; min-height: 3.25rem }
.shell > header > :is(.brand, nav) { flex-shrink: 0 }
.shell > header > button { flex-shrink: 1; height: auto; white-space: normal }

.porch { padding-top: 12vh }
.sign-in hgroup svg { width: 2rem; height: 2rem; color: var(--primary-text) }
.sign-in { width: 100%; max-width: 24rem; margin-inline: auto }
.signed-out { visibility: hidden }
.sign-in-again { width: 26rem; border: 0; background: none; box-shadow: none }
.sign-in-again[open] { display: grid; gap: 1rem }
.sign-in-again > .row { order: -1 }
.sign-in-again::backdrop { background: var(--background) }
fieldset[name=code] { display: contents }

/* ## Forms and the checklist */

.form-dialog { width: 30rem }
.form-dialog > h2 { margin-bottom: 1rem }
.form-dialog form > p { margin-block: 0 }
.field-pair { display: grid; grid-template-columns: 1fr 1fr; gap: 0.75rem; align-items: start }
nav.segmented [aria-current] { background: var(--selected); color: var(--primary-text) }

.checklist { display: grid; gap: 0.5rem; padding: 0; list-style: none }
.checklist > li {
  display: flex; align-items: center; gap: 0.75rem; padding: 0.75rem 1rem;
  border: 1px solid var(--border); border-radius: var(--radius); background: var(--card);
}
.step-summary { display: flex; flex: 1; align-items: center; gap: 0.25rem 1rem; min-width: 0 }
.step-text { display: grid; flex: 1 }
.step-life { display: grid; text-align: end }

.facts { display: grid; grid-template-columns: auto 1fr; gap: 0.5rem 1.5rem }
.facts dt { color: var(--muted-foreground); font-weight: normal }
.facts dd { margin: 0 }

@media (max-width: 40rem) {
  .checklist > li { gap: 0.25rem; padding-inline: 0.5rem }
  .step-summary { display: grid; padding-inline: 0.25rem }
  .step-life { text-align: start }
}

/* ## The list of dryers */

.dryer { position: relative; display: grid; grid-template-columns: minmax(0, 2fr) minmax(0, 3fr); gap: 0.5rem 2.5rem; margin-top: 1rem }
.dryer > *, .dryer-summary > *, .dryer-outlook > * { margin-block: 0 }
.dryer h2 { font-size: 1.25rem }
.dryer:hover { border-color: var(--ring) }
.dryer h2 a { color: inherit; text-decoration: none }
.dryer h2 a::after { content: ""; position: absolute; inset: 0; z-index: 1 } /* The whole card is the link. */
.dryer p a { position: relative; z-index: 2 }
.dryer-summary { display: grid; gap: 0.375rem; align-content: start }
.dryer-plan { display: flex; flex-wrap: wrap; gap: 0 0.75rem }
.next-up { padding: 0; list-style: none; font-size: 0.875rem }
.next-up li { display: flex; flex-wrap: wrap; justify-content: space-between; gap: 0 1rem; margin: 0; padding-block: 0.375rem; border-top: 1px solid var(--border) }
.next-up strong { color: var(--primary-text) }

/* ## A dryer's board */

/* These lay out their own parts, so the look's spacing between a card's children is turned off. */
:is(.chart, .plan, .verdict, .verdict > div, .step-name, .step-next, .steps) > :not(dialog) { margin-block: 0 }

.steps { padding: 0; list-style: none }
.step {
  display: grid; grid-template-columns: 12rem minmax(0, 1fr) 17.5rem; column-gap: 1.25rem;
  padding-inline: 1.25rem; border-top: 1px solid var(--border);
}
.step-name, .step-next { display: grid; gap: 0.25rem; align-content: center; justify-items: start; padding-block: 0.625rem }
.step-name h3 { font-size: 0.9375rem }
.step-middle { position: relative; padding-top: 2.625rem }
.step-middle > .track { position: absolute; inset: 0 }
.step-buttons { --gap: 0.375rem }
.together-row { --row: var(--muted); background: var(--row) }
.together-row .margin { font-weight: 600 }
.signatures {
  position: relative; display: flex; flex-wrap: wrap; width: fit-content; gap: 0 0.875rem; margin-bottom: 0.5rem;
  background: color-mix(in srgb, var(--row, var(--card)) 88%, transparent);
  color: var(--muted-foreground); font-size: 0.8125rem;
}
.signatures .expiry { color: var(--foreground) }
.advice { display: grid; font-size: 0.875rem }
.advice .muted { font-size: inherit }
.advice small { color: var(--muted-foreground) }

.board-top { display: grid; grid-template-columns: 3fr 2fr; gap: 1rem }
:is(.plan, .verdict > div) > h2 { font-size: 1.25rem }
.plan { display: grid; gap: 0.25rem; align-content: center; justify-items: start }
.plan > .row { width: 100%; --gap: 0.375rem }
.verdict { display: flex; flex-wrap: wrap; align-items: center; gap: 1rem }
.verdict > svg { flex: none; width: 2.25rem; height: 2.25rem; color: var(--warning-mark) }
.verdict > div { flex: 1 1 14rem }
.verdict.ready { border-color: var(--success-mark); background: var(--success-soft) }
.verdict.ready > svg, .verdict.ready > div > h2 { color: var(--success) }

.chart { margin-top: 1rem; padding: 0; overflow: clip }
.slip { display: flex; flex-wrap: wrap; align-items: center; gap: 0.25rem 1rem; padding: 0.75rem 1.25rem }
.slip.trying { background: var(--selected) }
.slip label { display: flex; align-items: center; gap: 1rem; min-height: 2rem; font-weight: 600; white-space: nowrap }
.slip input { width: 20rem }
.slip-amount { color: var(--primary-text) }
.slip > p { flex: 1 0 100%; order: 1; max-width: none }
.chart > .ruler-row:first-child { border-top: 0 }

/* ## The timeline */

.ruler { grid-column: 2; position: relative; height: 3.25rem; font-size: 0.75rem; white-space: nowrap }
.ruler > span { position: absolute }
.tick { top: 0.375rem; translate: -50%; color: var(--muted-foreground) }
.tick::after { content: ""; position: absolute; top: 100%; left: 50%; height: 0.3rem; border-left: 1px solid var(--input) }
.flag { bottom: 0; padding: 0.0625rem 0.4rem; font-weight: 600 }
.flag.now { translate: -100%; border-radius: 4px 4px 0 4px; background: var(--foreground); color: var(--background) }
.flag.loading { margin-left: -1px; border-radius: 4px 4px 4px 0; background: var(--primary); color: var(--primary-foreground) }

.track { position: relative; min-height: 2.5rem }
.past, .loading-line { position: absolute; inset-block: 0 -1px }
.past { left: 0; border-right: 1px solid var(--foreground); background: color-mix(in srgb, var(--row, var(--card)) 55%, transparent) }
.loading-line { margin-left: -1px; border-left: 2px solid var(--chart-1) }

.bar { --color: var(--success-mark); position: absolute; top: 0.625rem; height: 1rem; min-width: 2px; border-radius: 3px; background: var(--color); print-color-adjust: exact }
.bar.short { --color: var(--warning-mark) }
.bar.together { --color: var(--chart-1) }
.bar.unverified { background: repeating-linear-gradient(135deg, var(--color) 0 3px, transparent 3px 7px); box-shadow: inset 0 0 0 1px var(--color) }
.bar.runs-on { clip-path: polygon(0 0, calc(100% - 0.5rem) 0, 100% 50%, calc(100% - 0.5rem) 100%, 0 100%) }
.bar.possible { border: 1px dashed var(--chart-1); background: color-mix(in srgb, var(--chart-1) 14%, transparent) }
.bar.useful { top: 1.875rem; height: 0.375rem; border-radius: 3px 0 0 3px; --color: var(--chart-4) }

.legend {
  display: flex; flex-wrap: wrap; gap: 0.25rem 1.25rem; margin: 0; padding: 0.75rem 1.25rem;
  border-top: 1px solid var(--border); color: var(--muted-foreground); font-size: 0.8125rem; list-style: none;
}
.legend li { display: flex; align-items: center; gap: 0.4rem; margin: 0 }
.legend .bar { position: static; width: 1.5rem; max-height: 0.75rem }

@media (max-width: 60rem) {
  .board-top, .dryer { grid-template-columns: minmax(0, 1fr) }
  .step { grid-template-columns: minmax(0, 1fr); padding-inline: 1rem }
  .step-name { display: flex; flex-wrap: wrap; align-items: baseline; gap: 0.25rem 0.5rem; padding-bottom: 0.25rem }
  .step-next { padding-top: 0 }
  .step-middle > .track { height: 2.5rem }
  .ruler { grid-column: 1 }
  .tick:nth-child(odd) { display: none }
  .slip label { flex: 1 0 100%; }
  .slip input { flex: 1; width: 0 }
}

/* ## The history, and a loading's record */

.history, .people { padding-block: 0.25rem }
.people > li { align-items: center; gap: 0.5rem }
.history > li > svg { flex: none; margin-top: 0.2rem }
.history time { font-size: 0.8125rem }
.record-facts { display: flex; flex-wrap: wrap; justify-content: space-between; gap: 1rem 2rem }
.record-facts > div { margin: 0 }
.record-facts dt { color: var(--muted-foreground); font-size: 0.8125rem; font-weight: normal }
.record-facts dd { margin: 0; font-weight: 600 }
.record table { table-layout: fixed; width: 100% } /* so that a long note can't squeeze the signatures */
.record td { vertical-align: top }
.two-lines { display: grid; padding-block: 0.25rem }
.setbacks > li { margin-top: 0.5rem; break-inside: avoid }
.setbacks p { max-width: none; margin: 0 }

@media print {
  .screen-only { display: none }
}
