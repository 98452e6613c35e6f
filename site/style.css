@import "stet/look";

@palette { color: #1d64b8; gray: cool }

.porch { padding-top: 12vh }
.sign-in hgroup svg { width: 2rem; height: 2rem; color: var(--primary-text) }
.sign-in { width: 100%; max-width: 24rem; margin-inline: auto }
.signed-out { visibility: hidden }
.sign-in-again { width: 26rem; border: 0; background: none; box-shadow: none }
.sign-in-again[open] { display: grid; gap: 1rem }
.sign-in-again > .row { order: -1 }
.sign-in-again::backdrop { background: var(--background) }
fieldset[name=code] { display: contents }

.form-dialog { width: 30rem }
.form-dialog > h2 { margin-bottom: 1rem }
.field-pair { display: grid; grid-template-columns: 1fr 1fr; gap: 0.75rem; align-items: start }
nav.segmented [aria-current] { background: var(--selected); color: var(--primary-text) }

.checklist { display: grid; gap: 0.5rem; padding: 0; list-style: none }
.checklist > li {
  display: flex; align-items: center; gap: 0.75rem; padding: 0.75rem 1rem;
  border: 1px solid var(--border); border-radius: var(--radius); background: var(--card);
}
.step-text { display: grid; flex: 1; min-width: 0; overflow-wrap: anywhere }
.step-life { display: grid; text-align: end }

.facts { display: grid; grid-template-columns: auto 1fr; gap: 0.5rem 1.5rem }
.facts dt { color: var(--muted-foreground); font-weight: normal }
.facts dd { margin: 0; overflow-wrap: anywhere }

.steps { padding: 0; list-style: none }
.step { display: grid; grid-template-columns: 14rem 1fr 15rem; column-gap: 1.25rem; border-top: 1px solid var(--border) }
.step-name, .step-next { display: grid; gap: 0.25rem; align-content: center; justify-items: start; padding-block: 0.75rem }
.step-name h3 { font-size: 1rem; overflow-wrap: anywhere }
.step-buttons { --gap: 0.375rem }
.signatures { display: flex; flex-wrap: wrap; gap: 0 1rem; color: var(--muted-foreground); font-size: 0.8125rem; overflow-wrap: anywhere }
.advice { display: grid; font-size: 0.875rem }
.advice small { color: var(--muted-foreground) }

.board-top { display: grid; grid-template-columns: 3fr 2fr; gap: 1rem }
.board-top h2 { font-size: 1.25rem; overflow-wrap: anywhere }
.plan { display: grid; gap: 0.25rem; align-content: center; justify-items: start }
.plan > .row { width: 100%; --gap: 0.375rem }
.verdict { display: flex; align-items: center; gap: 1rem }
.verdict > svg { flex: none; width: 2.25rem; height: 2.25rem; color: var(--warning-mark) }
.verdict > div { flex: 1 }
.verdict.ready { border-color: var(--success-mark); background: var(--success-soft) }
.verdict.ready > svg, .verdict.ready h2 { color: var(--success) }

.chart { padding: 0; overflow: clip }
.slip { display: flex; flex-wrap: wrap; align-items: center; gap: 0.5rem 1rem; min-height: 3.5rem; padding: 0.5rem 1.25rem; background: var(--muted) }
.slip.trying { background: var(--selected) }
.slip label { display: flex; align-items: center; gap: 1rem; white-space: nowrap }
.slip input { width: 14rem }
.slip-amount { min-width: 7.5rem }
.slip > p { flex: 1 1 16rem }

@media (max-width: 56rem) {
  .board-top { grid-template-columns: 1fr }
}
