@import "stet/look";

@palette { color: #1d64b8; gray: cool }

.porch { padding-top: 12vh }
.sign-in hgroup svg { width: 2rem; height: 2rem; color: var(--primary-text) }
.sign-in { width: 100%; max-width: 24rem; margin-inline: auto }
.signed-out { visibility: hidden }
.sign-in-again { width: 26rem; border: 0; background: none; box-shadow: none }
.sign-in-again[open] { display: grid; gap: 1rem }
.sign-in-again > .row { order: -1 }
.sign-in-again::backdrop { background: var(--background) }
fieldset[name=code] { display: contents }

.form-dialog { width: 30rem }
.form-dialog > h2 { margin-bottom: 1rem }
.field-pair { display: grid; grid-template-columns: 1fr 1fr; gap: 0.75rem; align-items: start }
nav.segmented [aria-current] { background: var(--selected); color: var(--primary-text) }

.checklist { display: grid; gap: 0.5rem; padding: 0; list-style: none }
.checklist > li {
  display: flex; align-items: center; gap: 0.75rem; padding: 0.75rem 1rem;
  border: 1px solid var(--border); border-radius: var(--radius); background: var(--card);
}
.step-text { display: grid; flex: 1; min-width: 0; overflow-wrap: anywhere }
.step-life { display: grid; text-align: end }

.facts { display: grid; grid-template-columns: auto 1fr; gap: 0.5rem 1.5rem }
.facts dt { color: var(--muted-foreground); font-weight: normal }
.facts dd { margin: 0; overflow-wrap: anywhere }

.steps { padding: 0; list-style: none }
.step { display: grid; grid-template-columns: 14rem 1fr 15rem; column-gap: 1.25rem; border-top: 1px solid var(--border) }
.step-name, .step-next { display: grid; gap: 0.25rem; align-content: center; justify-items: start; padding-block: 0.75rem }
.step-name h3 { font-size: 1rem; overflow-wrap: anywhere }
.step-buttons { --gap: 0.375rem }
.signatures { display: flex; flex-wrap: wrap; gap: 0 1rem; color: var(--muted-foreground); font-size: 0.8125rem; overflow-wrap: anywhere }
