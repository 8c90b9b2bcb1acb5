@import "stet/look";

/* Ink and violet, so that amber and red are left for what needs attention. */
@palette { color: #5b45b0 }

:root {
  --font-size: 15px;
  --font-heading: Charter, "Bitstream Charter", "Iowan Old Style", Georgia, serif;
}

/* These space what's in them with a gap. */
:is(.main-and-side, .notice, .unheard) :is(p, h3, small) { margin: 0 }

.fields-in-a-row { display: grid; max-width: none; grid-template-columns: repeat(auto-fit, minmax(8.5rem, 1fr)); align-items: start }
.fields-in-a-row > button { margin-top: 1.7rem; justify-self: stretch }
.fields-in-a-row > :is(p, .form-error) { grid-column: 1 / -1 }
.search-box { width: min(18rem, 100%) }
.wrapping-menu { max-width: min(28rem, 92vw) }
.wrapping-menu [role=menuitem] { height: auto; white-space: normal; text-align: start }
td dialog { text-align: start; white-space: normal }
.toasts { --toasts-inset: auto 1rem 4.5rem auto }
.holds-now { display: block; white-space: normal }
.short-form { max-width: 26rem }
.as-typed { white-space: pre-line; overflow-wrap: anywhere }
.card.compact { padding: 0.9rem }
.eyebrow {
  display: flex; align-items: center; gap: 0.5em; color: var(--primary-text);
  font-size: 0.8rem; font-weight: 700; letter-spacing: 0.06em; text-transform: uppercase;
}

.main-and-side { display: flex; flex-wrap: wrap; align-items: start; gap: 2rem; margin-top: 2rem }
.main-and-side .stack:not(.sections) { gap: 0.75rem }
.main-and-side > * { flex: 1 1 21rem; min-width: 0 }
.main-and-side > :first-child { flex: 5 1 30rem }
.sections { gap: 2rem }

.unheard-banner {
  position: sticky; top: 4rem; z-index: 2; display: flex; align-items: center; justify-content: center; gap: 0.6rem;
  margin-bottom: 1.25rem; padding: 0.6rem 1rem; border-radius: var(--radius); box-shadow: 0 2px 10px #0003;
  background: var(--destructive-fill); color: var(--destructive-foreground); font-weight: 700; text-decoration: none;
}

.notice { display: grid; grid-template-columns: auto minmax(0, 1fr); gap: 0.85em }
.notice-body { display: grid; gap: 0.5em; align-content: start }
.notice h3 { margin: 0; font: 700 1.2em/1.35 var(--font-heading); overflow-wrap: anywhere; text-wrap: wrap }
.instruction-number {
  display: inline-grid; place-items: center; flex: none; min-width: 1.7em; height: 1.7em;
  border-radius: 1em; background: var(--primary); color: var(--primary-foreground);
  font-weight: 700; line-height: 1;
}
.notice.replaced :is(h3, .as-typed) { color: var(--muted-foreground); text-decoration: line-through }
.notice.replaced .instruction-number { background: var(--accent); color: var(--muted-foreground) }
.instruction-line { display: flex; align-items: baseline; gap: 0.55rem; overflow-wrap: anywhere }
.instruction-line .instruction-number { font-size: 0.8rem }

.composer { width: 38rem }
.choices:not([hidden]) { display: grid; gap: 0.5rem }
.choices label {
  display: flex; align-items: start; gap: 0.7rem; width: 100%; padding: 0.7rem 0.85rem;
  border: 1px solid var(--border); border-radius: var(--radius);
}
.choices label:has(:checked) { border-color: var(--primary); background: var(--selected) }
.choices input { flex: none; margin-top: 0.15rem }
.choices small { display: block; color: var(--muted-foreground) }

.entrance { text-align: center }
.entrance .card { text-align: start }
.entrance > hgroup { display: grid; justify-items: center; margin-top: 6vh }
.entrance > hgroup svg { width: 3rem; height: 3rem; color: var(--primary-text) }
.entrance .app-name { font: 700 1.75rem/1.2 var(--font-heading); color: var(--foreground) }

.sign-in { width: 100%; max-width: 24rem; margin-inline: auto }
.signed-out { visibility: hidden }
.sign-in-again { width: 26rem; border: 0; background: none; box-shadow: none }
.sign-in-again[open] { display: grid; gap: 1rem }
.sign-in-again > .row { order: -1 }
.sign-in-again::backdrop { background: var(--background) }
fieldset[name=code] { display: contents }
