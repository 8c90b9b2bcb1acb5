@import "stet/look";

/* Ink and violet, so that amber and red are left for what needs attention. */
@palette { color: #5b45b0 }

:root { --font-heading: Charter, "Bitstream Charter", "Iowan Old Style", Georgia, serif }

.fields-in-a-row { display: grid; grid-template-columns: repeat(auto-fit, minmax(8.5rem, 1fr)); align-items: start }
.fields-in-a-row > button { margin-top: 1.7rem; justify-self: stretch }
.fields-in-a-row > :is(p, .form-error) { grid-column: 1 / -1 }
.short-form { max-width: 26rem }

.entrance { text-align: center }
.entrance .card { text-align: start }
.entrance > hgroup { display: grid; justify-items: center; margin-top: 6vh }
.entrance > hgroup svg { width: 3rem; height: 3rem; color: var(--primary-text) }
.entrance .app-name { font: 700 1.75rem/1.2 var(--font-heading); color: var(--foreground) }

.sign-in { width: 100%; max-width: 24rem; margin-inline: auto }
.signed-out { visibility: hidden }
.sign-in-again { width: 26rem; border: 0; background: none; box-shadow: none }
.sign-in-again[open] { display: grid; gap: 1rem }
.sign-in-again > .row { order: -1 }
.sign-in-again::backdrop { background: var(--background) }
fieldset[name=code] { display: contents }
