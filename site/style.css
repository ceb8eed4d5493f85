@import "stet/look";

@palette { color: #3446a8; gray: cool }

:root { --font-heading: "Iowan Old Style", Charter, "Palatino Linotype", Georgia, serif }

.with-aside { display: grid; gap: 2rem; align-items: start; grid-template-columns: minmax(0, 1fr) }
@media (min-width: 62rem) { .with-aside { grid-template-columns: minmax(0, 1fr) 21.5rem } }
.pair { display: grid; grid-template-columns: 1fr 1fr; gap: 1rem; align-items: start }
.note { white-space: pre-wrap; overflow-wrap: anywhere }
.outcome h2 { font-size: 1.75rem }
.weekdays { display: grid; grid-template-columns: repeat(7, 1fr) }
.weekdays label { display: flex; flex-direction: column; align-items: center; gap: 0.25rem; width: auto }
.quoted { max-width: none; padding: 0.875rem 1rem; border-radius: 0.5rem; background: var(--muted) }
.agenda strong { flex: none; width: 4.5rem }
.picked { --gap: 0.375rem }
.picked > button { max-width: 100%; height: auto; padding-block: 0.25rem; white-space: normal; text-align: start }
.card.stack { --gap: 0.875rem }
.choices > li { align-items: center; gap: 0.75rem }
label [role="combobox"] { width: 100% }
h1, h2, h3 { overflow-wrap: anywhere }

.sign-in { width: 100%; max-width: 24rem; margin-inline: auto }
main > .sign-in { margin-block-start: 12vh }
.sign-in > svg { width: 2.25rem; height: 2.25rem; color: var(--primary-text) }
.signed-out { visibility: hidden }
.sign-in-again { width: 26rem; border: 0; background: none; box-shadow: none }
.sign-in-again[open] { display: grid; gap: 1rem }
.sign-in-again > .row { order: -1 }
.sign-in-again::backdrop { background: var(--background) }
