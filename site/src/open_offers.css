aside { --gap: 0.75rem }
h2 { font-size: 1.125rem; line-height: 2rem }
h3 { margin: 0; font-size: 0.9375rem }
h3 a { color: inherit; text-decoration: none }

/* The link covers its whole card. */
h3 a::after { content: ""; position: absolute; inset: 0 }

.offer-card { position: relative; display: grid; gap: 0.625rem; padding: 0.875rem 1rem }
.offer-card > :global(*) { margin: 0 }
.offer-card.short { border-color: var(--destructive) }
.offer-card:hover { box-shadow: 0 0 0 2px var(--ring) }
.top { display: flex; align-items: start; justify-content: space-between; gap: 0.5rem }

ul { display: flex; flex-wrap: wrap; gap: 0.25rem; margin: 0; padding: 0; list-style: none }
li { margin: 0; padding: 0.125rem 0.4375rem; border-radius: 0.375rem; background: var(--secondary); font-size: 0.75rem }

/* In one column, a warning mustn't be out of sight below the calendar. */
@media (width < 62rem) { aside:has(.short) { order: -1 } }
