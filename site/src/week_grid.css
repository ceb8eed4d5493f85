.week-bar { --gap: 0.375rem; margin-block-end: 0.5rem }
.week-bar h2 { margin: 0 0.5rem; font-size: 1.125rem }

.week { display: table; width: 100%; table-layout: fixed; border-collapse: collapse }
.week :is(th, td) { height: auto; padding: 2px; border: 0; background: none }
.week tr { background: none }
.week thead td { width: 4.25rem }
.week thead th { padding-block: 0.5rem; text-align: center; font-weight: 500; color: var(--muted-foreground) }
.week thead b { display: inline-grid; place-items: center; width: 1.75rem; height: 1.75rem; border-radius: 50%; font-size: 0.9375rem; color: var(--foreground) }
.week [aria-current] b { background: var(--primary); color: var(--primary-foreground) }
.week tbody th { padding: 0.375rem 0.5rem 0 0; vertical-align: top; text-align: end; font-size: 0.75rem; font-weight: 400; color: var(--muted-foreground) }

@media (max-width: 40rem) {
  .week thead td { width: 3.25rem }
  .week thead b { display: grid; margin-inline: auto }
  .week tbody th { padding-inline-end: 0.125rem; font-size: 0.625rem }
}
