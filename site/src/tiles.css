.tile {
  display: flex; flex-direction: column; justify-content: space-between; align-items: stretch; gap: 0;
  box-sizing: border-box; width: 100%; height: 3.625rem; padding: 0.375rem 0.5rem; overflow: hidden;
  border: 1px solid color-mix(in oklab, currentColor 22%, transparent); border-radius: 0.5rem;
  background: var(--success-soft); color: var(--success); text-align: start; line-height: 1.25;
  transition: opacity 120ms, box-shadow 120ms;
}
button.tile:enabled:hover, .tile[data-lit]:not(.past) { box-shadow: 0 0 0 2px var(--ring) }
.tile :is(strong, small) { overflow: hidden; text-overflow: ellipsis; white-space: nowrap; color: inherit }
.tile strong { font-size: 0.8125rem; font-weight: 600 }
.tile small { font-size: 0.75rem; opacity: 0.85 }

.offered { background: var(--selected); color: var(--primary-text) }
.booked { background: light-dark(#2c3448, #454e66); color: #fff }
.tile[data-spoken-for] { background: var(--warning-soft); color: var(--warning) }
.tile[aria-pressed="true"] { background: var(--primary); color: var(--primary-foreground) }
.tile[aria-pressed="true"][data-spoken-for] { background: var(--destructive-fill); color: var(--destructive-foreground) }
.booked:is(.past, :disabled) { opacity: 0.7 }
.past:not(.booked) { opacity: 1; background: var(--secondary); color: var(--muted-foreground) }

.tile.unposted { align-items: center; justify-content: center; border-color: transparent; background: var(--muted); color: var(--input) }
.tile.unposted.past { background: repeating-linear-gradient(135deg, var(--accent) 0 1px, transparent 1px 7px) }

.faces { display: flex; gap: 2px }
.faces :global(.avatar) { flex: none; width: 1.375rem; height: 1.375rem; font-size: 0.5625rem; box-shadow: 0 0 0 1px var(--background) }

@media (max-width: 40rem) {
  .tile { height: 3.25rem; padding: 0.25rem }
  .tile strong { font-size: 0.6875rem }
  .tile small { font-size: 0.625rem }
  .tile[data-spoken-for] strong { white-space: normal }
  [data-spoken-for] .faces { display: none }
  .faces :global(.avatar) { width: 1.125rem; height: 1.125rem }
}
