/* Beside the week, the button that saves is in sight, and says as much as the badge. */
@media (width >= 62rem) {
  .summary { display: contents }
  .summary > .badge { display: none }
}

/* In one column, the summary waits at the foot of the window until its own place is reached. A
   sticky box can't leave its parent, so the aside gives its children to the picker. */
@media (width < 62rem) {
  .picker { display: flex; flex-direction: column; align-items: stretch; gap: 0.875rem }
  .picker > aside { display: contents }
  .picker :global(.tile) { scroll-margin-block-end: 10rem }

  .summary {
    position: sticky; z-index: 1;
    inset-block-end: calc(var(--look-bars) - 3.25rem);  /* The bars, less the one at the top. */
    display: grid; grid-template-columns: minmax(0, 1fr) auto; align-items: center; gap: 0.5rem;
    padding-block: 0.5rem; border-block-start: 1px solid var(--border); background: var(--background);
  }
  .summary > .badge { grid-area: 1 / 2 }
  :global(.meter) + .verdict { grid-column: 1 / -1 }
  .verdict .alert { padding: 0.5rem 0.75rem }
}
