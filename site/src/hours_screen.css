.sheet { display: grid; grid-template-columns: minmax(0, 3fr) minmax(0, 2fr); gap: 1.5rem; align-items: start }
.week-heading { display: flex; flex-wrap: wrap; gap: .5rem; align-items: center; padding-bottom: 1rem }
.week-heading hgroup { flex: 1 }
.copying { width: 100% }

.day { display: grid; grid-template-columns: 4rem minmax(0, 1fr) 2.25rem; gap: .5rem; align-items: start; min-height: 3.25rem; padding-block: .5rem; border-top: 1px solid var(--border) }
.day:last-child { padding-bottom: 0 }
.day h3 { display: flex; gap: .35rem; align-items: baseline; font: 600 .9rem/2.25rem var(--font-sans) }
.day h3 small { font-weight: 400 }
.today h3 { color: var(--primary-text) }
.ahead h3 { color: var(--muted-foreground); font-weight: 400 }

.reports { display: grid; gap: .25rem }
.report { display: flex; gap: .75rem; align-items: center; width: 100%; min-height: 2.25rem; padding: .35rem .75rem; border-radius: 8px; background: var(--secondary); text-align: start }
.report:hover { background: var(--accent) }
.report :global(svg) { flex: none; width: .85rem; color: var(--muted-foreground) }
.what { flex: 1; min-width: 0; overflow-wrap: anywhere; white-space: normal }
.what small { display: block }
.amount { font-weight: 600; white-space: nowrap }

@media (max-width: 52rem) { .sheet { grid-template-columns: minmax(0, 1fr) } }
