.work { display: grid; grid-template-columns: minmax(0, 1fr) 11rem; gap: .5rem 1.5rem; margin: 0; padding: 1rem 1.25rem; break-inside: avoid }
.work:not(:first-child) { border-top: 1px solid var(--border) }
.main { display: grid; grid-template-columns: minmax(0, 1fr); gap: .55rem; align-content: start }
.heading { display: flex; flex-wrap: wrap; gap: .25rem .5rem; align-items: center }
.heading > :global(svg) { color: var(--muted-foreground) }
.heading h3 { margin: 0; font-size: 1.1rem; overflow-wrap: anywhere }
.wanted a { color: inherit }
.total { margin-inline-start: auto; font-size: .85rem }
.uncovered { color: var(--fragile); font-size: .9rem }
.main > p { max-width: none; font-size: .85rem }
.outlook { color: var(--foreground) }

.learners { display: grid; gap: .4rem; align-content: start; padding-top: .3rem; font-size: .85rem }
.learners h4 { margin: 0; color: var(--muted-foreground); font: 500 .78rem var(--font-sans) }
.learners ul { display: flex; flex-wrap: wrap; gap: .3rem; margin: 0; padding: 0; list-style: none }
.learner, .cover { display: flex; flex-wrap: wrap; gap: 0 .35rem; align-items: baseline; margin: 0; padding: .15rem .6rem; border-radius: 1rem; background: var(--selected); overflow-wrap: anywhere }
.learner:has(.teaching) { padding-block: .3rem; border-radius: 8px }
.teaching { display: flex; flex-wrap: wrap; gap: 0 .5rem; width: 100% }
.setback { color: var(--fragile); font-weight: 600 }
.name { font-weight: 600 }
.away { background: var(--secondary); color: var(--muted-foreground) }
.away .name { font-weight: 400; text-decoration: line-through }
.wanted { display: flex; gap: .35rem; align-items: center; color: var(--fragile); font-weight: 600 }

@media (max-width: 44rem) {
  .work { grid-template-columns: minmax(0, 1fr); padding-inline: 1rem }
  .learners { padding-top: 0 }
  .learners:empty { display: none }
}
