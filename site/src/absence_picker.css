.picker { position: sticky; top: 4.5rem; display: flex; flex-direction: column; gap: .6rem; max-height: calc(100dvh - 6rem); padding: 1rem }
.picker > * { margin: 0 }
.picker > p { font-size: .85rem }
.title { display: flex; gap: .5rem; align-items: baseline; justify-content: space-between }
.title h2 { margin: 0 }
.title button { min-height: 0; height: auto; padding: 0 }
.people { display: grid; gap: 2px; margin-inline: -.5rem; overflow-y: auto }
.person { display: flex; gap: .6rem; align-items: center; min-height: 2.25rem; padding: .25rem .5rem; border-radius: 8px; font-weight: 400; cursor: pointer }
.person:hover { background: var(--muted) }
.person:has(:checked) { background: var(--secondary); font-weight: 600 }
.name { flex: 1; min-width: 0; overflow-wrap: anywhere }

/* Above the chart, the people wrap like words, so that the first bars stay in view. */
@media (max-width: 60rem) {
  .picker { position: static }
  .people { display: flex; flex-wrap: wrap; gap: .35rem; max-height: 11rem; margin: 0 }
  .person { gap: .4rem; border: 1px solid var(--border) }
  .person .badge { display: none }
}
