section { display: grid; grid-template-columns: 12rem minmax(0, 1fr); gap: .75rem 1rem; align-items: start; margin-top: 1.5rem; padding-top: 1.5rem; border-top: 1px solid var(--border) }
h2 { display: flex; gap: .5rem; align-items: center; margin: 0; color: var(--primary-text) }
h3 { margin: 0; font-size: 1.05rem }
.kinds { display: grid; grid-template-columns: repeat(auto-fill, minmax(min(17rem, 100%), 1fr)); gap: 1rem; margin: 0; padding: 0; list-style: none }
.card { display: flex; flex-direction: column; gap: .5rem; margin: 0; padding: 1rem; overflow-wrap: anywhere }
.title { display: flex; gap: .5rem; align-items: center }
.title button { margin-inline-start: auto }
.about { flex: 1 }
.retired .card { border-style: dashed; background: none }

@media (max-width: 52rem) { section { grid-template-columns: minmax(0, 1fr) } }
