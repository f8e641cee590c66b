h1 { overflow-wrap: anywhere }
h2 { margin: 0 }
.area { display: flex; gap: .4rem; align-items: center; color: var(--primary-text); font-weight: 600 }
.wishing { padding: .6rem 1rem }
.handover { display: flex; flex-wrap: wrap; gap: .4rem .6rem; align-items: center; padding: .75rem 1rem; border-radius: 8px; overflow-wrap: anywhere; background: var(--fragile-soft) }
.handover > :global(svg) { color: var(--fragile) }
.handover p { margin: 0; flex: 1 1 14rem; max-width: none }
.quarter { display: grid; gap: .5rem }
.quarter > p:first-child { display: flex; justify-content: space-between; margin: 0; max-width: none; font-size: .9rem }
