.weeks { display: flex; gap: 4px; height: 6.5rem }
.weeks a { display: flex; flex: 1; align-items: end; border-radius: 4px }
.weeks a:hover { background: var(--secondary) }
.column { width: 100%; min-height: 3px; border-radius: 4px 4px 2px 2px; background: var(--shared) }
[aria-current] .column { background: var(--primary) }
.axis { display: flex; justify-content: space-between; margin-top: -.5rem; font-size: .8rem }
