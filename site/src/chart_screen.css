.planner { display: grid; grid-template-columns: 15.5rem minmax(0, 1fr); gap: 1.25rem; align-items: start; margin-top: 1.5rem }
.chart { margin: 0; padding: 0; list-style: none }
.alarming dd { color: var(--fragile) }

@media (max-width: 60rem) { .planner { grid-template-columns: minmax(0, 1fr) } }
