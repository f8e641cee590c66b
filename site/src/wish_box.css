.wish { display: flex; gap: .5rem; align-items: center; width: fit-content; color: var(--muted-foreground); font-size: .875rem; font-weight: 400; cursor: pointer }
.wish:has(:checked) { color: var(--primary-text); font-weight: 600 }
