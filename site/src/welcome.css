.welcome { display: grid; grid-template-columns: repeat(auto-fit, minmax(min(20rem, 100%), 1fr)); gap: 3rem; align-content: center; align-items: center; max-width: 60rem; min-height: 100dvh; margin-inline: auto; padding: 1.5rem }
.name { display: flex; gap: .5rem; align-items: center; color: var(--primary-text); font-weight: 600 }
h1 { font-size: clamp(1.9rem, 5vw, 2.8rem); line-height: 1.1 }
.muted { font-size: 1.1rem }

.picture { display: grid; gap: .5rem; margin-top: .5rem }
.picture div { display: flex; gap: 3px; height: 1.5rem }
.picture i { flex: 2; border-radius: 4px; background: var(--shared) }
.picture i:nth-child(odd) { flex: 3 }
.picture div:last-child i:first-child { flex: 7; background: var(--fragile) }
