h2 { display: flex; gap: .5rem; align-items: center }
.kinds { display: grid; grid-template-columns: repeat(auto-fill, minmax(min(18rem, 100%), 1fr)); gap: 1rem; margin: 0; padding: 0; list-style: none }
.card { display: flex; flex-direction: column; gap: .5rem; margin: 0; padding: 1rem; overflow-wrap: anywhere }
.title { display: flex; gap: .5rem; align-items: center }
.title button { margin-inline-start: auto }
.about { flex: 1 }
.retired .card { border-style: dashed; background: none }
