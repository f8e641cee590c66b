.apprenticeship { flex-wrap: wrap }
.about { display: grid; flex: 1 1 16rem; gap: .2rem; min-width: 0; overflow-wrap: anywhere }
.about p { margin: 0 }
.about .alert { margin-top: .3rem; font-size: .9rem }
.pair { font-weight: 600 }
.answers { display: flex; flex: none; gap: .5rem }
