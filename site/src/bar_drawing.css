.bar { position: relative; height: 2.25rem; margin: 0; padding: 0; list-style: none; print-color-adjust: exact }
.no-hours { display: grid; max-width: none; place-items: center; border: 1px dashed var(--input); border-radius: 6px; color: var(--muted-foreground); font-size: .85rem }

/* Two notches mark the halfway point. */
ul.bar::before { content: ""; position: absolute; inset: -5px auto -5px calc(50% - 2px); width: 2px; border-block: 4px solid var(--muted-foreground) }

.piece {
  position: absolute; inset-block: 0; container-type: inline-size; display: flex; align-items: center; margin: 0; overflow: hidden;
  border-inline-end: 2px solid transparent; border-radius: 6px; background: var(--shared) padding-box;
  color: light-dark(#16290f, #f2f7ee); font-size: .825rem; white-space: nowrap; cursor: default;
}
.mainstay { background-color: var(--fragile); color: light-dark(#fff, #21100a) }
.away { background: repeating-linear-gradient(135deg, var(--border) 0 1.5px, transparent 1.5px 7px) padding-box; color: var(--muted-foreground) }
.away::after { content: ""; position: absolute; inset: 0; border: 1px dashed var(--input); border-radius: 5px }
.away .who { font-weight: 400; text-decoration: line-through }
.pointed-at { z-index: 1; box-shadow: inset 0 0 0 2px var(--foreground) }
.piece:focus-visible { z-index: 1 }
.who { min-width: 0; margin-inline-start: .5rem; overflow: hidden; font-weight: 600; text-overflow: ellipsis }
.share { margin-inline: .4rem .3rem }

/* A narrow piece drops its words, which are still in its tooltip. */
@container (max-width: 6rem) { .share { display: none } }
@container (max-width: 1.9rem) { .who { display: none } }
@media (prefers-reduced-motion: no-preference) { .piece { transition: inset-inline-start .35s, width .35s, background-color .35s } }
