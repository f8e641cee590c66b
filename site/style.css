@import "stet/look";

@palette { color: #3f6b45; gray: warm }

:root {
  --font-heading: "Iowan Old Style", "Palatino Linotype", Palatino, Georgia, serif;
  --font-size: 15px;
  --radius: 10px;
  --background: light-dark(#fbf8f1, #191815);

  /* Green is for work that's shared, and clay for work that rests on one person. */
  --shared: light-dark(#a9c5a0, #47663f);
  --fragile: light-dark(#b04a25, #e28a63);
  --fragile-soft: light-dark(#fbeee8, #35231b);
}

main { overflow-wrap: break-word }
h1 { font-size: 1.9rem }
.badge.fragile { background: var(--fragile-soft); color: var(--fragile) }
h3 a { color: inherit; text-decoration: none }
h3 a:hover { text-decoration: underline }
.short { max-width: 30rem }
.me { display: flex; gap: .5rem; align-items: center; color: inherit; text-decoration: none }
.me .wide-only { max-width: 9rem; overflow: hidden; text-overflow: ellipsis; white-space: nowrap }

/* A phone has the nav along the bottom, and a notice mustn't cover that. */
@media (max-width: 52rem) { .toasts { --toasts-inset: auto 1rem 4.25rem auto } }

.sign-in { width: 100%; max-width: 24rem; margin-inline: auto }
.signed-out { visibility: hidden }
.sign-in-again { width: 26rem; border: 0; background: none; box-shadow: none }
.sign-in-again[open] { display: grid; gap: 1rem }
.sign-in-again > .row { order: -1 }
.sign-in-again::backdrop { background: var(--background) }
