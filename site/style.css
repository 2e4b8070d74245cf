@import "stet/look";

@palette { color: #f2b134; gray: cool }

:root {
  --honey: #f6bd3f;
  --moon: #cfd2ea;
  --night-glass: rgb(19 21 46 / 0.88);
  --radius: 12px;
  --font-heading: "Iowan Old Style", "Palatino Linotype", Palatino, Georgia, "Liberation Serif", serif;
}

body { background: #171a33 }

main { position: fixed; inset: 0; display: flex; overflow: hidden; outline: none; color: #f4f1ff }

/* The stage takes whatever room the title leaves, and its own size in pixels doesn't count. */
#stage { flex: 1 1 0; min-width: 0; min-height: 0; width: 100%; height: 100%; touch-action: none }
#stage:has(~ .hud) { cursor: crosshair }

@media (orientation: portrait) {
  main { flex-direction: column }
}

h1, h2 { font-family: var(--font-heading) }

dialog { background: #1c1f40 }
dialog h2 { font-size: 1.75rem; font-weight: 500 }
dialog button:not(.primary) { background: #34386a }
dialog::backdrop { background: rgb(12 13 34 / 0.55) }

/* A phone on its side has only just enough room for the pause. */
@media (max-height: 420px) {
  dialog { padding-block: 0.75rem }
  dialog .stack { --gap: 0.5rem }
}

kbd { color: #fff; background: #34386a }
