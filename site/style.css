@import "stet/look";

@palette { color: #f2b134; gray: cool }

:root {
  --radius: 12px;
  --font-heading: "Iowan Old Style", "Palatino Linotype", Palatino, Georgia, "Liberation Serif", serif;
}

body { background: #171a33 }

main { position: fixed; inset: 0; overflow: hidden }

#stage { display: block; width: 100%; height: 100%; touch-action: none; cursor: crosshair }
