@import "stet/look";
@palette { color: #e0a24a; gray: warm }

:root {
  --font-heading: "Iowan Old Style", "Palatino Linotype", Palatino, Georgia, serif;
  --ink: #211812;
  --paper: #f6ead2;
}

html, body { margin: 0; height: 100%; overflow: hidden; }
main { position: fixed; inset: 0; display: grid; grid-template: minmax(0, 1fr) auto / minmax(0, 1fr); background: var(--ink); }

.plain { position: relative; overflow: hidden; }
canvas { position: absolute; inset: 0; width: 100%; height: 100%; touch-action: none; outline-offset: -3px; }
.no-gpu { position: absolute; inset: 45% 0 auto; text-align: center; }
