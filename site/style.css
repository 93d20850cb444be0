@import "stet/look";
@import "./styles/pieces.css";

@palette { color: #f0b429 }

:root {
  --font-heading: "Iowan Old Style", "Palatino Linotype", Palatino, Georgia, serif;
  --bench: #12292c;
  --panel: #1b383c;
  --line: #35565a;
  --cream: #f8eedb;
  --quiet: #a9c2c0;
  --gold: #f5c04a;
  --alarm: #d0182f;
}

body {
  min-height: 100dvh;
  background: radial-gradient(ellipse at 40% 35%, #1f4448, var(--bench) 75%) var(--bench);
  color: var(--cream);
}
