@import "stet/look";
@import "./styles/layout.css";
@import "./styles/popups.css";
@import "./styles/pieces.css";
@import "./styles/marks.css";
@import "./styles/motion.css";
@import "./styles/workshop.css";

@palette { color: #f0b429 }

:root {
  --font-heading: "Iowan Old Style", "Palatino Linotype", Palatino, Georgia, serif;
  --bench: #12292c;
  --panel: #22444a;
  --line: #3d6267;
  --cream: #f8eedb;
  --quiet: #a9c2c0;
  --gold: #f5c04a;
  --alarm: #d0182f;
}
