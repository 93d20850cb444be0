// The things on the board, as they look when nobody is touching them.
import ../drawing/point { center, picture_height, picture_width, placed_at }
import ../rules/grid { Hole, all_holes, column_name }

// The gradients that the pieces are painted with.
pub view Paints() {
  <defs>
    <linearGradient id="wood" x1="0" y1="0" x2="1" y2="1">
      <stop offset="0" stop-color="#f6e3bf"/>
      <stop offset="1" stop-color="#e6c796"/>
    </linearGradient>
    <pattern id="grain" width="980" height="130" patternUnits="userSpaceOnUse">
      <path
        class="grain"
        d="M0 20 Q240 4 470 22 T980 16 M0 52 Q300 74 560 54 T980 62 M0 104 Q180 88 420 106 T980 96"
      />
    </pattern>
    <radialGradient id="glass" cx="0.36" cy="0.3" r="0.8">
      <stop offset="0" stop-color="#c9e6ff"/>
      <stop offset="0.45" stop-color="#2470e0"/>
      <stop offset="1" stop-color="#0d2a6b"/>
    </radialGradient>
  </defs>
}

pub view Pegboard() {
  <g aria-hidden="true">
    <rect class="frame" width={picture_width} height={picture_height} rx="34"/>
    (width, height) = (picture_width - 64.0, picture_height - 64.0)
    <rect class="face" x="32" y="32" width={width} height={height} rx="14"/>
    <rect class="figure" x="32" y="32" width={width} height={height} rx="14"/>
    for hole in all_holes key hole.name() {
      at = center(hole)
      <circle class="hole-lip" cx={at.x} cy={at.y + 2.0} r="7.5"/>
      <circle class="hole" cx={at.x} cy={at.y} r="7"/>
      if hole.y == 0 {
        <text class="rank" x={at.x} y="17">{column_name(hole.x)}</text>
      }
      if hole.x == 0 { <text class="rank" x="16" y={at.y}>"{hole.y + 1}"</text> }
    }
  </g>
}

pub view Cup(hole: Hole, is_filled: Bool) {
  <g
    class="cup"
    class.filled={is_filled}
    transform={placed_at(hole)}
    role="img"
    aria-label="Cup {hole.name()}"
  >
    <circle class="ripple" r="33"/>
    <circle class="rim" r="33"/>
    <circle class="well" r="26"/>
    <circle class="floor" cy="3" r="21"/>
  </g>
}

// A bead is placed by its style, so that it slides when its hole changes.
pub view Bead(hole: Hole) {
  live at = center(hole)

  <g class="bead" style.translate="{@at.x}px {@at.y}px" role="img" aria-label="Bead {hole.name()}">
    <circle class="shadow" cx="3" cy="6" r="21"/>
    // A new key starts the hop again.
    <g class="ball" key={hole.name()}>
      <circle fill="url(#glass)" r="21"/>
      <ellipse class="glint" cx="-7" cy="-9" rx="6" ry="4"/>
    </g>
  </g>
}

pub view Rubber(index: Int, path: Str) {
  <g class="band band-{index}">
    <path class="band-shadow" d={path}/>
    <path class="band-edge" d={path}/>
    <path class="band-body" d={path}/>
  </g>
}

pub view PegHead(is_spare: Bool) {
  <g class="head" class.spare={is_spare}>
    <path class="peg-shadow" d="M0 0 L15 13"/>
    <path class="shank" d="M-13 -17 V0 A13 13 0 0 0 13 0 V-17 Z"/>
    <ellipse class="cap" cy="-17" rx="17" ry="14"/>
    <path class="gleam" d="M-10 -18 A10 8 0 0 1 0 -25"/>
  </g>
}
