// The second chapter, in which par needs at least one hook.
import ./sketch { Sketch }

pub const sketches: List<Sketch> = [
  Sketch {
    title: "Slingshot",
    tip: "A brass peg is spare. Drag the band over it, or choose the peg, to store a snap. Then pull it.",
    picture: """
      . . . . . . . . .
      . A . . . . . B .
      . . . u . u . . .
      . . . * u * . . .
      . . . . * . . . .
      . . . . C . . . .
      . . . . . . . . .
      """,
    bands: ["AB 17"],
    solution: "1BCA C",
  },
  Sketch {
    title: "Double Shot",
    tip: "A band only stretches so far. And a cup doesn’t protect its bead from the next snap.",
    picture: """
      . . . . u . . . .
      . A . . . . . B .
      . . . . @ . . . .
      . . . . . . . . .
      . . . . * . . . .
      . . . . . . . . .
      C . . D . E . . F
      """,
    bands: ["AB 18"],
    solution: "1BDA D 1BEA E",
  },
  Sketch {
    title: "Long Reach",
    tip: "Every hook and every pull is a move. Work out which band is worth spending them on.",
    picture: """
      . . . . A . . . .
      . . . . . . . B .
      . . C . . . * . u
      D . . . E . * . u
      . . F . . . . . .
      . . . . . . . G .
      . . . . . H . . .
      """,
    bands: ["CEF 12", "BG 13"],
    solution: "2GAB A 2GHB H",
  },
  Sketch {
    title: "Inside Job",
    tip: "A band can be hooked inward too, over a spare peg that it surrounds.",
    picture: """
      . . . . . . . . .
      A . . . . . . . B
      . . . * * . . . .
      . . C . . . . . .
      . . u . . D . . .
      . . . u . . . . .
      . . E . . . F . .
      """,
    bands: ["ABFE 26"],
    solution: "A 1EDC B D",
  },
  Sketch {
    title: "Angelfish",
    tip: "A peg in the next hole stops a bead dead. So does the rim of the board.",
    picture: """
      . . . . A . u . B
      C . . . u . . * .
      . . . . u . . . .
      . . D . . E * * F
      . . . . . . . . .
      G . . . . . . . .
      . . . . H . . . .
      """,
    bands: ["DAFH 21", "CDG 13"],
    solution: "1ABF F H B",
  },
  Sketch {
    title: "Regatta",
    tip: "A corner snaps square to the line between its neighbors. Change a neighbor, and you change its aim.",
    picture: """
      . . . . A . . B .
      . . u . . . . . .
      . u . . . * . . .
      . C * . u . * D .
      E . . . . . . . F
      . . . G H . . . .
      . . I . . . J . .
      """,
    bands: ["EFJI 21", "ADH 16", "CAG 16"],
    solution: "D 2ABH B G",
  },
]
