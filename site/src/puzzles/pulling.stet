// The first chapter, in which every puzzle can be solved by pulling alone.
import ./sketch { Sketch }

pub const sketches: List<Sketch> = [
  Sketch {
    title: "First Snap",
    tip: "Pull a peg and its band snaps tight, flicking each bead that it sweeps one hole along. Start with the top peg.",
    picture: """
      . . . . A . . . .
      . . . . . . . . .
      . . . B * u . . .
      . . . . . * u . .
      . . . . . . C . .
      D . . . . . . . E
      . . . . . . . . .
      """,
    bands: ["DAE 22"],
    solution: "A D",
  },
  Sketch {
    title: "Arrowhead",
    tip: "A peg can hold a band in as well as out. Pull one from a dent, and the band snaps outward.",
    picture: """
      . A . . . . . . .
      . . . . . . . . .
      u . * . . . . . .
      . u . * B . . . C
      . . . . . . . . .
      . . . . . . . . .
      . D . . . . . . .
      """,
    bands: ["ACDB 25"],
    solution: "B C",
  },
  Sketch {
    title: "Crossfire",
    tip: "Bands slide over each other freely. A bead can be passed from one band to the next.",
    picture: """
      . . . A . B . . .
      . . . . . . . . .
      . . . . . * . . .
      C . . D . E u . F
      . . . * . u . . .
      . . . . . . . . .
      . . . G . H . . .
      """,
    bands: ["CAEG 17", "DBFH 17"],
    solution: "C D B",
  },
  Sketch {
    title: "Traffic Jam",
    tip: "Two beads never share a hole. A pull that would make them clash is refused, so clear the way first.",
    picture: """
      . . . . . . A . .
      B . u . . . . . C
      . . . D . . * . .
      . * . . u . . u .
      . . * . . . . . .
      . E . . . F . . .
      . . G . . . . H .
      """,
    bands: ["BAFE 21", "DCHG 21"],
    solution: "E D F",
  },
  Sketch {
    title: "Butterfly",
    tip: "When two bands lean on one peg, pulling it lets both of them go.",
    picture: """
      . A . . B . . C .
      . . . . . . . . .
      . . . . . . . . .
      D * u . E . * * F
      . . . . . . . u u
      . . . . . . . . .
      . G . H . I . J .
      """,
    bands: ["AEGD 16", "ECFJ 16", "BIH 16"],
    solution: "C E D",
  },
  Sketch {
    title: "Bow Tie",
    tip: "A band that crosses itself still can’t pass through a peg. Watch where each corner will land.",
    picture: """
      . . u u A u . . .
      B . . . * . . . C
      . . . . . . . . .
      . . D * . * E . .
      . . . . . . . . .
      F . . . . . . . G
      . . . . H . . . .
      """,
    bands: ["BGCF 28", "AEHD 17"],
    solution: "H F E D",
  },
]
