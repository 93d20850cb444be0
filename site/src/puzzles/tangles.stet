// The last chapter, which mixes all that the others taught.
import ./sketch { Sketch }

pub const sketches: List<Sketch> = [
  Sketch {
    title: "Pentagram",
    tip: "This is one band, wound twice round the middle. Each point that you pull turns the others.",
    picture: """
      . . . u A . . . .
      . . . . * . . . .
      B . . . . . . . C
      . . u . D . . . .
      . . * . * . . . .
      . u . . . . . . .
      . . E . . . F . .
      """,
    bands: ["AFBCE 37"],
    solution: "F A D E",
  },
  Sketch {
    title: "Crown",
    tip: "A snap can drag a band clean off a standing peg, which is then spare.",
    picture: """
      . . A . B . C . .
      D . . . . . u . E
      . . . . u . . . .
      . . F . . . G u .
      . * * . H . * . .
      . . . . . . . . .
      . I . . . . . J .
      """,
    bands: ["DFBGEJI 32"],
    solution: "D 1IFB I F H",
  },
  Sketch {
    title: "Windmill",
    tip: "Three sails share the hub. Line the beads up before you let it go.",
    picture: """
      . . A . . . B . .
      . C . . . . . D .
      E . * . * . . . F
      . . . . G . . . .
      . . * . u . . * u
      . . . u u . . . .
      . H . . I . . J .
      """,
    bands: ["GAB 14", "GFJ 15", "GHE 15", "CDI 20"],
    solution: "B C D E G",
  },
  Sketch {
    title: "Serpent",
    tip: "One long band, and a great many ways to waste it.",
    picture: """
      A . B u . C . . D
      . . . . u u . . .
      . * . . . . . E .
      . F . . . G . . .
      . . * H u . . I .
      . . . * * . . . .
      J . . . K . L . M
      """,
    bands: ["ABHCDMLGKJ 40", "FEI 17"],
    solution: "J K H F A",
  },
  Sketch {
    title: "Cat’s Cradle",
    tip: "Not every pull has to move a bead. Some only take aim.",
    picture: """
      A . . . B u . . C
      . . . . . . . . .
      . u . * D * * . .
      E u F . * . G . H
      . . . . I u . . .
      . . . . . . . . .
      J . . . K . . . L
      """,
    bands: ["ADCGLIJF 35", "EBHK 22"],
    solution: "B L J D 1CIA C",
  },
  Sketch {
    title: "The Last Knot",
    tip: "Three bands, four beads and six moves. You know everything that you need.",
    picture: """
      A . . B . . C . .
      . * . . . D * . E
      u . F . . * . . .
      . . . G * H . . I
      J . . . . u u . .
      . . . . K u . L .
      . M . . . . N . .
      """,
    bands: ["ADGKJ 22", "BELH 19", "FINM 22"],
    solution: "B F 3HCI I D E",
  },
]
