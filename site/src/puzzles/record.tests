// Links and saved results name a puzzle by its number alone. If a test here fails, some number has
// been given another meaning, so mend the change and leave these as they are.

test "the first and last generated puzzles are the ones that were published" {
  expect record_of(19)
    == "Restless Cobweb: pegs A4 B2 B7 C5 E1 F3 F7 G5 I1; "
      + "bands G5 A4 B2 I1 up to 21, C5 B7 A4 E1 F3 up to 18; beads B6 E2 G3; cups A6 D1 F4; par 4"
  expect record_of(9999)
    == "Wiry Catapult: pegs A1 C7 D2 E4 E6 G1 H4 H6 I1; "
      + "bands H4 H6 E6 D2 I1 up to 19, H6 D2 A1 G1 up to 21; beads E2 F5 G2; cups F3 F6 I3; par 4"
}

// These are a sample, and slow/every_puzzle.stet checks them all.
test digest_of {
  1, 18      => "435a33eb46eacf85"
  19, 50     => "b9513e6fcd3ca5df"
  51, 100    => "7a6c0e19e40472cf"
  5000, 5049 => "fd0eb3053c80b412"
  9950, 9999 => "6f9df6b7431292ec"
}

fn goal_of(number: PuzzleNumber) -> Text {
  record = record_of(number)
  record.cut_text("cups ").1 else panic("a record names its cups")
}

// The search for each of these meets a doubled band, so a change to hooks can move their cups.
test goal_of {
  745  => "E4 F5 G3; par 4"
  1362 => "A4 E2 G6; par 4"
  1446 => "A6 D1 E3; par 4"
  1453 => "C4 F4 G5; par 4"
  1584 => "B1 D4 F3; par 4"
  2693 => "B2 B3 E2; par 4"
  3641 => "G3 G6 I4; par 4"
  3764 => "C2 D4 G3; par 4"
  3887 => "D6 G4 H3; par 4"
  3985 => "C4 C5 E5; par 4"
  4197 => "B3 F2 I3; par 4"
  4872 => "D4 G4 G6; par 4"
  6760 => "D2 E4 G2; par 4"
  9307 => "C4 D4 G4; par 4"
  9385 => "E4 F5 G4; par 4"
  9569 => "C3 D5 F4; par 4"
  9577 => "E4 E5 H4; par 4"
}
