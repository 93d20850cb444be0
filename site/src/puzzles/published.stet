// The generated puzzles whose cups aren't the ones that the generator would choose today. It picks
// from all that its search reaches, so a mended rule can change its choice. Links and saved results
// go by a puzzle's number, so these keep the cups that they were published with.

pub table cups_of(seed: Int) -> Str? {
  745  => "C5 E4 F3"
  1362 => "D2 E2 G6"
  1446 => "B5 D2 H5"
  1453 => "C4 E5 G6"
  1584 => "B2 D2 F3"
  2693 => "A3 B2 C1"
  3641 => "D2 E1 E2"
  3764 => "C2 D4 G4"
  3887 => "D6 H5 I4"
  3985 => "A3 A4 F3"
  4197 => "B3 C4 I3"
  4872 => "C4 D3 D5"
  6760 => "C2 G2 G3"
  9307 => "A3 D4 G4"
  9385 => "C5 G4 H3"
  9569 => "D5 D6 H4"
  9577 => "E4 E5 I3"
  else => none
}
