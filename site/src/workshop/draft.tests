import ../rules/notation { at, holes, pulls }
import ./samples { triangle, won_triangle }

test "putting the cups under the beads makes the moves so far a win" {
  expect Draft(triangle()).lacks() == [:cups(1), :win]
  draft = won_triangle()
  expect draft.board.cups == holes("E4") and draft.win == pulls("E1") and draft.lacks() == []
}

test "the win ends where the beads first reached the cups" {
  var draft = Draft(Layout { ..triangle(), cups: holes("A1 B1") })
  draft.put_cups(holes("E4"), pulls("E1 A6 I6"))
  expect draft.board.cups == holes("E4") and draft.win == pulls("E1")
}

test "the cups can't be put under beads that haven't moved" {
  var draft = Draft(triangle()), blank = Draft.blank()
  expect draft.put_cups(holes("E3"), []) fails Unmoved {}
  expect blank.put_cups([], []) fails Unmoved {}
}

test "a draft with no beads, or with every bead in a cup, can't be won" {
  (beads, lack) = each(("", Lack.beads), ("E3", Lack.bead_to_move))
  var draft = Draft(Layout { ..triangle(), beads: holes(beads), cups: holes("E3") })
  draft.note_win(pulls(each("", "E1")))
  expect draft.lacks() == [lack, :win]
}

test "a win isn't enough while there are more cups than beads" {
  var draft = Draft(Layout { ..triangle(), cups: holes("E4 A1") })
  draft.note_win(pulls("E1"))
  expect draft.lacks() == [:fewer_cups(1)]
}

test "any edit but the title's needs a new win" {
  var draft = won_triangle()
  draft.retitle("Drop")
  draft.change(:set_limit(0, 22))
  expect draft.lacks() == []
  draft.change(each(Change.toggle(:peg, at("A1")), Change.set_limit(0, 23)))
  expect draft.lacks() == [:win]
}

test "the maker's shortest win is the one that's kept" {
  var draft = won_triangle()
  draft.change(:toggle(:peg, at("A1")))
  for (played, kept) in [("A1 E1", "A1 E1"), ("E1", "E1"), ("A1 E1", "E1"), ("A1", "E1")] {
    draft.note_win(pulls(played))
    expect draft.win == pulls(kept)
  }
}
