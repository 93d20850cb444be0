import ./puzzles/catalog

test "only an exact par is said to be unbeatable" {
  exact = catalog.numbered(1)
  unsettled = Puzzle { ..exact, is_par_exact: false }
  expect verdict(2, exact) == "Solved in 2 moves. Nobody can do it in fewer!"
  expect verdict(1, unsettled) == "Solved in 1 move. That beats its maker, who took 2!"
  expect verdict(2, unsettled) == "Solved in 2 moves. That matches its maker!"
  expect verdict(3, unsettled) == "Solved in 3 moves. It can be done in 2."
}
