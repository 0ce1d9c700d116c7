fn after(moves: [Move]) -> Ballast {
  var ballast = Ballast.new()
  for move in moves { ballast.apply(move) }
  ballast
}

test "a bag stays where it's dropped, and can be lifted again" {
  dropped = after([:left, :drop, :right])
  expect dropped.cart == 5 and dropped.carried == 1 and dropped.piles[4] == 1
  expect dropped.kg_at(24) == 1000 and dropped.kg_at(30) == 2000 and dropped.kg_at(25) == 0
  expect after([:left, :drop, :right, :left, :lift, :right]) == Ballast.new()
}

test "an empty cart drops nothing" { expect after([:drop, :drop, :drop]) == after([:drop, :drop]) }

test "the cart lifts nothing when it's full, or where there's no pile" {
  fill_up = List.filled(5, Move.left) + [:lift]
  expect after(fill_up).carried == 3 and after(fill_up + [:lift]) == after(fill_up)
  expect after([:drop, :left, :lift]) == after([:drop, :left])
}

test "the cart stops at the banks" {
  expect after(List.filled(20, Move.left)).cart == 0
  expect after(List.filled(20, Move.right)).cart == last_stop
}

test "the cart and the bags always weigh 13 tonnes between them" (moves: List<Move>) {
  ballast = after(moves)
  expect List.filled_by(arch.span + 1, column => ballast.kg_at(column)).sum() == 13_000
}
