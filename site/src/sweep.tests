test "a ring's sand moves along it and wraps round, and other sand stays" {
  board = mandala.lay()
  sand = swept(board, [Stroke { rings: [Ring { spots: [9, 2, 7, 4, 5], shift: 2 }] }])
  expect sand[..10] == [0, 1, 5, 3, 2, 7, 6, 9, 8, 4].map(spot => board[spot])
  expect sand[10..] == board[10..]
}

test "the first stroke nudges the sand under the brush, and leaves the far side alone" {
  board = mandala.lay()
  sand = swept(board, [plan_stroke(board, 0)])
  var moved = 0
  for spot, grain in sand {
    distance = grain.home.distance_to(board[spot].home)
    if distance > 0.0 { moved += 1 }
    if grain.home.x < -300 { expect distance == 0.0 }
  }

  expect 3000 < moved < 6000
}
