import ../rules/players { play_through }

test "each strand runs from its parent's spot to its own" {
  (game, _) = play_through(:patient, 2)
  (roots, strands) = (game.fig.roots.all, strands_of(game))
  for at, root in roots {
    expect (strands[at].at(0.0) - place_of(game.land.spots[roots[root.parent].spot])).length()
      < 0.01
    expect (strands[at].at(1.0) - place_of(game.land.spots[root.spot])).length() < 0.01
  }
}
