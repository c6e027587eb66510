import ../testing/worlds { run }

test "bow waves are shown for fish that inspect or check, or else for the followed one alone" {
  var world = World(1)
  run(edit world, 5s)
  _ = world.lift_stone(world.boulders[0].shape.outline.center)
  run(edit world, 1s)
  minds = world.school.minds
  expect minds.any(mind => mind.curiosity > 0.5) and minds.any(mind => mind.doubt > 0)
  for index, figure in figures(world, none) {
    expect figure.at == world.fish_position(index) and figure.heading == minds[index].heading
    expect (figure.attention > 0) == (minds[index].curiosity > 0 or minds[index].doubt > 0)
  }

  for index, figure in figures(world, 7) {
    expect figure.attention == (if index == 7 { 1 } else { 0 })
  }
}
