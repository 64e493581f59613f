test "each scene ends as its title says" {
  var menu = editor_menu(), endings = List<Text>()
  for scene in scenes { endings.push(describe(play(edit menu, scene).1)) }
  expect endings == [
    "stops short, at edit",
    "chooses copy",
    "chooses copy",
    "is refused: copy or cut?",
    "finds print disabled",
    "chooses nothing",
  ]
}

test "the storyboard highlights a wedge in just the two scenes that point at an enabled one" {
  expect storyboard().text().count("#1f6fe0") == 2
}
