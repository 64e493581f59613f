test "each scene ends as its title says" {
  var endings = List<Text>()
  for scene in scenes { endings.push(describe(play(scene).1)) }
  expect endings == [
    "stops short, at edit",
    "chooses copy",
    "chooses copy",
    "is refused: copy or cut?",
    "finds print disabled",
    "chooses nothing",
    "chooses save",
    "chooses paste",
    "chooses in",
  ]
}

test "the storyboard highlights a wedge in just the five scenes that point at an enabled one" {
  expect storyboard().text().count("#1f6fe0") == 5
}

test "the scenes with clicks and keys show rings that are staying open" {
  shown = scenes[6..].map(scene => play(scene).0)
  expect shown.all(view => view.is_staying_open)
  expect shown.map(view => view.rings.map(ring => pair(ring.center)).join(" "))
    == ["280.0,280.0", "150.0,210.0 240.0,210.0", "200.0,180.0 200.0,260.0"]
}
