import random
import ../tests/helpers/hand { zigzag }
import ../tests/helpers/menus { full_tree, id_of, ways }
import ./layout { Item }

// Returns the id of the item that a path means, or both ids if it's a tie.
fn meaning(layout: Layout, points: [Point], root: Size = top_ring) -> Text {
  require root < layout.rings.size

  var stroke = Stroke(points[0], 20.0)
  for point in points[1..] { stroke.extend(point) }
  match read_mark(layout, root, stroke) {
    :unreadable => "nothing"
    :found(fit) => layout.slot(fit.item).id
    :tied(a, b) => [layout.slot(a.item).id, layout.slot(b.item).id].sorted().join(" or ")
  }
}

fn meaning_of(legs: [(F64, F64)]) -> Text { meaning(Layout(full_tree(3)), zigzag(legs)) }

test "a zigzag means the same at any size" {
  size = each(30.0, 100.0, 900.0)
  expect meaning_of([(135.0, size)]) == "southeast"
  expect meaning_of([(90.0, size), (135.0, size)]) == "east southeast"
  expect meaning_of([(90.0, size), (0.0, size), (90.0, size)]) == "east north east"
}

test "a stroke that stops on a submenu means that submenu" {
  expect meaning_of([(90.0, 150.0)]) == "east"
  expect meaning_of([(90.0, 150.0), (0.0, 15.0)]) == "east"
}

test "a stroke can be read from a submenu's ring" {
  layout = Layout(full_tree(3))
  ring =
    layout.slot(layout.find("east") else panic("it's in the tree")).opens else panic("it opens")
  expect meaning(layout, zigzag([(180.0, 100.0), (135.0, 100.0)]), ring) == "east south southeast"
  expect meaning(layout, zigzag([(90.0, 100.0), (180.0, 100.0)]), ring) == "nothing"
}

test "a hook at either end is ignored" {
  expect meaning_of([(135.0, 200.0), (45.0, 30.0)]) == "southeast"
  expect meaning_of([(0.0, 12.0), (90.0, 150.0), (135.0, 150.0)]) == "east southeast"
}

test "a leg between two wedges is a tie" {
  expect meaning_of([(180.0, 100.0), (112.5, 100.0)]) == "south east or south southeast"
  expect meaning_of([(67.5, 100.0), (135.0, 100.0)]) == "east southeast or northeast southeast"
}

// The first wedge that's found to tie with the nearest is a command's, which leads nowhere.
test "a leg that could mean three items is a tie between the two that lead on" {
  var crowd = List.filled_by(130, n => Item { id: "{n}", label: "" })
  plain = Layout([Item { id: "top", label: "", items: crowd }])
  for at, slot in plain.rings[1].slots {
    degrees = angle.degrees(slot.direction)
    if 45.0 <= degrees < 47.0 {
      crowd[at].items = [Item { id: "at {degrees.round()}", label: "" }]
    }
  }

  layout = Layout([Item { id: "top", label: "", items: crowd }])
  expect meaning(layout, zigzag([(0.0, 200.0), (25.0, 200.0), (135.7, 200.0)])) == "at 45 or at 46"
}

test "a bend that may or may not be a corner is a tie" {
  // The start of the stroke grows from a slip of the hand into a leg.
  var seen = List<Text>()
  for length in 1..=40 {
    seen.push(meaning_of([(105.0, F64(length)), (135.0, 600.0)]))
  }

  seen.dedup()
  expect seen == ["southeast", "east southeast or southeast", "east southeast"]
}

test "a stroke that fits no item means nothing" {
  expect meaning_of([(135.0, 100.0), (45.0, 100.0)]) == "nothing"
  expect meaning_of([(90.0, 200.0), (270.0, 100.0)]) == "nothing"
  expect meaning(Layout([]), zigzag([(0.0, 100.0)])) == "nothing"
}

type Score { right: Int = 0, refused: Int = 0, wrong: Int = 0 }

// Draws each command of a crowded three-level menu 30 times.
fn score(drawer: hand.Hand) -> Score {
  tree = full_tree(3)
  layout = Layout(tree)
  var rng = random.new(1), total = Score {}
  for way in ways(tree) {
    for _ in 0..30 {
      points = drawer.draw(way, edit rng)

      // Three legs can make a triangle, which ends at the center.
      if points[0].distance_to(points[points.size - 1]) <= 20.0 { continue }
      found = meaning(layout, points)
      if found == id_of(way) {
        total.right += 1
      } else if found == "nothing" or found.contains(" or ") {
        total.refused += 1
      } else {
        total.wrong += 1
      }
    }
  }

  total
}

test "a careful hand always gets its command" {
  total = score(hand.careful)
  expect total.right > 3000 and total.refused == 0 and total.wrong == 0
}

test "a hurried hand is seldom refused, and hardly ever misread" {
  total = score(hand.hurried)
  expect total.right > 3000
  expect total.refused * 25 < total.right
  expect total.wrong * 500 < total.right

  // No change to the reader may make these worse.
  expect total.refused <= 56 and total.wrong <= 6
}
