// The menus that the tests share.

import markingmenu { Compass, Item, Menu, Options, command, submenu }
import random

pub const stay_open = Options { stays_open: true }

// Most tests use this menu. One that needs some other shape builds its own.
pub fn editor(options: Options = Options {}) -> Menu {
  paste = [command("plain", "Plain", :northwest), command("styled", "Styled", :southeast)]
  edits = [
    command("copy", "Copy", :north),
    command("clear", "Clear", :southeast),
    submenu("paste", "Paste", paste, :south),
  ]

  views = [command("zoom", "Zoom", :east), command("grid", "Grid", :west)]
  items = [
    command("save", "Save", :north),
    command("print", "Print", :northeast),
    command("quit", "Quit", :southeast),
    command("undo", "Undo", :west),
    command("open", "Open", :northwest),
    submenu("edit", "Edit", edits, :east),
    submenu("view", "View", views, :south),
  ]

  Menu(items, options)
}

// Returns a tree that nobody would design. An id is the way to its item, such as "/3/0".
pub fn random_tree(depth: Int, prefix: Str, edit rng: random.Rng) -> List<Item> {
  var items = List<Item>()
  for n in 0..rng.below(13) {
    id = "{prefix}/{n}"
    if depth > 1 and rng.chance(0.4) {
      items.push(submenu(id, "", random_tree(depth - 1, id, edit rng)))
    } else {
      items.push(command(id, ""))
    }
  }

  items
}

pub fn command_ids(items: [Item]) -> List<Text> {
  var ids = List<Text>()
  for item in items {
    if item.items is some(inner) { ids.append(command_ids(inner)) } else { ids.push(item.id) }
  }

  ids
}

// Returns a random tree with no empty ring. Without extra items, no ring is fuller than README.md
// advises, so 11.25 degrees to each side is in the wedge.
pub fn roomy_tree(depth: Int, prefix: Str, edit rng: random.Rng, extra: Int = 0) -> List<Item> {
  var items = List<Item>()
  for n in 0..1 + rng.below(if prefix == "" { 8 } else { 6 }) + extra {
    id = "{prefix}/{n}"
    if depth > 1 and rng.chance(0.7) {
      items.push(submenu(id, "", roomy_tree(depth - 1, id, edit rng, extra)))
    } else {
      items.push(command(id, ""))
    }
  }

  items
}

// Eight submenus of six commands each. The ids are "/0" for north, "/1" for east, and so on.
pub fn crowded_tree(depth: Int, prefix: Str = "") -> List<Item> {
  List.filled_by(if prefix == "" { 8 } else { 6 }, n => {
    id = "{prefix}/{n}"
    if depth > 1 { submenu(id, "", crowded_tree(depth - 1, id)) } else { command(id, "") }
  })
}

// Returns the ids on the way to some command.
pub fn random_way(items: [Item], edit rng: random.Rng) -> List<Text> {
  item = items[rng.below(items.size)]
  if item.items is some(inner) { [item.id] + random_way(inner, edit rng) } else { [item.id] }
}

// Returns a tree that uses every direction that it may, where an id is the way to its item, such as
// "east north". Submenus are on the axes, apart from northeast, which is there to be mistaken for a
// rounded corner.
pub fn full_tree(depth: Int, path: [Compass] = []) -> List<Item> {
  var items = List<Item>()
  for toward in Compass.all {
    if path.last() is some(last) and (Int(toward) - Int(last)) % 4 == 0 { continue }
    way = path + [toward]
    var item = Item { id: id_of(way), label: toward.name, toward }
    if way.size < depth and (Int(toward) % 2 == 0 or toward == :northeast) {
      item.items = full_tree(depth, way)
    }

    items.push(item)
  }

  items
}

pub fn id_of(way: [Compass]) -> Text { way.map(toward => toward.name).join(" ") }

// Returns the way to each command in a tree that `full_tree` made.
pub fn ways(items: [Item]) -> List<List<Compass>> {
  var all = List<List<Compass>>()
  for item in items {
    if item.items is some(inner) {
      all.append(ways(inner))
    } else {
      all.push(item.id.words().filter_map(word => Compass.from_name(word)))
    }
  }

  all
}
