// Trees that nobody would design. An id is the way to its item, such as "/3/0".

import markingmenu { Item, command, submenu }
import random

pub fn random_tree(depth: Int, prefix: Str, edit rng: random.Rng) -> List<Item> {
  var items = List<Item>()
  for n in 0..rng.below(13) {
    id = "{prefix}/{n}"
    if depth > 1 and rng.chance(0.4) {
      items.push(submenu(id, "", random_tree(depth - 1, id, edit rng)))
    } else {
      items.push(command(id, ""))
    }
  }

  items
}

pub fn command_ids(items: [Item]) -> List<Text> {
  var ids = List<Text>()
  for item in items {
    if item.items is some(inner) { ids.append(command_ids(inner)) } else { ids.push(item.id) }
  }

  ids
}
