// What it means for the tasks and folders to form a tree, and which edits keep them one. None of
// this runs.
import server/store
import ../share/item { Item, root_id }
import ./state { ItemIndexes }

pub type Items = store.Table<Text, Item, store.InMemory, ItemIndexes>

// Everything is in a folder that exists, and going up from it leads to the root.
pub spec fn is_tree(items: Items) -> Bool {
  opaque
  items.row(root_id) is none and every id: Text {
    if items.row(id) is some(found) {
      is_folder(items, found.folder_id) and is_within(items, id, root_id)
    }
  }
}

pub spec fn is_folder(items: Items, id: Text) -> Bool {
  id == root_id or items.row(id)?.kind is some(:folder)
}

// Whether `id` is `outer`, or is inside it at any depth.
pub spec fn is_within(items: Items, id: Text, outer: Text) -> Bool {
  opaque
  any steps: Steps { up_from(items, id, steps.count) == some(outer) }
}

pub spec data Steps { count: Int }

pub spec fn up_from(items: Items, id: Text, steps: Int) -> Text? {
  claim if result is some(outer) { outer == id or outer.size <= Size.max_items() }

  if steps <= 0 { return id }

  found = try items.row(id)
  up_from(items, found.folder_id, steps - 1)
}

pub proof fn nothing_is_inside_itself(items: Items, id: Text) {
  require is_tree(items)
  claim if items.row(id) is some(found) { not is_within(items, found.folder_id, id) }

  if items.row(id) is some(found) {
    prove every out: Steps {
      if up_from(items, id, out.count) == some(root_id) {
        not is_within(items, found.folder_id, id)
      }
    } by {
      prove every back: Steps { up_from(items, found.folder_id, back.count) != some(id) } by {
        // Going round the loop first would reach the root, and going round it last would pass it.
        steps_add_up(items, id, max(back.count, 0) + 1, max(out.count, 0))
        steps_add_up(items, id, max(out.count, 0), max(back.count, 0) + 1)
      }
    }
  }
}

// What the code has to check before it saves or deletes an item.
pub spec fn may_save(items: Items, id: Text, edited: Item?) -> Bool {
  id != root_id
    and (edited?.kind is some(:folder)
      or every other: Text { items.row(other)?.folder_id != some(id) })
    and if edited is some(placed) {
      is_folder(items, placed.folder_id)
        and not (is_folder(items, id) and is_within(items, placed.folder_id, id))
    }
}

pub spec fn differ_only_at(before: Items, after: Items, id: Text) -> Bool {
  every other: Text {
    other == id or identical(after.row(other), before.row(other))
  }
}

pub proof fn saving_keeps_tree(before: Items, after: Items, id: Text) {
  require is_tree(before), differ_only_at(before, after, id), may_save(before, id, after.row(id))
  claim is_tree(after)

  // The item's new folder has the way up that it had, so the item reaches the root.
  if after.row(id) is some(placed) {
    prove every steps: Steps { up_from(before, placed.folder_id, steps.count) != some(id) } by {
      only_folders_are_above(before, placed.folder_id, steps.count)
    }

    prove not is_within(before, placed.folder_id, id)
    one_step(before, placed.folder_id, root_id)
    prove is_within(before, placed.folder_id, root_id)
    keeps_way_up(before, after, id, placed.folder_id)
    one_step(after, id, root_id)
  }

  // Anything else either goes up as it did, or meets the item on the way.
  prove every other: Text {
    if after.row(other) is not none { is_within(after, other, root_id) }
  } by {
    if other != id and before.row(other) is not none {
      if after.row(id) is none {
        prove every steps: Steps { up_from(before, other, steps.count) != some(id) } by {
          nothing_is_in_empty(before, other, id, steps.count)
        }
      }

      keeps_way_up(before, after, id, other)
    }
  }
}

// ## Lemmas

pub proof fn one_step(items: Items, id: Text, outer: Text) {
  claim is_within(items, id, outer)
    == (id == outer or (items.row(id) is some(found) and is_within(items, found.folder_id, outer)))

  if id == outer { reaches(items, id, outer, Steps { count: 0 }) }
  if items.row(id) is some(found) {
    prove every steps: Steps {
      if up_from(items, found.folder_id, steps.count) == some(outer) { is_within(items, id, outer) }
    } by {
      reaches(items, id, outer, Steps { count: max(steps.count, 0) + 1 })
    }

    prove every steps: Steps {
      if id != outer and up_from(items, id, steps.count) == some(outer) {
        is_within(items, found.folder_id, outer)
      }
    } by {
      reaches(items, found.folder_id, outer, Steps { count: steps.count - 1 })
    }
  }
}

proof fn reaches(items: Items, id: Text, outer: Text, steps: Steps) {
  require up_from(items, id, steps.count) == some(outer)
  claim is_within(items, id, outer)
}

pub proof fn steps_add_up(items: Items, id: Text, first: Int, rest: Int) {
  require first >= 0, rest >= 0
  claim up_from(items, id, first + rest)
    == if up_from(items, id, first) is some(middle) { up_from(items, middle, rest) } else { none }

  if first > 0 and items.row(id) is some(found) {
    steps_add_up(items, found.folder_id, first - 1, rest)
  }
}

pub proof fn only_folders_are_above(items: Items, id: Text, steps: Int) {
  require is_tree(items), is_folder(items, id)
  claim if up_from(items, id, steps) is some(outer) { is_folder(items, outer) }

  if steps > 0 and items.row(id) is some(found) {
    only_folders_are_above(items, found.folder_id, steps - 1)
  }
}

pub proof fn nothing_is_in_empty(items: Items, id: Text, empty: Text, steps: Int) {
  require id != empty, every other: Text { items.row(other)?.folder_id != some(empty) }
  claim up_from(items, id, steps) != some(empty)

  if steps > 0 and items.row(id) is some(found) {
    nothing_is_in_empty(items, found.folder_id, empty, steps - 1)
  }
}

proof fn keeps_way_up(before: Items, after: Items, edited: Text, id: Text) {
  require differ_only_at(before, after, edited), is_within(before, id, root_id)
  require is_within(after, edited, root_id) or not is_within(before, id, edited)
  claim is_within(after, id, root_id)

  prove every steps: Steps {
    if up_from(before, id, steps.count) == some(root_id) { is_within(after, id, root_id) }
  } by {
    keeps_way_up_in(before, after, edited, id, steps.count)
  }
}

proof fn keeps_way_up_in(before: Items, after: Items, edited: Text, id: Text, steps: Int) {
  require differ_only_at(before, after, edited), up_from(before, id, steps) == some(root_id)
  require is_within(after, edited, root_id) or not is_within(before, id, edited)
  claim is_within(after, id, root_id)

  one_step(before, id, edited)
  if steps > 0 and id != edited and before.row(id) is some(found) {
    keeps_way_up_in(before, after, edited, found.folder_id, steps - 1)
  }
}
