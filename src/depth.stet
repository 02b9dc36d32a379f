// How deep folders may go. One at the top is at level 1.
import ../share/item { Item }
import ./tree { Items, Steps, differ_only_at, is_folder, is_tree, steps_add_up, up_from }

pub const max_level = 20

// No folder is below level 20, unless it was at least that deep already, as in an older project.
pub spec fn none_has_sunk(before: Items, after: Items) -> Bool {
  every id: Text {
    every level: Steps {
      if level.count > 20 and is_folder_as_deep(after, id, level.count) {
        is_folder_as_deep(before, id, level.count)
      }
    }
  }
}

// Whether this is a folder, at that level or below it.
spec fn is_folder_as_deep(items: Items, id: Text, level: Int) -> Bool {
  is_folder(items, id) and up_from(items, id, level) is not none
}

// Whether the folder `id`, which may be new or deleted, can go in `outer`.
pub fn fits(items: Items, id: Str, outer: Str) -> Bool {
  claim if is_tree(items) { result != would_sink(items, id, outer) }

  level = level_of(items, outer) + 1
  if items.get(id)?.kind is some(:folder) and level <= level_of(items, id) { return true }

  // If it would sink by counting some of the folders above it, it would by counting them all.
  spec whole_way = Steps { count: level - 1 }
  prove every above: Steps {
    if is_tree(items) and sinks_from(items, id, outer, above) {
      sinks_from(items, id, outer, whole_way)
    }
  } by {
    holds_folders_between(items, id, 20 - above.count, 20 - whole_way.count)
  }

  not has_folder_below(items, id, max_level + 1 - level)
}

// Whether that would take the folder down, and leave it or one inside it below level 20.
pub spec fn would_sink(items: Items, id: Text, outer: Text) -> Bool {
  any above: Steps { sinks_from(items, id, outer, above) }
}

spec fn sinks_from(items: Items, id: Text, outer: Text, above: Steps) -> Bool {
  above.count >= 0
    and up_from(items, outer, above.count) is not none
    and not is_folder_as_deep(items, id, above.count + 1)
    and holds_folder(items, id, 20 - above.count)
}

// Whether there's a folder that many levels down inside this one, which itself is 0 levels down.
spec fn holds_folder(items: Items, id: Text, levels: Int) -> Bool {
  levels <= 0 or any inner: Text {
    is_folder(items, inner) and up_from(items, inner, levels) == some(id)
  }
}

fn level_of(items: Items, id: Str) -> Int {
  claim result >= 0 and every steps: Steps {
    (up_from(items, id, steps.count) is none) == (steps.count > result)
  }

  var level = 0, above = Text(id)
  while items.get(above) is some(found) {
    invariant level >= 0 and up_from(items, id, level) == some(above)

    proof steps_add_up(items, id, level, 1)
    level += 1
    above = found.folder_id
  }

  prove every steps: Steps {
    (up_from(items, id, steps.count) is none) == (steps.count > level)
  } by {
    if steps.count > level { steps_add_up(items, id, level, steps.count - level) }
  }

  level
}

// allow(deep-input): `levels` is never more than `max_level`.
fn has_folder_below(items: Items, id: Str, levels: Int) -> Bool {
  claim if is_tree(items) { result == holds_folder(items, id, levels) } by {
    one_level_down(items, id, levels)
  }

  claim terminates
  decreases max(levels, 0)

  if levels <= 0 { return true }

  children = items.all_with_key(it => it.folder, id).keys()
  for done, child in children {
    invariant if is_tree(items) {
      every other in children[..done] {
        not (items.row(other)?.kind is some(:folder) and holds_folder(items, other, levels - 1))
      }
    }

    if items.get(child)?.kind is some(:folder) and has_folder_below(items, child, levels - 1) {
      return true
    }
  }

  false
}

pub proof fn saving_sinks_none(before: Items, after: Items, id: Text) {
  require is_fair_save(before, after, id)
  claim none_has_sunk(before, after)

  prove every inner: Text {
    every level: Steps {
      if level.count > 20 and is_folder_as_deep(after, inner, level.count) {
        is_folder_as_deep(before, inner, level.count)
      }
    }
  } by {
    if level.count > 20 and is_folder_as_deep(after, inner, level.count) {
      was_as_deep(before, after, id, inner, level.count, inner, 0)
    }
  }
}

spec fn is_fair_save(before: Items, after: Items, id: Text) -> Bool {
  is_tree(before)
    and differ_only_at(before, after, id)
    and tree.may_save(before, id, after.row(id))
    and may_save(before, id, after.row(id))
}

// What the code has to check before it saves an item, beside `tree.may_save`.
pub spec fn may_save(items: Items, id: Text, edited: Item?) -> Bool {
  if edited is some(placed) and placed.is_folder() { not would_sink(items, id, placed.folder_id) }
}

// ## Lemmas

// This follows `inner`'s way up, which is as it was until it meets the item that was saved.
proof fn was_as_deep(
  before: Items,
  after: Items,
  id: Text,
  inner: Text,
  level: Int,
  at: Text,
  steps: Int,
) {
  require is_fair_save(before, after, id), is_folder(after, inner), level > 20, 0 <= steps <= level
  require inner != id or steps == 0
  require up_from(before, inner, steps) == some(at), up_from(after, at, level - steps) is not none
  claim is_folder_as_deep(before, inner, level)
  decreases level - steps

  if steps < level and after.row(at) is some(found) {
    if at != id {
      steps_add_up(before, inner, steps, 1)
      was_as_deep(before, after, id, inner, level, found.folder_id, steps + 1)
    } else if found.is_folder() {
      above = Steps { count: level - steps - 1 }
      keeps_level(before, after, id, found.folder_id, above.count)
      holds_folders_between(before, id, steps, 20 - above.count)
      steps_add_up(before, inner, steps, level - steps)
    } else {
      tree.nothing_is_in_empty(before, inner, id, steps)
    }
  }
}

proof fn keeps_level(before: Items, after: Items, id: Text, outer: Text, steps: Int) {
  require is_tree(before), differ_only_at(before, after, id), is_folder(before, outer)
  require not (is_folder(before, id) and tree.is_within(before, outer, id))
  claim up_from(after, outer, steps) == up_from(before, outer, steps)

  tree.one_step(before, outer, id)
  if steps > 0 and before.row(outer) is some(found) {
    keeps_level(before, after, id, found.folder_id, steps - 1)
  }
}

proof fn holds_folders_between(items: Items, id: Text, levels: Int, fewer: Int) {
  claim if is_tree(items) and fewer <= levels and holds_folder(items, id, levels) {
    holds_folder(items, id, fewer)
  }
}

proof fn one_level_down(items: Items, id: Text, levels: Int) {
  claim if is_tree(items) and levels > 0 {
    holds_folder(items, id, levels) == any child: Text {
      items.row(child) is some(found)
        and found.is_folder()
        and found.folder_id == id
        and holds_folder(items, child, levels - 1)
    }
  }

  if is_tree(items) and levels > 0 {
    prove every inner: Text {
      if is_folder(items, inner) {
        (up_from(items, inner, levels) == some(id))
          == (up_from(items, inner, levels - 1) is some(child)
            and items.row(child) is some(found)
            and found.is_folder()
            and found.folder_id == id)
      }
    } by {
      if is_folder(items, inner) { tree.only_folders_are_above(items, inner, levels - 1) }
      steps_add_up(items, inner, levels - 1, 1)
    }
  }
}
