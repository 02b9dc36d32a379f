// Which folders a member watches.
import ./item { root_id }
import ./snapshot { Crumb, Snapshot }

pub type Choice = watch | ignore

// By folder id. A folder that isn't here follows the one above it.
pub type Choices = Map<Text, Choice>

// Returns the choice that holds in the last folder of `path`.
pub fn nearest(chosen: Choices, path: [Crumb]) -> Choice {
  // A choice decides if there's none below it, whatever is above it.
  claim every i in 0..path.size {
    if chosen.get(path[i].id) is some(choice) and has_none_from(chosen, path, i + 1) {
      result == choice
    }
  }

  claim if has_none_from(chosen, path, 0) { result == (chosen.get(root_id) else :watch) }

  for folder in reverse path {
    if chosen.get(folder.id) is some(choice) { return choice }
  }

  chosen.get(root_id) else :watch
}

spec fn has_none_from(chosen: Choices, path: [Crumb], start: Int) -> Bool {
  every i in 0..path.size { i < start or not chosen.has(path[i].id) }
}

// Only a folder can have a choice of its own, which is nearer than any above it.
pub fn is_watched(chosen: Choices, found: Snapshot) -> Bool {
  claim if chosen.get(found.id) is some(own) {
    result == (own is :watch)
  } else {
    result == (nearest(chosen, found.path) is :watch)
  }

  (chosen.get(found.id) else nearest(chosen, found.path)) is :watch
}

test "the nearest choice decides" {
  path = ["outer", "middle", "inner"].map(id => Crumb { id, name: id })
  var chosen = Choices()
  expect nearest(chosen, path) is :watch
  chosen[root_id] = :ignore
  expect nearest(chosen, path) is :ignore and nearest(chosen, []) is :ignore
  chosen["outer"] = :watch
  chosen["inner"] = :ignore
  expect nearest(chosen, path) is :ignore and nearest(chosen, path[..2]) is :watch
}
