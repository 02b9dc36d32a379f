// How deep folders may go. One at the top is at level 1.
import ./tree { Items, Steps, up_from }

// No folder is below level 20, unless it was at least that deep already, as in an older project.
pub spec fn none_has_sunk(before: Items, after: Items) -> Bool {
  every id: Text {
    every level: Steps {
      if level.count > 20 and is_folder_as_deep(after, id, level.count) {
        is_folder_as_deep(before, id, level.count)
      }
    }
  }
}

// Whether this is a folder, at that level or below it.
spec fn is_folder_as_deep(items: Items, id: Text, level: Int) -> Bool {
  tree.is_folder(items, id) and up_from(items, id, level) is not none
}
