// Finds the edits that are behind an entry. One that was later overwritten or undone isn't, so its
// author isn't named. Nor is the reader, for an edit that counted as seen.
import ../share/item { Item, root_id }
import ./history
import ./state { Change, State }
import ./unseen { Unseen }

// Returns the oldest first.
pub fn causes(db: State, reader_id: Str, news: Unseen) -> List<Change> {
  claim every change in result { not change.is_seen_by(reader_id) }

  own = history.changes_since(db, news.id, news.since)
  var found = List<Change?>()
  if news.effect is :deleted {
    found.push(own.last())
  } else {
    found += last_to_set_each(own, news.before?.item)
  }

  // Whoever added something that the reader has edited is named, even if none of their values
  // lasted.
  if news.effect is :added and news.before is not none {
    found.push(own.first())
    found += last_to_set_each(own, none)
  }

  if news.was_carried() and news.before is some(before) and news.after is some(after) {
    // The path has each folder where the reader knows it to be, which may be later than `since`.
    var above = Text(root_id)
    for folder in before.path {
      if after.is_inside(folder.id) {
        changes = history.changes_since(db, folder.id, news.since)
        found.push(last_to_set(changes, some(above), it => it.folder_id))
      }

      above = folder.id
    }
  }

  found
    .filter_map(change => change)
    .filter(it => not it.is_seen_by(reader_id))
    .sorted_by(change => change.at)
}

fn last_to_set_each(changes: [Change], original: Item?) -> List<Change?> {
  [
    last_to_set(changes, original?.name, it => it.name),
    last_to_set(changes, original?.kind, it => it.kind),
    last_to_set(changes, original?.folder_id, it => it.folder_id),

    // A new task starts with nobody, so adding it isn't an edit of this value.
    last_to_set(changes, some(original?.assignee), it => it.assignee),
  ]
}

// Returns the change that gave a field its final value, or none if that's `original`.
fn last_to_set<V: Equal + Copy + Owned>(
  changes: [Change],
  original: V?,
  field: fn(Item) -> V,
) -> Change? {
  var value = copy original, found: Change? = none
  for change in changes {
    if change.after is some(saved) and value != some(field(saved)) {
      value = field(saved)
      found = change
    }
  }

  if value == original { none } else { found }
}
