// Finds the edits that are behind an entry. One that was later overwritten or undone isn't, so its
// author isn't named.
import ../share/item { Item }
import ./history
import ./state { Change, State }
import ./unseen { Unseen }

// Returns the oldest first.
pub fn causes(db: State, news: Unseen) -> List<Change> {
  own = history.changes_since(db, news.id, news.since)
  var found = List<Change?>()
  if news.effect is :deleted {
    found.push(own.last())
  } else {
    found.push(last_to_set(own, it => it.name))
    found.push(last_to_set(own, it => it.kind))
    found.push(last_to_set(own, it => it.folder_id))
  }

  if news.was_carried() and news.before is some(before) {
    for folder in before.path {
      found.push(last_to_set(history.changes_since(db, folder.id, news.since), it => it.folder_id))
    }
  }

  found.filter_map(change => change).sorted_by(change => change.at)
}

// Returns the change that gave a field its final value, or none if it ended as it began.
fn last_to_set<V: Equal + Copy + Owned>(changes: [Change], field: fn(Item) -> V) -> Change? {
  original = (try changes.first()).before.map(it => field(it))
  var value = copy original, found: Change? = none
  for change in changes {
    if change.after is some(saved) and value != some(field(saved)) {
      value = field(saved)
      found = change
    }
  }

  if value == original { none } else { found }
}
