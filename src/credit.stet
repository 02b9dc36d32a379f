// Finds the edits that are behind an entry. One that was later overwritten or undone isn't, so its
// author isn't named. Nor is the reader, for an edit that counted as seen.
import ../share/item { Item, root_id }
import ./history
import ./state { Change, State }
import ./unseen { Unseen }
import ./value { Value }

// Returns the oldest first.
pub fn causes(db: State, reader_id: Str, news: Unseen) -> List<Change> {
  claim every change in result { not change.is_seen_by(reader_id) }

  own = history.changes_since(db, news.id, news.since)
  var found = List<Change?>()
  if news.effect is :deleted {
    found.push(own.last())
  } else {
    found += last_to_set_each(own, news.before?.item)
  }

  // Whoever added something that the reader has edited is named, even if none of their values
  // lasted.
  if news.effect is :added and news.before is not none {
    found.push(own.first())
    found += last_to_set_each(own, none)
  }

  if news.was_carried() and news.before is some(before) and news.after is some(after) {
    // The path has each folder where the reader knows it to be, which may be later than `since`.
    var above = Text(root_id)
    for folder in before.path {
      if after.is_inside(folder.id) {
        changes = history.changes_since(db, folder.id, news.since)
        found.push(last_to_set(changes, :folder, above))
      }

      above = folder.id
    }
  }

  found
    .filter_map(change => change)
    .filter(it => not it.is_seen_by(reader_id))
    .sorted_by(change => change.at)
}

fn last_to_set_each(changes: [Change], original: Item?) -> List<Change?> {
  var found = Value.all
    .filter(value => value is not :assignee)
    .map(value => last_to_set(changes, value, original.map(it => value.text_in(it))))

  // A new task starts with nobody, so adding it isn't an edit of this value.
  found.push(last_to_set(changes, :assignee, original?.assignee else ""))
  found
}

// Returns the change that gave a value its final text, or none if that's `original`.
fn last_to_set(changes: [Change], value: Value, original: Text?) -> Change? {
  var text = copy original, found: Change? = none
  for change in changes {
    if change.after is some(saved) and text != some(value.text_in(saved)) {
      text = value.text_in(saved)
      found = change
    }
  }

  if text == original { none } else { found }
}
