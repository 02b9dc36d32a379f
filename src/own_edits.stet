// Finds a member's own edits, which count as seen by them.
import ../share/item { Item }
import ../share/snapshot { Crumb }
import ./history { Carry }
import ./state { State }

pub type Action =
  | add
  | set(from: Item, to: Item)
  | delete
  | restore(from: Item, to: Item)  // It can come back without its folder or its assignee.
  | carry(from: List<Crumb>, to: List<Crumb>)  // They moved a folder above it.

pub data OwnEdit { revision: Int, action: Action }

// Returns the revision that their last edit made, or 0.
pub fn latest(db: State, user_id: Str) -> Int {
  for row in db.changes.all_by(it => it.seen_by).under(user_id).reversed() { return row.key().1 }

  0
}

pub fn has_made(db: State, user_id: Str, id: Str, revision: Int) -> Bool {
  db.changes.get((id, revision)) is some(change) and change.is_seen_by(user_id)
}

// Returns those that changed or carried an item, after `since` and up to `until`, oldest first.
pub fn affecting(db: State, user_id: Str, id: Str, since: Int, until: Int) -> List<OwnEdit> {
  if since >= until { return [] }

  var found = to_item(db, user_id, id, since, until)
  for move in take history.moves_above(db, id, since, until) {
    Carry { folder_id, revision, from, to } = take move
    if has_made(db, user_id, folder_id, revision) {
      found.push(OwnEdit { revision, action: :carry(from, to) })
    }
  }

  found.sort_by(it => it.revision)
  found
}

fn to_item(db: State, user_id: Str, id: Str, since: Int, until: Int) -> List<OwnEdit> {
  var found = List<OwnEdit>()
  for row in db.changes.all().under(id).after((id, since)).through((id, until)) {
    ((_, revision), change) = (row.key(), row.value())
    if not change.is_seen_by(user_id) { continue }

    action: Action = match (change.before, change.after) {
      (_, none) => :delete
      (some(was), some(now)) => :set(was, now)
      (none, some(now)) if history.as_deleted(db, id, revision - 1) is some(was) =>
        :restore(was, now)
      (none, some(_)) => :add
    }

    found.push(OwnEdit { revision, action })
  }

  found
}
