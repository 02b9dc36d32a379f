// Reads the project as it was at any revision.
import ../share/item { Item }
import ../share/snapshot { Crumb, Snapshot }
import ./state { Change, State }

// This includes the items that have been deleted.
pub fn every_id(db: State) -> Set<Text> {
  Set.of(db.changes.all_by(it => it.added).keys().map(key => key.0))
}

// Returns the changes to an item since `revision`, oldest first.
pub fn changes_since(db: State, id: Str, revision: Int) -> List<Change> {
  db.changes.all().under(id).after((id, revision)).values()
}

// Returns the revision that last moved an item, after `since` and up to `until`.
pub fn last_move(db: State, id: Str, since: Int, until: Int) -> Int? {
  for row in db.changes.all().under(id).after((id, since)).through((id, until)).reversed() {
    change = row.value()
    if change.before is some(was) and change.after is some(now) and was.folder_id != now.folder_id {
      return row.key().1
    }
  }

  none
}

// This is none if the item hadn't been added by then, or had been deleted.
pub fn item_at(db: State, id: Str, revision: Int) -> Item? {
  for row in db.changes.all().under(id).through((id, revision)).reversed() {
    return row.value().after
  }

  none
}

pub fn snapshot_at(db: State, id: Str, revision: Int) -> Snapshot? {
  found = try item_at(db, id, revision)
  var path = List<Crumb>(), above = copy found.folder_id
  while item_at(db, above, revision) is some(folder) {
    path.push(Crumb { id: above, name: folder.name })
    above = folder.folder_id
  }

  Snapshot { id, item: found, path: path.reversed() }
}

// Returns an item as it is, or as it was just before it was deleted.
pub fn last_known(db: State, id: Str) -> Snapshot? {
  for row in db.changes.all().under(id).reversed() {
    (_, revision) = row.key()
    return snapshot_at(db, id, if db.items.has(id) { db.revision } else { revision - 1 })
  }

  none
}
