// Reads the project as it was at any revision.
import ../share/item { Item }
import ../share/snapshot { Crumb, Snapshot }
import ./state { Change, State }

// This includes the items that have been deleted.
pub fn every_id(db: State) -> Set<Text> {
  claim every id: Text {
    every made: Int {
      if db.changes.row((id, made)) is some(change) and change.before is none { result.has(id) }
    }
  }

  Set.of(db.changes.all_by(it => it.added).keys().map(key => key.0))
}

// Returns the changes to an item since `revision`, oldest first.
pub fn changes_since(db: State, id: Str, revision: Int) -> List<Change> {
  db.changes.all().under(id).after((id, revision)).values()
}

// Returns the revision that last moved an item, after `since` and up to `until`.
pub fn last_move(db: State, id: Str, since: Int, until: Int) -> Int? {
  for row in db.changes.all().under(id).after((id, since)).through((id, until)).reversed() {
    change = row.value()
    if change.before is some(was) and change.after is some(now) and was.folder_id != now.folder_id {
      return row.key().1
    }
  }

  none
}

// Returns the revision that put an item in the folder where it was at `revision`.
pub fn last_placing(db: State, id: Str, revision: Int) -> Int {
  for row in db.changes.all().under(id).through((id, revision)).reversed() {
    (made, change) = (row.key().1, row.value())
    was = change.before else as_deleted(db, id, made - 1)
    if change.after is some(now) and was?.folder_id != some(now.folder_id) { return made }
  }

  panic("an item that exists was put somewhere")
}

// The move of a folder that an item was inside just then, with the item's path before and after.
pub data Carry { folder_id: Text, revision: Int, from: List<Crumb>, to: List<Crumb> }

// Returns the moves that carried an item after `since` and up to `until`, oldest first.
pub fn moves_above(db: State, id: Str, since: Int, until: Int) -> List<Carry> {
  var found = List<Carry>(), path: List<Crumb> = snapshot_at(db, id, since)?.path else []

  // When the item, and each folder of `path`, is next put somewhere.
  var own_next = next_relocation(db, id, since, until)
  var next = path.map(folder => next_relocation(db, folder.id, since, until))
  loop {
    revision = min(own_next, next.min() else own_next)
    if revision > until { return found }

    if next.find(revision) is some(depth) {
      folder = snapshot_at(db, path[depth].id, revision) else panic("it had something in it")
      above = folder.full_path()
      next = above.map(it => next_relocation(db, it.id, revision, until)) + next[depth + 1..]
      to = above + path[depth + 1..]
      found.push(Carry { folder_id: folder.id, revision, from: replace(edit path, copy to), to })
    } else {
      path = snapshot_at(db, id, revision)?.path else []
      own_next = next_relocation(db, id, revision, until)
      next = path.map(folder => next_relocation(db, folder.id, revision, until))
    }
  }
}

// Returns the revision that next adds, moves, deletes or restores an item, or one past `until`.
fn next_relocation(db: State, id: Str, since: Int, until: Int) -> Int {
  for row in db.changes.all().under(id).after((id, since)).through((id, until)) {
    change = row.value()
    if change.before?.folder_id != change.after?.folder_id { return row.key().1 }
  }

  until + 1
}

// This is none if the item hadn't been added by then, or had been deleted.
pub fn item_at(db: State, id: Str, revision: Int) -> Item? {
  // It's as its last edit by then left it.
  claim every made: Int {
    if db.changes.row((id, made)) is some(change) and is_last_by(db, id, made, revision) {
      result == change.after
    }
  }

  claim if every made: Int { made > revision or db.changes.row((id, made)) is none } {
    result is none
  }

  // These steps say which rows the walk has, and the prover knows that it gives the last first.
  edits = db.changes.all().under(id).through((id, revision))
  prove every made: Int {
    made > revision or identical(edits.plan.rows.get((id, made)), db.changes.row((id, made)))
  }

  for row in edits.reversed() {
    prove row.key().0 == id and row.key().1 <= revision
    prove identical(db.changes.row(row.key()), some(row.value()))
    prove is_last_by(db, id, row.key().1, revision)
    return row.value().after
  }

  none
}

spec fn is_last_by(db: State, id: Text, made: Int, revision: Int) -> Bool {
  made <= revision and every later: Int {
    if made < later <= revision { db.changes.row((id, later)) is none }
  }
}

pub fn snapshot_at(db: State, id: Str, revision: Int) -> Snapshot? {
  claim result?.item == item_at(db, id, revision)
  claim if result is some(found) { found.id == id }

  // The path ends at the item's folder, and starts at one with nothing above it.
  claim if result is some(found) {
    if found.path.last() is some(own) {
      own.id == found.item.folder_id
    } else {
      item_at(db, found.item.folder_id, revision) is none
    }
  }

  claim if result is some(found) {
    every i in 0..found.path.size {
      item_at(db, found.path[i].id, revision) is some(folder)
        and folder.name == found.path[i].name
        and if i > 0 {
          folder.folder_id == found.path[i - 1].id
        } else {
          item_at(db, folder.folder_id, revision) is none
        }
    }
  }

  found = try item_at(db, id, revision)
  var path = List<Crumb>(), above = copy found.folder_id
  while item_at(db, above, revision) is some(folder) {
    invariant (path.first()?.id else above) == found.folder_id
    invariant every i in 0..path.size {
      item_at(db, path[i].id, revision) is some(it)
        and it.name == path[i].name
        and it.folder_id == (path.get(i + 1)?.id else above)
    }

    path.push(Crumb { id: above, name: folder.name })
    above = folder.folder_id
  }

  Snapshot { id, item: found, path: path.reversed() }
}

// Returns an item as it was just after its first edit since `revision`.
pub fn first_after(db: State, id: Str, revision: Int) -> Snapshot? {
  for row in db.changes.all().under(id).after((id, revision)) {
    return snapshot_at(db, id, row.key().1)
  }

  none
}

// Returns the last values of an item that didn't exist at `revision`, or none if it never had.
pub fn as_deleted(db: State, id: Str, revision: Int) -> Item? {
  for row in db.changes.all().under(id).through((id, revision)).reversed() {
    return row.value().before
  }

  none
}

// An item that had been deleted has its last name, and one that hadn't been added has none.
pub fn name_at(db: State, id: Str, revision: Int) -> Text? {
  claim if item_at(db, id, revision) is some(found) { result == some(found.name) }

  (item_at(db, id, revision) else as_deleted(db, id, revision))?.name
}

// Returns an item as it is, or as it was just before it was deleted.
pub fn last_known(db: State, id: Str) -> Snapshot? {
  for row in db.changes.all().under(id).reversed() {
    (_, revision) = row.key()
    return snapshot_at(db, id, if db.items.has(id) { db.revision } else { revision - 1 })
  }

  none
}

// So a report starts from every item that there has been, and ends at the project as it is.
pub proof fn misses_nothing(db: State, id: Text, revision: Int) {
  require db.has_whole_history()
  claim item_at(db, id, db.revision) == db.items.row(id)
  claim if item_at(db, id, revision) is not none { every_id(db).has(id) }
}
