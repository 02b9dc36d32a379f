// What an entry calls the folders that an item used to be in. Their names from that time won't do,
// since another folder may have one of them now.
import ../share/snapshot { Crumb, Snapshot }
import ./history
import ./own_edits
import ./reader { Reader }
import ./state { Change, State }

// Returns the same folders under their present names, or their last if they've been deleted.
pub fn as_today(db: State, path: [Crumb]) -> List<Crumb> {
  claim result.size == path.size and every i in 0..path.size {
    result[i].id == path[i].id
      and if history.name_at(db, path[i].id, db.revision) is some(name) { result[i].name == name }
  }

  path.map(folder => named_at(db, folder, db.revision))
}

// Returns an item that the reader last saw at `since`, with its folders as they now know them.
pub fn with_known_names(db: State, reader: Reader, seen: Snapshot, since: Int) -> Snapshot {
  claim result.id == seen.id and result.item == seen.item
  claim result.path.size == seen.path.size and every i in 0..seen.path.size {
    result.path[i].id == seen.path[i].id and may_call(db, reader, result.path[i])
  }

  path =
    seen.path.map(folder => named_at(db, folder, revision_of_name(db, reader, seen, folder, since)))
  Snapshot { id: seen.id, item: seen.item, path }
}

// Whether a name is no older than their last catch-up, their mark of the folder, or their own
// rename of it. Any will do for a folder that was added after all of those.
spec fn may_call(db: State, reader: Reader, folder: Crumb) -> Bool {
  any revision: Int {
    is_recent(db, reader, folder.id, revision)
      and if history.name_at(db, folder.id, revision) is some(name) { folder.name == name }
  }
}

spec fn is_recent(db: State, reader: Reader, folder_id: Text, revision: Int) -> Bool {
  revision >= reader.bookmark.caught_up
    and revision >= reader.bookmark.seen_existing_at(folder_id)
    and every made: Int {
      if db.changes.row((folder_id, made)) is some(change) and is_rename_by(change, reader.id) {
        made <= revision
      }
    }
}

// Returns the revision whose name they know one of an item's folders by.
fn revision_of_name(db: State, reader: Reader, seen: Snapshot, folder: Crumb, since: Int) -> Int {
  claim is_recent(db, reader, folder.id, result)

  marked = max(reader.bookmark.caught_up, reader.bookmark.seen_existing_at(folder.id))
  told = last_own_rename(db, reader.id, folder.id, max(since, marked))
  if named_at(db, folder, told) == folder { return told }

  // The path's name for it is the newer one if it comes from a later marked move or edit of theirs.
  moves = reader.bookmark.moves.filter(it => seen.is_inside(it.folder_id)).map(it => it.revision)
  edits = own_edits.affecting(db, reader.id, seen.id, told, reader.last_edit).map(it => it.revision)
  (moves + edits).first_where(it => it > told and named_at(db, folder, it) == folder) else told
}

// Returns `since` if they haven't renamed the folder after that.
fn last_own_rename(db: State, user_id: Str, folder_id: Str, since: Int) -> Int {
  claim result >= since and every made: Int {
    if db.changes.row((folder_id, made)) is some(change) and is_rename_by(change, user_id) {
      made <= result
    }
  }

  var last = since
  for row in db.changes.all().under(folder_id).after((folder_id, since)) {
    invariant last >= since and every made: Int {
      if db.changes.row((folder_id, made)) is some(change) and is_rename_by(change, user_id) {
        made <= last or _rest.rows_left().has((folder_id, made))
      }
    }

    if is_rename_by(row.value(), user_id) { last = max(last, row.key().1) }
  }

  last
}

fn is_rename_by(change: Change, user_id: Str) -> Bool {
  change.author_id == user_id
    and change.before is some(was)
    and change.after is some(now)
    and was.name != now.name
}

fn named_at(db: State, folder: Crumb, revision: Int) -> Crumb {
  Crumb { id: folder.id, name: history.name_at(db, folder.id, revision) else folder.name }
}
