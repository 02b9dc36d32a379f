// Finds a member's own edits, which count as seen by them.
import ../share/item { Item }
import ../share/snapshot { Crumb }
import ./history { Carry }
import ./state { Change, State }

pub type Action =
  | add
  | set(from: Item, to: Item)
  | delete
  | restore(from: Item, to: Item)  // It can come back without its folder or its assignee.
  | carry(from: List<Crumb>, to: List<Crumb>)  // They moved a folder above it.

pub data OwnEdit { revision: Int, action: Action }

// Returns the revision that their last edit made, or 0.
pub fn latest(db: State, user_id: Str) -> Int {
  claim every id: Text {
    every made: Int { made <= result or not has_made(db, user_id, id, made) }
  }

  db.changes.all_by(it => it.seen_by).under(user_id).reversed().limit(1).keys().first()?.1 else 0
}

pub fn has_made(db: State, user_id: Str, id: Str, revision: Int) -> Bool {
  claim result
    == (db.changes.row((id, revision)) is some(change)
      and change.is_seen_by_author
      and change.author_id == user_id)

  db.changes.get((id, revision)) is some(change) and change.is_seen_by(user_id)
}

// Whether they've restored an item after `since` and up to `until`, given that it had been added.
pub fn has_restored(db: State, user_id: Str, id: Str, since: Int, until: Int) -> Bool {
  claim result == any made: Int {
    since < made <= until
      and db.changes.row((id, made)) is some(change)
      and change.is_seen_by(user_id)
      and change.before is none
  }

  edits = to_item(db, user_id, id, since, until)
  edits.any(it => db.changes.get((id, it.revision))?.before is none)
}

pub spec fn has_made_none(db: State, user_id: Str) -> Bool {
  every id: Text {
    every made: Int { not has_made(db, user_id, id, made) }
  }
}

// Returns those that changed or carried an item, after `since` and up to `until`, oldest first.
pub fn affecting(db: State, user_id: Str, id: Str, since: Int, until: Int) -> List<OwnEdit> {
  claim if since >= until or has_made_none(db, user_id) { result.is_empty() }
  claim every j in 0..result.size {
    every i in 0..j { result[i].revision <= result[j].revision }
  }

  claim every own in result {
    own.action is :carry(_, _) or is_recorded(db, user_id, id, own, since, until)
  }

  claim every made: Int {
    if since < made <= until and has_made(db, user_id, id, made) {
      any own in result { own.revision == made and own.action is not :carry(_, _) }
    }
  }

  if since >= until { return [] }

  var found = to_item(db, user_id, id, since, until)
  for move in take history.moves_above(db, id, since, until) {
    Carry { folder_id, revision, from, to } = take move
    if has_made(db, user_id, folder_id, revision) {
      found.push(OwnEdit { revision, action: :carry(from, to) })
    }
  }

  found.sort_by(it => it.revision)
  found
}

// Returns just those that changed the item itself.
pub fn to_item(db: State, user_id: Str, id: Str, since: Int, until: Int) -> List<OwnEdit> {
  claim every own in result { is_recorded(db, user_id, id, own, since, until) }
  claim every made: Int {
    if since < made <= until and has_made(db, user_id, id, made) {
      any own in result { own.revision == made }
    }
  }

  var found = List<OwnEdit>()
  for row in db.changes.all().under(id).after((id, since)).through((id, until)) {
    invariant every made: Int {
      if since < made <= until and has_made(db, user_id, id, made) {
        _rest.rows_left().has((id, made)) or any own in found { own.revision == made }
      }
    }

    ((_, revision), change) = (row.key(), row.value())
    if not change.is_seen_by(user_id) { continue }

    action: Action = match (change.before, change.after) {
      (_, none) => :delete
      (some(was), some(now)) => :set(was, now)
      (none, some(now)) if history.as_deleted(db, id, revision - 1) is some(was) =>
        :restore(was, now)
      (none, some(_)) => :add
    }

    found.push(OwnEdit { revision, action })
  }

  found
}

// Whether the history has this edit of the item, in their name and between these revisions.
spec fn is_recorded(
  db: State,
  user_id: Str,
  id: Str,
  own: OwnEdit,
  since: Int,
  until: Int,
) -> Bool {
  since < own.revision <= until
    and db.changes.row((id, own.revision)) is some(change)
    and change.is_seen_by(user_id)
    and match own.action {
      :add | :restore(_, _) => change.before is none
      :set(from, to) => change.before == some(from) and change.after == some(to)
      :delete => change.after is none
      :carry(_, _) => false
    }
}
