// Who may see and do what. Only invited people have accounts, and each may read the whole project.
import calls
import server/backend { Tx, User }
import server/members
import server/private_rows { Private }
import ../share/choices { Choices }
import ../share/item { Item }
import ./bookmark { Bookmark }
import ./history
import ./marking
import ./own_edits
import ./reader { Reader }
import ./roles { Role }
import ./seen_move { SeenMove }
import ./state { Profile, State }
import ./unseen

// It's a part and not a module, since it both reads a member's rows and is called as they're read.
part older_bookmarks

pub fn may_edit(user: User) -> Bool { user.role >= Role.editor.rank() }

// A mutation goes by its transaction, as `State.rules` does.
pub fn check_may_edit(tx: Tx) {
  if tx.role < Role.editor.rank() {
    fail calls.forbidden("Only editors can change tasks and folders. An admin can make you one.")
  }
}

pub fn item_to_edit(db: State, tx: Tx, id: Str) -> Item {
  check_may_edit(tx)
  db.items.get(id) else fail calls.not_found("Someone has deleted that.")
}

// Whether they're invited or active.
pub fn may_be_given_tasks(db: State, tx: Tx, user_id: Str) -> Bool {
  db.profiles.has(user_id) and tx.members.get(user_id) is some(member) and not member.disabled
}

// Anyone may know who has had a task. Only those who assign them need to know who else there is.
pub fn may_know_of(db: State, user: User, person: members.Member) -> Bool {
  db.changes.count_by(it => it.assignee, person.id) > 0 or (may_edit(user) and not person.disabled)
}

// Returns none if the row is someone else's. Nothing else lets a query look inside a private row.
pub fn own<T>(user: User, stored: Private<T>) -> read T? {
  from stored

  claim if result is not none { stored.owner == user.id }

  stored.read(private_rows.read_as(user.id))
}

pub fn own_choices(db: State, user: User) -> Choices {
  claim if db.choices.row(user.id) is some(row) {
    row == Private(user.id, result)
  } else {
    result.is_empty()
  }

  stored = db.choices.get(user.id) else return Choices()
  own(user, stored) else panic("choices are saved under their owner's id")
}

pub fn own_switch(db: State, user: User) -> Bool {
  claim if db.switches.row(user.id) is some(row) { row == Private(user.id, result) } else { result }

  stored = db.switches.get(user.id) else return true
  own(user, stored) else panic("a switch is saved under its owner's id")
}

pub fn own_bookmark(db: State, user: User) -> Bookmark {
  claim if db.bookmarks.row(user.id) is some(row) {
    row == Private(user.id, result)
  } else {
    result == Bookmark {}
  }

  stored = db.bookmarks.get(user.id) else return Bookmark {}
  own(user, stored) else panic("a bookmark is saved under its owner's id")
}

pub fn save_own_bookmark(edit db: State, user: User, tx: Tx, take marked: Bookmark) {
  require user.id == tx.user_id  // The server sees to this, but a proof can't tell.

  db.bookmarks.put(tx.user_id, Private(tx.user_id, marked))
}

pub fn own_profile(db: State, user: User) -> Profile {
  db.profiles.get(user.id) else panic("every account has a profile")
}

pub fn reader(db: State, user: User) -> Reader {
  spec saved = own_bookmark(db, user)
  claim identical(result.choices, own_choices(db, user))
    and db.profiles.row(user.id)?.joined == some(result.joined)
  claim result.id == user.id and result.last_edit == own_edits.latest(db, user.id)
  claim result.always_for == if own_switch(db, user) { some(user.id) } else { none }
  claim identical(result.bookmark.seen, saved.seen) and result.bookmark.caught_up == saved.caught_up
  claim identical(result.bookmark.seen_existing, saved.seen_existing)
  claim if saved.lists_moves { identical(result.bookmark, saved) }
  claim every move in saved.moves { result.bookmark.has_move(move.folder_id, move.revision) }

  var found = Reader {
    id: user.id,
    choices: own_choices(db, user),
    always_for: if own_switch(db, user) { some(user.id) } else { none },
    bookmark: own_bookmark(db, user),
    joined: own_profile(db, user).joined,
    last_edit: own_edits.latest(db, user.id),
  }

  upgrade_bookmark(db, edit found)
  found
}
