// A member's own choices of folders to watch or ignore.
import calls
import server/backend { Tx, User }
import server/private_rows { Private }
import ../share/choices { Choice, Choices }
import ./access
import ./state { State }

export query mine(user: User, db: State) -> Choices { access.own_choices(db, user) }

// With no `choice`, the folder follows the one above it again.
export mutation choose(user: User, edit db: State, edit tx: Tx, folder_id: Text, choice: Choice?) {
  if not db.has_folder(folder_id) { fail calls.not_found("That folder no longer exists.") }

  // What an older bookmark's moves cover depends on the choices, so that's settled first.
  if not access.own_bookmark(db, user).lists_moves {
    settled = access.reader(db, user).bookmark
    access.save_own_bookmark(edit db, user, tx, settled)
  }

  var chosen = access.own_choices(db, user)
  if choice is some(made) { chosen[folder_id] = made } else { _ = chosen.swap_remove(folder_id) }
  db.choices.put(tx.user_id, Private(tx.user_id, chosen))
}
