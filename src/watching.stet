// A member's own choices of folders to watch or ignore, and of whether their tasks always count.
import calls
import server/backend { Tx, User }
import server/private_rows { Private }
import ../share/choices { Choice, Choices }
import ./access
import ./state { State }

export query mine(user: User, db: State) -> Choices { access.own_choices(db, user) }

// With no `choice`, the folder follows the one above it again.
export mutation choose(user: User, edit db: State, edit tx: Tx, folder_id: Text, choice: Choice?) {
  claim succeeds == (old db).has_folder(folder_id)

  // Just that choice changes, and nothing is marked as seen.
  claim if succeeds and user.id == tx.user_id {
    every id: Text {
      access.own_choices(db, user).get(id)
        == if id == folder_id { choice } else { access.own_choices(old db, user).get(id) }
    }
  }

  claim identical(access.own_bookmark(db, user).seen, access.own_bookmark(old db, user).seen)

  if not db.has_folder(folder_id) { fail calls.not_found("That folder no longer exists.") }

  access.save_upgraded_bookmark(edit db, user, tx)
  var chosen = access.own_choices(db, user)
  if choice is some(made) { chosen[folder_id] = made } else { _ = chosen.swap_remove(folder_id) }
  db.choices.put(tx.user_id, Private(tx.user_id, chosen))
}

export query reports_own(user: User, db: State) -> Bool { access.own_switch(db, user) }

// Sets "Always report my tasks".
export mutation set_reports_own(edit db: State, edit tx: Tx, is_on: Bool) {
  claim db.switches.row(tx.user_id) == some(Private(tx.user_id, is_on))

  // No folder's choice changes, and nothing is marked as seen.
  claim identical(db, State { ..old db, switches: db.switches })

  db.switches.put(tx.user_id, Private(tx.user_id, is_on))
}
