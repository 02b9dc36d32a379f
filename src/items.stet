// What editors do to tasks and folders. Each edit names the value that the editor was shown, and is
// refused if a colleague has changed that since. Edits to different values don't clash.
import calls { Edit, Seen }
import unicode
import server/backend { Tx }
import ../share/item { Item, Kind, Name, Status, root_id }
import ./access
import ./depth
import ./history
import ./state { State }
import ./tree { is_tree, is_within }

export mutation add(edit db: State, edit tx: Tx, folder_id: Text, kind: Kind, name: Name) -> Text {
  claim if succeeds {
    (old db.items).row(result) is none
      and only_saves(old db, db, result, Item { name: trimmed(name), folder_id, kind })
  }

  access.check_may_edit(tx)
  id = tx.new_id()
  if db.items.has(id) { panic("a new id isn't in use") }

  place(edit db, tx, id, Item { name: trimmed(name), folder_id, kind })
  id
}

export mutation rename(edit db: State, edit tx: Tx, id: Text, name: Edit<Name>) -> Name {
  claim if succeeds {
    (old db.items).row(id) is some(was)
      and only_saves(old db, db, id, Item { ..was, name: result })
      and every shown: Name {
        every typed: Name {
          if identical(name, Edit.of(shown, typed)) {
            shown == was.name and result == trimmed(typed)
          }
        }
      }
  }

  saved = access.item_to_edit(db, tx, id)
  new_name = trimmed(name.over(saved.name))
  place(edit db, tx, id, Item { ..saved, name: new_name })
  new_name
}

export mutation move(edit db: State, edit tx: Tx, id: Text, from: Seen<Text>, folder_id: Text) {
  claim if succeeds {
    (old db.items).row(id) is some(was)
      and from.value == was.folder_id
      and only_saves(old db, db, id, Item { ..was, folder_id })
  }

  saved = access.item_to_edit(db, tx, id)
  from.check_unchanged(saved.folder_id, message: "Someone has just moved that. Look again first.")
  place(edit db, tx, id, Item { ..saved, folder_id })
}

export mutation set_status(edit db: State, edit tx: Tx, id: Text, from: Seen<Status>, to: Status) {
  claim if succeeds {
    (old db.items).row(id) is some(was)
      and was.kind == :task(from.value)
      and only_saves(old db, db, id, Item { ..was, kind: :task(to) })
  }

  saved = access.item_to_edit(db, tx, id)
  status = saved.status() else fail calls.invalid("A folder has no status.")
  from.check_unchanged(status, message: "Someone has just set that task to “{status.label}”.")
  place(edit db, tx, id, Item { ..saved, kind: :task(to) })
}

// `from` and `to` are user ids, and none is nobody.
export mutation assign(edit db: State, edit tx: Tx, id: Text, from: Seen<Text?>, to: Text?) {
  claim if succeeds {
    (old db.items).row(id) is some(was)
      and not was.is_folder()
      and was.assignee == from.value
      and only_saves(old db, db, id, Item { ..was, assignee: to })
  }

  claim if succeeds and to is some(person) {
    (old tx).members.get(person) is some(member) and not member.disabled
  }

  saved = access.item_to_edit(db, tx, id)
  if saved.is_folder() { fail calls.invalid("A folder has no assignee.") }
  from.check_unchanged(saved.assignee, message: "Someone has just reassigned that task.")
  if to is some(person) and not access.may_be_given_tasks(db, tx, person) {
    fail calls.invalid("That person can't be given tasks.")
  }

  place(edit db, tx, id, Item { ..saved, assignee: to })
}

// allow(mass-assignment): `seen` is only compared with the saved row.
export mutation delete(edit db: State, edit tx: Tx, id: Text, seen: Seen<Item>) {
  claim if succeeds {
    (old db.items).row(id) == some(seen.value) and only_saves(old db, db, id, none)
  }

  seen.check_unchanged(access.item_to_edit(db, tx, id))
  if db.items.count_by(it => it.folder, id) > 0 {
    fail calls.invalid("That folder isn't empty. Move or delete what's in it first.")
  }

  db.save(tx, id, none)
}

export mutation restore(edit db: State, edit tx: Tx, id: Text) {
  claim db.items.differs_only_at(old db.items, id) and identical(db.bookmarks, old db.bookmarks)
  claim if (old db.items).row(id) is some(was) { db.items.row(id) == some(was) }

  access.check_may_edit(tx)
  if db.items.has(id) { return }  // A colleague has restored it already.

  var restored =
    history.last_known(db, id)?.item else fail calls.not_found("There's no such task or folder.")
  if not db.has_folder(restored.folder_id) { restored.folder_id = root_id }
  if not db.has_assignee(restored.assignee) { restored.assignee = none }
  place(edit db, tx, id, restored)
}

// Whether the one difference between two projects is that this item is now `saved`. Editing isn't
// catching up, so no bookmark changes.
spec fn only_saves(before: State, after: State, id: Text, saved: Item?) -> Bool {
  after.items.differs_only_at(before.items, id)
    and after.items.row(id) == saved
    and identical(after.bookmarks, before.bookmarks)
}

// Saves an item, if it can go in its folder.
fn place(edit db: State, tx: Tx, id: Str, placed: Item) {
  require id != root_id
  claim if is_tree(old db.items) and (placed.is_folder() or not tree.is_folder(old db.items, id)) {
    is_tree(db.items) and depth.none_has_sunk(old db.items, db.items)
  }

  if not db.has_folder(placed.folder_id) { fail calls.invalid("That folder no longer exists.") }
  if placed.is_folder() { check_folder_fits(db, id, placed) }
  db.save(tx, id, placed)
}

fn check_folder_fits(db: State, id: Str, folder: Item) {
  claim if succeeds and db.items.has(id) { not is_within(db.items, folder.folder_id, id) }
  claim if succeeds and is_tree(db.items) { not depth.would_sink(db.items, id, folder.folder_id) }

  // A folder may go anywhere else, if its name is free there.
  claim if fails {
    is_within(db.items, folder.folder_id, id)
      or not depth.fits(db.items, id, folder.folder_id)
      or (db.items.find(it => it.folder_name, state.folder_name_key(folder)) is some((owner, _))
        and owner != id)
  }

  var above = copy folder.folder_id
  while db.items.get(above) is some(next) {
    proof tree.one_step(db.items, above, id)
    if above == id { fail calls.invalid("A folder can't go inside itself.") }
    above = next.folder_id
  }

  namesake = db.items.find(it => it.folder_name, state.folder_name_key(folder))
  if namesake is some((other_id, other)) and other_id != id {
    fail calls.invalid("There's already a folder called “{other.name}” there.")
  }

  if not depth.fits(db.items, id, folder.folder_id) {
    fail calls.invalid("Folders can go {depth.max_level} levels deep at most.")
  }
}

// A space at either end can't be seen, so it mustn't count as a change of name.
fn trimmed(name: Name) -> Name {
  Name.of(unicode.trim(name)) else fail calls.invalid("Enter a name.")
}
