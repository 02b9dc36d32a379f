// Takes drawn steps on a State, by calling the exports with no server, which is much quicker. Bo is
// the reader, and Cy their colleague.
import calls { Edit, Seen }
import server/backend
import ../../share/item { Item, Kind, Name, root_id }
import ../catch_up { Entry }
import ../helpers/transactions { tx_of }
import ../items
import ../state { State }
import ../watching
import ./steps { Holder, Step }

// Each item's id, which is also its first name, and its folder's. The first four are folders.
const layout: List<(Text, Text)> = [
  ("a", root_id), ("b", root_id), ("c", "a"), ("d", "c"),
  ("in b", "b"), ("in c", "c"), ("in d", "d"), ("unborn", "c"),
]

pub fn first_project() -> State {
  var db = State {}
  for i, (id, folder_id) in layout {
    kind: Kind = if i < 4 { :folder } else { :task(:to_do) }
    db.save(tx_of("cy"), id, Item { name: Name.of(id) else never, folder_id, kind })
  }

  db.save(tx_of("cy"), "unborn", none)  // To someone who joins after this, restoring it adds it.
  db.set_name("bo", "Bo")
  db.set_name("cy", "Cy")
  db
}

// Returns the ids that a step's positions stand for.
pub fn step_ids() -> List<Text> { [Text(root_id)] + layout.map(it => it.0) }

pub fn bo() -> backend.User { backend.fake_user("bo") }

pub fn entries_in(db: State) -> List<Entry> { catch_up.report(bo(), db).entries }

table id_of(holder: Holder) -> Text? {
  :nobody    => none
  :reader    => "bo"
  :colleague => "cy"
}

// Takes any step but a mark. Some edits are mistakes, such as moving a folder into itself.
pub fn try_edit(edit db: State, ids: [Text], step: Step, is_own: Bool) {
  edit_or_fail(edit db, ids, step, is_own) catch calls.CallError(refusal) {
    expect refusal.kind is :invalid
  }
}

fn edit_or_fail(edit db: State, ids: [Text], step: Step, is_own: Bool) {
  // An entry's time then tells which edit it credits.
  var own_tx = tx_of("bo")
  var tx = tx_of(if is_own { "bo" } else { "cy" }, at: Moment.epoch() + 1s * db.revision)
  match step {
    :rename(i, is_x) if db.items.get(ids[i]) is some(it) => {
      name = Name.of(if is_x { "X{i}" } else { "Y{i}" }) else never
      _ = items.rename(edit db, edit tx, ids[i], Edit.of(it.name, name))
    }
    :name_after(i, other) if db.items.get(ids[i]) is some(it) => {
      _ = items.rename(edit db, edit tx, ids[i], Edit.of(it.name, Name.of(ids[other]) else never))
    }
    :set_status(i, to) if db.items.get(ids[i])?.kind is some(:task(from)) => {
      items.set_status(edit db, edit tx, ids[i], Seen.of(from), to)
    }
    // With no server there are no accounts, which `items.assign` would ask for.
    :assign(i, holder) if db.items.get(ids[i]) is some(it) and not it.is_folder() => {
      db.save(tx, ids[i], Item { ..it, assignee: id_of(holder) })
    }
    :set_switch(is_on) => watching.set_reports_own(edit db, edit own_tx, is_on)
    :move(i, to) if db.items.get(ids[i]) is some(it) => {
      items.move(edit db, edit tx, ids[i], Seen.of(it.folder_id), ids[to])
    }
    :delete_or_restore(i) if db.items.get(ids[i]) is some(it) => {
      items.delete(edit db, edit tx, ids[i], Seen.of(it))
    }
    :delete_or_restore(i) => items.restore(edit db, edit tx, ids[i])
    :choose(i, choice) if db.has_folder(ids[i]) => {
      watching.choose(bo(), edit db, edit own_tx, ids[i], choice)
    }
    else => {}
  }
}
