// What a member knows of one item: how it was when they last saw it, and what they've done to it
// since. An edit tells them just what it set, so a colleague's change beside it is still news.
import ../share/item { Item }
import ../share/snapshot { Snapshot }
import ./history
import ./own_edits { OwnEdit }
import ./state { State }

pub data Known {
  id: Text,

  // `version` is none if the item didn't exist at `since`. It's kept when they delete the item, in
  // case they restore it.
  since: Int,
  version: Snapshot?,
  deleted_at: Int? = none,
}

// This is none if, as far as they know, the item doesn't exist.
pub fn Known.current(self) -> Snapshot? {
  if @deleted_at is none { @version } else { none }
}

pub fn Known.learn(edit self, db: State, own: OwnEdit) {
  match own.action {
    :set(from, to) => @set(db, own.revision, from, to, is_placed: from.folder_id != to.folder_id)
    :bring_in(from, to) => {
      if @version is none { @version = history.first_after(db, @id, @since) }
      @deleted_at = none
      @set(db, own.revision, from, to, is_placed: true)
    }
    :delete => @deleted_at = own.revision
  }
}

fn Known.set(edit self, db: State, revision: Int, from: Item, to: Item, is_placed: Bool) {
  if edit @version is some(known) {
    known.item = with_edit(known.item, from, to)
    if is_placed and known.item.folder_id == to.folder_id {
      known.path = history.snapshot_at(db, @id, revision)?.path else panic("it was saved then")
    }
  }
}

// Returns `known` with just the values that an edit changed.
fn with_edit(known: Item, from: Item, to: Item) -> Item {
  Item {
    name: if from.name == to.name { known.name } else { to.name },
    folder_id: if from.folder_id == to.folder_id { known.folder_id } else { to.folder_id },
    kind: if from.kind == to.kind { known.kind } else { to.kind },
    assignee: if from.assignee == to.assignee { known.assignee } else { to.assignee },
  }
}
