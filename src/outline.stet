// The project's tasks and folders, and how each came to be as it is.
import calls
import server/backend { User }
import ../share/item { Item, root_id }
import ../share/snapshot { Difference, Snapshot }
import ./access
import ./account
import ./history
import ./state { State }

pub data Listed { key id: Text, item: Item }

pub type Action = added | deleted | restored | edited(List<Difference>)
pub data Event { key revision: Int, author: Text, at: Moment, action: Action }

// `events` has the newest first.
pub data Details { snapshot: Snapshot, is_deleted: Bool, events: List<Event> }

export query may_edit(user: User) -> Bool { access.may_edit(user) }

export query list(_: User, db: State) -> List<Listed> {
  db.items.all().map(row => Listed { id: row.key(), item: row.value() })
}

export query details(_: User, db: State, id: Text) -> Details {
  if id == root_id {
    return Details { snapshot: snapshot.root, is_deleted: false, events: [] }
  }

  latest = history.last_known(db, id) else fail calls.not_found("There's no such task or folder.")
  var events = List<Event>()
  for row in db.changes.all().under(id) {
    ((_, revision), change) = (row.key(), row.value())
    action: Action = if events.is_empty() { :added } else { later_action(db, id, revision) }
    author = account.name_of(db, change.author_id)
    events.push(Event { revision, author, at: change.at, action })
  }

  Details { snapshot: latest, is_deleted: not db.items.has(id), events: events.reversed() }
}

fn later_action(db: State, id: Str, revision: Int) -> Action {
  before = history.snapshot_at(db, id, revision - 1) else return :restored
  after = history.snapshot_at(db, id, revision) else return :deleted
  :edited(snapshot.differences(before, after))
}
