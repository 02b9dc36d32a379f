// The project's tasks and folders.
import server/backend { User }
import ../share/item { Item }
import ./state { State }

pub data Listed { key id: Text, item: Item }

export query list(_: User, db: State) -> List<Listed> {
  db.items.all().map(row => Listed { id: row.key(), item: row.value() })
}
