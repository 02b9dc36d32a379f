// The values of an item, each of which is edited, seen and reported apart from the others.
import ../share/item { Item }

pub type Value = name | status | assignee | folder

pub fn Value.differs(self, a: Item, b: Item) -> Bool {
  match self {
    :name => a.name != b.name
    :status => a.kind != b.kind
    :assignee => a.assignee != b.assignee
    :folder => a.folder_id != b.folder_id
  }
}
