// The values of an item, each of which is edited, seen and reported apart from the others.
import ../share/item { Item }

pub type Value = name | status | assignee | folder

pub fn Value.differs(self, a: Item, b: Item) -> Bool {
  match self {
    :name => a.name != b.name
    :status => a.kind != b.kind
    :assignee => a.assignee != b.assignee
    :folder => a.folder_id != b.folder_id
  }
}

// People and folders go by id, and the text is empty for nobody, or for a folder's status.
pub fn Value.text_in(self, item: Item) -> Text {
  match self {
    :name => item.name
    :status => item.status()?.name else ""
    :assignee => item.assignee else ""
    :folder => item.folder_id
  }
}

// Gives `to` the value that `from` has.
pub fn Value.copy_over(self, from: Item, edit to: Item) {
  claim every value: Value {
    not value.differs(to, if value == self { from } else { old to })
  }

  match self {
    :name => to.name = from.name
    :status => to.kind = from.kind
    :assignee => to.assignee = from.assignee
    :folder => to.folder_id = from.folder_id
  }
}

// So a field that's added to Item has to be given a Value.
pub proof fn values_cover_an_item(a: Item, b: Item) {
  claim (a == b) == every value: Value { not value.differs(a, b) }
}
