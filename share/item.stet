// Tasks and folders, as both the server and the page know them. An "item" is either one.
import json { Json }

// The folder that holds the whole project. It isn't saved, so nobody can edit it.
pub const root_id = "project"
pub const root_name = "Whole project"

pub type Name = Text
  where not it.is_blank() and it.char_count() <= 200, "Enter a name of up to 200 characters."

pub table Status | label: Str {
  to_do          | "To do"
  in_progress    | "In progress"
  blocked        | "Blocked"
  done           | "Done"
}

pub type Kind = folder | task(Status)

// `assignee` is a user's id, so that it doesn't change with their name.
pub data Item { name: Name, folder_id: Text, kind: Kind, assignee: Text? = none }
  where kind is not :folder or assignee is none

// Every member may see all of an item.
pub Item is Json

pub fn Item.is_folder(self) -> Bool { @kind is :folder }

// A folder has none.
pub fn Item.status(self) -> Status? {
  if @kind is :task(status) { status } else { none }
}
