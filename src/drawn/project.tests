// A whole copy of a project, and ways to compare two of them or their entries. The model and the
// judge both use these, so no rule about what's reported belongs here.
import ../../share/item { Item, root_id }
import ../catch_up { Entry }

pub type Project = Map<Text, Item>

// An item's id and then its folders', out to the root. It's empty if the item doesn't exist.
pub type Trail = List<Text>

pub fn trail_in(project: Project, id: Str) -> Trail {
  if id == root_id { return [id] }
  found = project.get(id) else return []
  [Text(id)] + trail_in(project, found.folder_id)
}

pub fn values_changed(was: Item, now: Item) -> List<Text> {
  var values = List<Text>()
  if was.name != now.name { values.push("name") }
  if was.kind != now.kind { values.push("status") }
  if was.assignee != now.assignee { values.push("assignee") }
  if was.folder_id != now.folder_id { values.push("folder") }
  values
}

// Once a folder has been renamed, marking can change the names on an old side. judge.tests checks
// those.
pub fn are_alike(before: [Entry], after: [Entry], screens: [Project]) -> Bool {
  has_renamed = screens.any(project => {
    project.any((id, it) => it.is_folder() and screens[0].get(id)?.name != some(it.name))
  })

  before == after or (has_renamed and before.map(without_old_names) == after.map(without_old_names))
}

pub fn without_old_names(take entry: Entry) -> Entry {
  for edit difference in entry.differences {
    if difference is :folder(from, to) {
      plain = if entry.note is none { from } else { to }
      difference = :folder("{plain.split_text(" / ").list().size} levels", to)
    }
  }

  Entry { ..entry, note: none }
}
