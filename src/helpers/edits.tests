// Edits for scenes, each of which is made from a screen that's up to date.
import calls { Edit, Seen }
import server/scenarios { TestClient }
import ../../share/item { Item, Name, Status, root_id }
import ../account { UserName }
import ../items
import ../outline
import ../people { invited }

pub fn editor(name: Str) -> TestClient { invited(name, :editor).0 }

pub fn current(reader: TestClient, id: Str) -> Item {
  everything = reader.send(Server.outline.list())
  copy (everything.first_where(it => it.id == id) else panic("not listed")).item
}

pub fn add_folder(by: TestClient, name: Str, folder_id: Str = root_id) -> Text {
  by.send(Server.items.add(folder_id, :folder, name))
}

pub fn add_task(by: TestClient, name: Str, folder_id: Str = root_id) -> Text {
  by.send(Server.items.add(folder_id, :task(:to_do), name))
}

pub fn rename_to(by: TestClient, id: Str, name: Name) {
  _ = by.send(Server.items.rename(id, Edit.of(current(by, id).name, name)))
}

pub fn move_to(by: TestClient, id: Str, folder_id: Str) {
  by.send(Server.items.move(id, Seen.of(current(by, id).folder_id), folder_id))
}

pub fn set_to(by: TestClient, id: Str, status: Status) {
  by.send(Server.items.set_status(id, Seen.of(current(by, id).status() else :to_do), status))
}

pub fn give_to(by: TestClient, id: Str, user_id: Text?) {
  by.send(Server.items.assign(id, Seen.of(current(by, id).assignee), user_id))
}

pub fn remove(by: TestClient, id: Str) {
  by.send(Server.items.delete(id, Seen.of(current(by, id))))
}

pub fn restore(by: TestClient, id: Str) { by.send(Server.items.restore(id)) }

pub fn take_name(by: TestClient, name: UserName) {
  _ = by.send(Server.account.rename(Edit.of(by.send(Server.account.my_name()), name)))
}

pub const too_deep = "Folders can go 20 levels deep at most."

// Nests the folders L1 to L20, and returns their ids by level, from the root's.
pub fn nest(by: TestClient) -> List<Text> {
  var levels: List<Text> = [root_id]
  for level in 1..=20 { levels.push(add_folder(by, "L{level}", levels[level - 1])) }
  levels
}
