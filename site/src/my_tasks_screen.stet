// The reader's own unfinished tasks, whatever they ignore.
import fields
import extra/data_table
import ../../share/item { Status }
import ../../share/snapshot { Snapshot, path_text }
import ../../src/assignees { Assignees }
import ../../src/outline
import ./folders
import ./layout { Shell }
import ./values { StatusBadge }

pub data OwnTask { id: Text, name: Text, status: Status, folder: Text }
pub OwnTask is fields.Fields

view MyTasksScreen() at "/my-tasks" in Shell {
  live listed = await Server.outline.list()
  live people = await Server.assignees.list()
  live rows = folders.locate(@listed).filter_map(it => own_task(it, @people))

  <title>"My tasks"</title>
  <main class="flow">
    <hgroup>
      <h1>"My tasks"</h1>
      <p>"Everything that's assigned to you and isn't done, even in folders that you ignore."</p>
    </hgroup>
    if @rows.is_empty() {
      <p class="empty">"You have no unfinished tasks."</p>
    } else {
      <OwnTaskTable rows={@rows}/>
    }
  </main>
}

fn own_task(found: Snapshot, people: Assignees) -> OwnTask? {
  (status, holder) = (try found.item.status(), try people.get(try found.item.assignee))
  if status is :done or not holder.is_you { return none }

  OwnTask { id: found.id, name: found.item.name, status, folder: path_text(found.path) }
}

// The rows come in order of name, and keep that within a folder.
view OwnTaskTable(rows: List<OwnTask>) {
  live columns = [
    data_table.column("name", "Task", cell_class: "wrap"),
    data_table.column("status", "Status", cell_class: "card-top"),
    data_table.column("folder", "Folder", cell_class: "wrap"),
  ]
  live table = data_table.table(rows, row => row.id, @columns, default_sort: "folder")

  <data_table.DataTable table={@table} label="My tasks">
    view cell(row, field) {
      match field {
        "name" => <a class="row-link" href="/tasks?id={row.id}">{row.name}</a>
        "status" => <StatusBadge status={row.status}/>
        else => <span class="muted">{row.folder}</span>
      }
    }
  </data_table.DataTable>
}
