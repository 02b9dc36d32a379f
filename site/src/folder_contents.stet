// A folder's subfolders, and all of the tasks that are in it or in them.
import fields
import extra/data_table
import ../../share/item { Status }
import ../../share/snapshot { Snapshot, path_text }
import ../../src/assignees { Assignees }
import ./assignee_menu { AssigneeMenu }
import ./folders
import ./new_item_form { NewItemForm }
import ./status_controls { StatusMenu }
import ./values { AssigneeName, KindIcon, StatusBadge, assignee_text }

pub view FolderContents(folder_id: Str, everything: [Snapshot], people: Assignees, may_edit: Bool) {
  live subfolders = everything.filter(it => it.item.is_folder() and it.item.folder_id == folder_id)
  live tasks = folders.tasks_in(everything, folder_id)

  if not @subfolders.is_empty() {
    <ul class="subfolders">
      for folder in @subfolders key folder.id {
        <li><FolderCard folder={folder} tasks={folders.tasks_in(@tasks, folder.id)}/></li>
      }
    </ul>
  }
  if may_edit { <NewItemForm folder_id={folder_id}/> }
  if @tasks.is_empty() {
    <p class="empty">"There are no tasks here yet."</p>
  } else {
    <TaskTable tasks={@tasks} people={people} may_edit={may_edit}/>
  }
}

view FolderCard(folder: Snapshot, tasks: [Snapshot]) {
  live done = tasks.count(it => it.item.kind is :task(:done))

  <a class="card" href="/tasks?id={folder.id}" aria-label="Open {folder.item.name}">
    <strong><KindIcon kind={:folder}/><span>{folder.item.name}</span></strong>
    <progress value={@done} max={max(tasks.size, 1)} aria-hidden="true"></progress>
    <small class="muted">
      if tasks.is_empty() { "No tasks" } else { "{@done} of {tasks.size} done" }
    </small>
  </a>
}

pub data TaskRow {
  id: Text,
  name: Text,
  status: Status,
  assignee: Text?,
  assignee_key: Text,
  assignee_name: Text,
  folder: Text,
}

pub TaskRow is fields.Fields

// The filter goes by who someone is, since a name can change, and in an older project be shared.
fn filter_key(assignee: Text?) -> Text { assignee else "nobody" }

fn row_of(found: Snapshot, people: Assignees) -> TaskRow? {
  TaskRow {
    id: found.id,
    name: found.item.name,
    status: try found.item.status(),
    assignee: found.item.assignee,
    assignee_key: filter_key(found.item.assignee),
    assignee_name: assignee_text(found.item.assignee, people),
    folder: path_text(found.path),
  }
}

view TaskTable(tasks: [Snapshot], people: Assignees, may_edit: Bool) {
  live statuses = Status.all.map(it => data_table.FilterOption { value: it.name, label: it.label })
  live holders = assignee_menu.in_order(people).map(it => {
    data_table.FilterOption { value: filter_key(it), label: assignee_text(it, people) }
  })

  live columns = [
    data_table.column("name", "Task", cell_class: "wrap", also_shows: ["assignee_name"]),
    data_table.column("status", "Status", options: @statuses, cell_class: "card-top"),
    data_table.column(
      "assignee_key",
      "Assignee",
      sortable: false,
      options: @holders,
      cell_class: "wrap",
      searchable: false,
    ),
    data_table.column("folder", "Folder", cell_class: "wrap"),
  ]
  live rows = tasks.filter_map(it => row_of(it, people))
  live table = data_table.table(@rows, row => row.id, @columns, default_sort: "folder")

  <data_table.DataTable table={@table} label="Tasks in this folder">
    view cell(row, field) {
      match field {
        "name" => <a class="row-link" href="/tasks?id={row.id}">{row.name}</a>
        "status" if may_edit => <StatusMenu id={row.id} name={row.name} status={row.status}/>
        "status" => <StatusBadge status={row.status}/>
        "assignee_key" if may_edit => {
          <AssigneeMenu id={row.id} name={row.name} assignee={row.assignee} people={people}/>
        }
        "assignee_key" => <AssigneeName user_id={row.assignee} people={people}/>
        else => <span class="muted">{row.folder}</span>
      }
    }
  </data_table.DataTable>
}
