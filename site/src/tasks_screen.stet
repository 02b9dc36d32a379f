// The project's tree, beside the task or folder that's open.
import icons { Icon }
import ../../share/item { root_id, root_name }
import ../../share/snapshot { Snapshot }
import ../../src/assignees { Assignees }
import ../../src/catch_up { Reporting }
import ../../src/items
import ../../src/outline { Details }
import ./assignee_menu { AssigneeMenu }
import ./folder_contents { FolderContents }
import ./folders
import ./item_actions { ItemActions }
import ./item_history { ItemHistory }
import ./layout { Shell }
import ./project_tree { ProjectTree }
import ./status_controls { StatusButtons }
import ./values { AssigneeName, StatusBadge }

// The id is in the query string so that the tree stays as it is when another item is opened.
view TasksScreen(id: Text = root_id) at "/tasks" in Shell {
  live listed = await Server.outline.list()
  live details = await Server.outline.details(id)
  live people = await Server.assignees.list()
  live reporting = await Server.catch_up.reporting(id)
  live may_edit = await Server.outline.may_edit()
  live everything = folders.locate(@listed)

  <title>{@details.snapshot.item.name}</title>
  <main>
    <aside><ProjectTree everything={@everything} selected={id} may_edit={@may_edit}/></aside>
    <OpenItem
      key={id}
      details={@details}
      everything={@everything}
      people={@people}
      may_edit={@may_edit}
      reporting={@reporting}
    />
  </main>
}

view OpenItem(
  details: Details,
  everything: [Snapshot],
  people: Assignees,
  may_edit: Bool,
  reporting: Reporting,
) {
  live open = details.snapshot

  <article class="stack">
    <header>
      <Heading open={@open} reporting={reporting}/>
      if may_edit and @open.id != root_id and not details.is_deleted {
        <ItemActions open={@open} everything={everything}/>
      }
    </header>
    if details.is_deleted {
      <div class="alert warning row">
        <p>"This has been deleted."</p>
        if may_edit {
          <button class="end" on.click={await Server.items.restore(@open.id)}>"Restore"</button>
        }
      </div>
    } else if @open.item.status() is some(status) {
      if may_edit {
        <StatusButtons id={@open.id} status={status}/>
      } else {
        <p class="current-status"><StatusBadge status={status}/></p>
      }
      <AssigneeLine open={@open} people={people} may_edit={may_edit}/>
    } else {
      <FolderContents
        folder_id={@open.id}
        everything={everything}
        people={people}
        may_edit={may_edit}
      />
    }
    if not details.events.is_empty() { <ItemHistory events={details.events} people={people}/> }
  </article>
}

view AssigneeLine(open: Snapshot, people: Assignees, may_edit: Bool) {
  <div class="row current-assignee">
    <span class="muted">"Assignee "</span>
    if may_edit {
      <AssigneeMenu
        id={open.id}
        name={open.item.name}
        assignee={open.item.assignee}
        people={people}
      />
    } else {
      <AssigneeName user_id={open.item.assignee} people={people}/>
    }
  </div>
}

table wording(reporting: Reporting) -> Str {
  :watched      => "Reported in your catch-up"
  :yours        => "Reported in your catch-up, since it's yours"
  :until_marked => "Reported in your catch-up until you mark it as seen"
  :unreported   => "Not reported in your catch-up"
}

view Heading(open: Snapshot, reporting: Reporting) {
  <div class="heading">
    if open.id != root_id {
      <nav aria-label="Folders above">
        <a href="/tasks">{root_name}</a>
        for crumb in open.path { " / " <a href="/tasks?id={crumb.id}">{crumb.name}</a> }
      </nav>
    }
    <h1>{open.item.name}</h1>
    <a class="reported" href="/watching">
      if reporting is :unreported { <Icon name={icons.eye_off}/> } else { <Icon name={icons.eye}/> }
      {wording(reporting)}
    </a>
  </div>
}
