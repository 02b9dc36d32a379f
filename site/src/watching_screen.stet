// Where a member chooses which folders to watch or ignore.
import icons { Icon }
import ../../share/choices { Choice, Choices, is_watched }
import ../../share/item { root_id }
import ../../share/snapshot { Snapshot }
import ../../src/outline
import ../../src/watching
import ./folders
import ./layout { Shell }

view WatchingScreen() at "/watching" in Shell {
  live listed = await Server.outline.list()
  live chosen = await Server.watching.mine()
  live reports_own = await Server.watching.reports_own()
  live everything = folders.locate(@listed)
  live tasks = folders.tasks_in(@everything, root_id)
  live all_folders = folders.in_order(@everything)

  <title>"Watching"</title>
  <main class="flow">
    <header>
      <hgroup>
        <h1>"Folders you watch"</h1>
        <p>
          "The nearest choice above a task decides whether you hear about it. Only you see these."
        </p>
      </hgroup>
      <p role="status" class="badge primary">
        "Watching {@tasks.count(it => is_watched(@chosen, it))} of {@tasks.size.with_noun("task", "tasks")}"
      </p>
    </header>
    <OwnTasksSwitch is_on={@reports_own}/>
    <ul class="card">
      for folder in @all_folders key folder.id {
        <FolderRow
          folder={folder}
          chosen={@chosen}
          task_count={@tasks.count(it => it.item.folder_id == folder.id)}
        />
      }
    </ul>
    if @all_folders.size == 1 {
      <p class="empty">"Folders will appear here once an editor has added some."</p>
    }
  </main>
}

view OwnTasksSwitch(is_on: Bool) {
  live shown = Server.watching.set_reports_own.pending.last()?.args.is_on else is_on

  <div class="card own-tasks">
    <label>
      <input
        type="checkbox"
        role="switch"
        checked={@shown}
        on.change={Server.watching.set_reports_own(checked)}
      />
      "Always report my tasks"
    </label>
    <small class="muted">
      "While this is on, you hear about them even in folders that you ignore."
    </small>
  </div>
}

view FolderRow(folder: Snapshot, chosen: Choices, task_count: Int) {
  live is_reported = is_watched(chosen, folder)
  live depth = if folder.id == root_id { 0 } else { folder.path.size + 1 }

  <li class.ignored={not @is_reported}>
    <div class="folder" style.margin-inline-start="min({@depth * 20}px, 35%)">
      if @is_reported { <Icon name={icons.eye} class="eye"/> } else { <Icon name={icons.eye_off}/> }
      <span class="name">{folder.item.name}</span>
      <small class="muted">
        if @is_reported { "Reported" } else { "Not reported" }
        if task_count > 0 {
          <span class="wide-only">" · {task_count.with_noun("task", "tasks")}"</span>
        }
      </small>
    </div>
    <ChoiceButtons folder={folder} chosen={chosen}/>
  </li>
}

view ChoiceButtons(folder: Snapshot, chosen: Choices) {
  // The root has nothing to inherit from, so it always shows a choice.
  live own: Choice? = if folder.id == root_id {
    choices.nearest(chosen, [])
  } else {
    chosen.get(folder.id)
  }

  <div class="segmented">
    if folder.id != root_id {
      <ChoiceButton label="Inherit" folder={folder} choice={none} own={@own}/>
    }
    <ChoiceButton label="Watch" folder={folder} choice={:watch} own={@own}/>
    <ChoiceButton label="Ignore" folder={folder} choice={:ignore} own={@own}/>
  </div>
}

view ChoiceButton(label: Str, folder: Snapshot, choice: Choice?, own: Choice?) {
  <button
    aria-label="{label}: {folder.item.name}"
    aria-pressed={choice == own}
    on.click={await Server.watching.choose(folder.id, choice)}
  >
    {label}
  </button>
}
