// Adds a task or a folder. It stays ready for the next, so a list can be typed straight in.
import ../../share/item { Kind }
import ../../src/items

type Adding = task | folder

pub view NewItemForm(folder_id: Str) {
  var adding = Adding.task
  live kind: Kind = if @adding is :task { :task(:to_do) } else { :folder }

  <form
    on.submit={
      _ = await Server.items.add(folder_id, @kind, form)
      form.reset()
    }
  >
    <div class="segmented" role="group" aria-label="What to add">
      <button
        type="button"
        aria-label="Add a task"
        aria-pressed={@adding is :task}
        on.click={@adding = :task}
      >
        "Task"
      </button>
      <button
        type="button"
        aria-label="Add a folder"
        aria-pressed={@adding is :folder}
        on.click={@adding = :folder}
      >
        "Folder"
      </button>
    </div>
    <div class="name">
      <input
        name="name"
        aria-label="New {@adding.name}"
        placeholder="New {@adding.name}"
        autocomplete="off"
        required
      />
    </div>
    <button class="primary">"Add"</button>
  </form>
}
