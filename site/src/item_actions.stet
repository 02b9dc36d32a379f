// An editor's buttons for renaming, moving and deleting the item that's open.
import calls
import editing { Draft }
import icons { Icon }
import text_search
import widgets/combobox
import widgets/dialog
import ../../share/item { root_id }
import ../../share/snapshot { Crumb, Snapshot, path_text }
import ../../src/items
import ./folders
import ./layout { Field }

type Asking = name | folder

pub view ItemActions(open: Snapshot, everything: [Snapshot]) {
  var asking: Asking? = none
  live decision = calls.deciding_on(open.item)

  <div class="row">
    <button on.click={@asking = :name}><Icon name={icons.pencil}/>"Rename"</button>
    <button on.click={@asking = :folder}><Icon name={icons.folder_input}/>"Move"</button>

    // This needn't ask first, since the screen then offers to restore the item.
    <button on.click={await Server.items.delete(open.id, @decision.seen)}>
      <Icon name={icons.trash_2}/>"Delete"
    </button>
  </div>
  if @asking is some(:name) {
    <RenameDialog open={open} on.close={@asking = none}/>
  } else if @asking is some(:folder) {
    <MoveDialog open={open} everything={everything} on.close={@asking = none}/>
  }
}

view RenameDialog(open: Snapshot, on.close) {
  var draft = Draft.of(open.item.name)

  <dialog.Dialog aria-label="Rename {open.item.name}" on.close={on.close()}>
    <form
      edits={edit @draft}
      key={open.id}
      on.submit={
        await Server.items.rename(open.id, form)
        on.close()
      }
    >
      <h2>"Rename “{open.item.name}”"</h2>
      <Field label="New name" value={edit @draft} required autofocus/>
      <DialogButtons accept="Save" on.cancel={on.close()}/>
    </form>
  </dialog.Dialog>
}

view MoveDialog(open: Snapshot, everything: [Snapshot], on.close) {
  live decision = calls.deciding_on(open.item.folder_id)
  var search = ""
  live options =
    destinations(open, everything).filter(it => text_search.contains(it.label, @search))

  <dialog.Dialog aria-label="Move {open.item.name}" on.close={on.close()}>
    <form
      on.submit={
        await Server.items.move(open.id, @decision.seen, form)
        on.close()
      }
    >
      <hgroup>
        <h2>"Move “{open.item.name}”"</h2>
        <p>"From: {path_text(open.path)}"</p>
      </hgroup>
      <div>
        <label>
          "To folder"
          <combobox.SearchableSelect
            name="folder_id"
            options={@options}
            on.search={@search = value}
            style.width="100%"
            mode={:auto_highlight}
            no_options="No folder matches."
            placeholder="Type to search"
            required
          />
        </label>
      </div>
      <DialogButtons accept="Move it" on.cancel={on.close()}/>
    </form>
  </dialog.Dialog>
}

// Leaves out where it is already, and anywhere that's inside it.
fn destinations(moved: Snapshot, everything: [Snapshot]) -> List<combobox.Option> {
  var options = List<combobox.Option>()
  for folder in folders.in_order(everything) {
    is_within = folder.id == moved.id or folder.is_inside(moved.id)
    if is_within or folder.id == moved.item.folder_id { continue }

    path: List<Crumb> = if folder.id == root_id { [] } else { folder.full_path() }
    options.push(combobox.Option { value: folder.id, label: path_text(path) })
  }

  options
}

view DialogButtons(accept: Str, on.cancel) {
  <footer>
    <button type="button" on.click={on.cancel()}>"Cancel"</button>
    <button class="primary">{accept}</button>
  </footer>
}
