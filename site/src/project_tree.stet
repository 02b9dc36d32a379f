// Every folder and task, as a tree in which editors can drag them.
import calls { Seen }
import router
import extra/tree_view
import extra/tree_view/movable
import extra/viewers/trees
import widgets/toasts
import ../../share/item { Item, Kind, root_id }
import ../../share/snapshot { Snapshot }
import ../../src/items
import ./values { KindIcon }

// The items as they were when a pointer went down. A mouse's id isn't known until it drags.
data Press { pointer: Int?, shown: Map<Text, Item> }

pub view ProjectTree(everything: List<Snapshot>, selected: Str, may_edit: Bool) {
  live by_id = Map.of(everything, it => (it.id, it.item))
  live content = tree_of(everything)
  live levels = everything.map(it => it.path.size + 1).max() else 1
  live tree = tree_view.tree(
    @content,
    selected: selected,
    selects_branches: true,
    on.select: router.push("/tasks?id={value}"),
  )

  // The tree goes on changing during a drag, while their eyes are on where the row is going.
  // A row keeps its pointerdown to itself, so this is set by the events that come with that.
  var press: Press? = none

  // Only the first pointer counts, until it's lifted.
  fn hold(pointer: Int?) {
    if edit @press is some(held) {
      if held.pointer is none { held.pointer = pointer }
    } else {
      @press = Press { pointer, shown: @by_id }
    }
  }

  fn lift(pointer: Int?) {
    if @press is some(held) and (held.pointer is none or held.pointer == pointer) { @press = none }
  }

  fn put_down(moved: movable.Move) {
    shown = @press?.shown else @by_id
    from = copy (shown.get(moved.id) else return).folder_id
    @press = none
    drop(moved, from)
  }

  action drop(moved: movable.Move, from: Text) {
    queue if running

    to = moved.parent else root_id
    if to == from {
      return toasts.show("A folder keeps what's in it in order of name.")
    }

    // allow(unchecked-edit): `from` is where the row was when they picked it up.
    await Server.items.move(moved.id, Seen.of(from), to)
  }

  if may_edit {
    <movable.Movable
      tree={@tree}
      label="Folders and tasks"
      class="card project-tree"
      style.--levels={@levels}
      on.mousedown={hold(none)}
      on.pointerenter={if event.touch { hold(event.id) }}
      on.gotpointercapture={hold(event.id)}
      on.mouseup={lift(none)}
      on.pointerup={lift(event.id)}
      on.pointerleave={lift(event.id)}
      on.move={put_down(value)}
    >
      view text(it) {
        <RowText row={it} kind={@by_id.get(it.id)?.kind else :folder}/>
      }
    </movable.Movable>
    <p class="muted">"Drag a task or a folder to move it."</p>
  } else {
    <tree_view.Rows
      tree={@tree}
      label="Folders and tasks"
      class="card project-tree"
      style.--levels={@levels}
    >
      view row(it) {
        <tree_view.TreeRow tree={@tree} row={it}>
          <RowText row={it} kind={@by_id.get(it.id)?.kind else :folder}/>
        </tree_view.TreeRow>
      }
    </tree_view.Rows>
  }
}

view RowText(row: tree_view.Row, kind: Kind) {
  <KindIcon kind={kind}/>
  <tree_view.Label row={row}/>
}

fn tree_of(everything: List<Snapshot>) -> trees.Tree {
  trees.from_records(
    [snapshot.root] + everything,
    it => trees.Item {
      id: it.id,
      label: it.item.name,
      is_branch: it.item.is_folder(),
      starts_open: true,
    },
    it => if it.id == root_id { none } else { some(it.item.folder_id) },
  )
}
