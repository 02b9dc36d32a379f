// Every folder and task, as a tree in which editors can drag them.
import calls { Seen }
import router
import extra/tree_view
import extra/tree_view/movable
import extra/viewers/trees
import widgets/toasts
import ../../share/item { Kind, root_id }
import ../../share/snapshot { Snapshot }
import ../../src/items
import ./values { KindIcon }

pub view ProjectTree(everything: List<Snapshot>, selected: Str, may_edit: Bool) {
  live by_id = Map.of(everything, it => (it.id, it.item))
  live content = tree_of(everything)
  live tree = tree_view.tree(
    @content,
    selected: selected,
    selects_branches: true,
    on.select: router.push("/tasks?id={value}"),
  )

  action drop(moved: movable.Move) {
    queue if running

    from = copy (@by_id.get(moved.id) else return).folder_id
    to = moved.parent else root_id
    if to == from {
      return toasts.show("A folder keeps what's in it in order of name.")
    }

    // allow(unchecked-edit): they have just picked the row up, so they saw where it was.
    await Server.items.move(moved.id, Seen.of(from), to)
  }

  if may_edit {
    <movable.Movable
      tree={@tree}
      label="Folders and tasks"
      class="card project-tree"
      on.move={drop(value)}
    >
      view text(it) {
        <RowText row={it} kind={@by_id.get(it.id)?.kind else :folder}/>
      }
    </movable.Movable>
    <p class="muted">"Drag a task or a folder to move it."</p>
  } else {
    <tree_view.Rows tree={@tree} label="Folders and tasks" class="card project-tree">
      view row(it) {
        <tree_view.TreeRow tree={@tree} row={it}>
          <RowText row={it} kind={@by_id.get(it.id)?.kind else :folder}/>
        </tree_view.TreeRow>
      }
    </tree_view.Rows>
  }
}

view RowText(row: tree_view.Row, kind: Kind) {
  <KindIcon kind={kind}/>
  <tree_view.Label row={row}/>
}

fn tree_of(everything: List<Snapshot>) -> trees.Tree {
  trees.from_records(
    [snapshot.root] + everything,
    it => trees.Item {
      id: it.id,
      label: it.item.name,
      is_branch: it.item.is_folder(),
      starts_open: true,
    },
    it => if it.id == root_id { none } else { some(it.item.folder_id) },
  )
}
