// Every folder and task, as a tree.
import router
import extra/tree_view
import extra/viewers/trees
import ../../share/item { Kind, root_id }
import ../../share/snapshot { Snapshot }
import ./values { KindIcon }

pub view ProjectTree(everything: List<Snapshot>, selected: Str) {
  live kinds = Map.of(everything, it => (it.id, it.item.kind))
  live content = tree_of(everything)
  live tree = tree_view.tree(
    @content,
    selected: selected,
    selects_branches: true,
    on.select: router.push("/tasks?id={value}"),
  )

  <tree_view.Rows tree={@tree} label="Folders and tasks" class="card project-tree">
    view row(it) {
      <tree_view.TreeRow tree={@tree} row={it}>
        <RowText row={it} kind={@kinds.get(it.id) else :folder}/>
      </tree_view.TreeRow>
    }
  </tree_view.Rows>
}

view RowText(row: tree_view.Row, kind: Kind) {
  <KindIcon kind={kind}/>
  <tree_view.Label row={row}/>
}

fn tree_of(everything: List<Snapshot>) -> trees.Tree {
  trees.from_records(
    [snapshot.root] + everything,
    it => trees.Item {
      id: it.id,
      label: it.item.name,
      is_branch: it.item.is_folder(),
      starts_open: true,
    },
    it => if it.id == root_id { none } else { some(it.item.folder_id) },
  )
}
