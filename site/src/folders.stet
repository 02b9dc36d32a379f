// Arranges the server's flat list of items for the screens.
import locale
import ../../share/item { Item, root_id }
import ../../share/snapshot { Crumb, Snapshot }
import ../../src/outline { Listed }

// Gives each item its path. Folders come before tasks, and each are in order of name.
pub fn locate(everything: [Listed]) -> List<Snapshot> {
  by_id = Map.of(everything, it => (it.id, it.item))
  var located = everything.map(it => Snapshot {
    id: it.id,
    item: it.item,
    path: path_to(by_id, it.item.folder_id),
  })

  locale.sort_by(edit located, it => it.item.name)
  located.sorted_by(it => not it.item.is_folder())
}

fn path_to(by_id: Map<Text, Item>, folder_id: Str) -> List<Crumb> {
  folder = by_id.get(folder_id) else return []
  var path = path_to(by_id, folder.folder_id)
  path.push(Crumb { id: folder_id, name: folder.name })
  path
}

// This includes those in its subfolders.
pub fn tasks_in(everything: [Snapshot], folder_id: Str) -> List<Snapshot> {
  everything.filter(
    it => not it.item.is_folder() and (folder_id == root_id or it.is_inside(folder_id))
  )
}

// Returns the root and the other folders, each followed by those that are inside it.
pub fn in_order(everything: [Snapshot]) -> List<Snapshot> {
  with_subfolders(snapshot.root, everything.filter(it => it.item.is_folder()))
}

fn with_subfolders(folder: Snapshot, all: [Snapshot]) -> List<Snapshot> {
  var found: List<Snapshot> = [folder]
  for child in all {
    if child.item.folder_id == folder.id { found.append(with_subfolders(child, all)) }
  }

  found
}
