// An item as it was at one time, with the folders that were above it then.
import ./item { Item, Status, root_id, root_name }

pub data Crumb { key id: Text, name: Text }

// `path` has the outermost folder first, and leaves out the root.
pub data Snapshot { id: Text, item: Item, path: List<Crumb> }

// Returns the path that the items in this folder have. It isn't for the root, which no path has.
pub fn Snapshot.full_path(self) -> List<Crumb> { @path + [Crumb { id: @id, name: @item.name }] }

pub fn Snapshot.is_inside(self, folder_id: Str) -> Bool {
  claim result == (@path_from(folder_id) is not none)

  @path.any(it => it.id == folder_id)
}

// Returns the part of the path that begins with that folder, or none if the item isn't inside it.
pub fn Snapshot.path_from(self, folder_id: Str) -> [Crumb]? {
  claim (result is none) == every above in @path { above.id != folder_id }
  claim if result is some(way) { way.first()?.id == some(folder_id) and @path.ends_with(way) }

  depth = try @path.find_where(it => it.id == folder_id)
  @path[depth..]
}

// Whether both are inside that folder, by way of the same folders, whatever those are called.
pub fn Snapshot.has_same_place_in(self, folder_id: Str, other: Snapshot) -> Bool {
  claim result
    == (@path_from(folder_id) is some(a)
      and other.path_from(folder_id) is some(b)
      and a.size == b.size
      and every i in 0..a.size { a[i].id == b[i].id })

  way = @path_from(folder_id) else return false
  other_way = other.path_from(folder_id) else return false
  if way.size != other_way.size { return false }

  for i, crumb in way {
    if crumb.id != other_way[i].id { return false }
  }

  true
}

// Returns the ids of the folders that are above both, but in another folder in `later`. The
// outermost is first.
pub fn Snapshot.folders_moved_in(self, later: Snapshot) -> List<Text> {
  claim every id in result { later.is_inside(id) }

  @path
    .filter(it => later.is_inside(it.id) and later.id_above(it.id) != @id_above(it.id))
    .map(it => it.id)
}

fn Snapshot.id_above(self, folder_id: Str) -> Str {
  depth = @path.find_where(it => it.id == folder_id) else panic("the folder is in the path")
  if depth == 0 { root_id } else { @path[depth - 1].id }
}

// The page draws the root as a folder like any other.
pub const root = Snapshot {
  id: root_id,
  item: Item { name: root_name, folder_id: "", kind: :folder },
  path: [],
}

pub fn path_text(path: [Crumb]) -> Text {
  if path.is_empty() { "Top level" } else { path.map(crumb => crumb.name).join(" / ") }
}

// One value that isn't what it was.
pub type Difference =
  | name(was: Text, now: Text)
  | status(was: Status, now: Status)
  | assignee(was: Text?, now: Text?)  // These are user ids.
  | folder(was: Text, now: Text)

// Where a note is in the old side of a move, in bytes.
pub data NoteSpan { start: Int, end: Int }

// Only the two ends are compared, so whatever was changed and changed back in between can't show.
pub fn differences(before: Snapshot, after: Snapshot) -> List<Difference> {
  claim if before.item == after.item { result.is_empty() }
  claim result.any(it => it is :name(_, _)) == (before.item.name != after.item.name)
  claim result.any(it => it is :folder(_, _)) == (before.item.folder_id != after.item.folder_id)
  claim result.any(it => it is :assignee(_, _)) == (before.item.assignee != after.item.assignee)
  claim if before.item.kind is :task(was) and after.item.kind is :task(now) {
    result.any(it => it is :status(_, _)) == (was != now)
  }

  claim every it in result {
    match it {
      :name(was, now) => was == before.item.name and now == after.item.name
      :status(was, now) => before.item.kind == :task(was) and after.item.kind == :task(now)
      :assignee(was, now) => was == before.item.assignee and now == after.item.assignee
      :folder(was, now) => was == path_text(before.path) and now == path_text(after.path)
    }
  }

  var found = differences_but_move(before, after)
  if before.item.folder_id != after.item.folder_id { found.push(move_between(before, after)) }
  found
}

pub fn differences_but_move(before: Snapshot, after: Snapshot) -> List<Difference> {
  var found = List<Difference>()
  if before.item.name != after.item.name { found.push(:name(before.item.name, after.item.name)) }
  if before.item.kind is :task(was) and after.item.kind is :task(now) and was != now {
    found.push(:status(was, now))
  }

  if before.item.assignee != after.item.assignee {
    found.push(:assignee(before.item.assignee, after.item.assignee))
  }

  found
}

pub fn move_between(before: Snapshot, after: Snapshot) -> Difference {
  claim result is :folder(was, now)
    and was == path_text(before.path)
    and now == path_text(after.path)

  :folder(path_text(before.path), path_text(after.path))
}
