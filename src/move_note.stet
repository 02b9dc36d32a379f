// A move whose two sides have the same folder names would read as no change. So the first folder
// that isn't really the same gets a note, which says what has become of it.
import ../share/snapshot { Crumb, NoteSpan, path_text }
import ./history
import ./state { State }

pub data OldSide { text: Text, note: NoteSpan }

// Returns the old side of a move with its note, or none if it needs no note.
pub fn old_side(db: State, from: [Crumb], to: [Crumb]) -> OldSide? {
  claim (result is not none) == any i in 0..from.size { has_namesake_at(from, to, i) }
  claim if result is some(noted) { noted.text != path_text(to) }

  depth = try first_namesake(from, to)
  (plain, start) = (path_text(to), path_text(to[..depth + 1]))
  note = " ({fate_of(db, from[depth].id)})"
  OldSide {
    text: "{start}{note}{plain[start.size..]}",
    note: NoteSpan { start: start.size, end: start.size + note.size },
  }
}

fn first_namesake(from: [Crumb], to: [Crumb]) -> Int? {
  claim if result is some(depth) {
    has_namesake_at(from, to, depth) and every i in 0..depth { from[i].id == to[i].id }
  }

  if from.map(it => it.name) != to.map(it => it.name) { return none }

  for depth, folder in from {
    if folder.id != to[depth].id { return depth }
  }

  none
}

spec fn has_namesake_at(from: [Crumb], to: [Crumb], depth: Int) -> Bool {
  0 <= depth < from.size
    and from.size == to.size
    and from[depth].id != to[depth].id
    and every i in 0..from.size { from[i].name == to[i].name }
}

fn fate_of(db: State, folder_id: Str) -> Text {
  today = history.snapshot_at(db, folder_id, db.revision) else return "deleted"
  "now {path_text(today.full_path())}"
}
