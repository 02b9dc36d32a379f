// A folder's move that a member has marked as seen, and what that covers for the items inside.
// Their own marks stay where they are, since moving those would cover their edits too.
import ../share/choices { Choices, is_watched }
import ../share/snapshot { Snapshot }

// What an item's own entry told: that it entered or left with this folder, or something else.
pub type OwnEntry = carried | edited

// `revision` was on the screen. `unmarked` has the entries inside the folder that were left
// waiting, by item id. `choices` are those that it was marked under, which older builds didn't
// save.
pub data SeenMove {
  folder_id: Text,
  revision: Int,
  unmarked: Map<Text, OwnEntry>,
  choices: Choices? = none,
}

// Returns an item as its reader knows it after this move, given how they knew it before. `folder`
// is as it was at the move's revision, and `then` looks up the item there, which is seldom needed.
pub fn SeenMove.apply(
  self,
  folder: Snapshot,
  known: Snapshot,
  now: Snapshot?,
  chosen: Choices,
  then: fn() -> Snapshot?,
) -> Snapshot {
  proved require folder.id == @folder_id

  // It covers only the move, and none of the item's own values.
  claim result.id == known.id and result.item == known.item

  // The item stays where it was, or goes with the folder and keeps its place inside that.
  claim result == known or @has_taken(folder, known, result)

  // Under the choices that it was marked with, it takes an item in or out of sight only if the
  // screen had it there already, with no entry left waiting.
  claim if identical(some(chosen), @choices)
      and is_watched(chosen, result) != is_watched(chosen, known) {
    not @unmarked.has(known.id)
      and then() is some(actual)
      and is_watched(chosen, actual) == is_watched(chosen, result)
  }

  // Otherwise it takes along an item that's in its place within the folder, either now or on the
  // screen that was marked.
  claim if not would_loop(folder, known, @folder_id)
      and @unmarked.get(known.id) != some(:carried)
      and now is some(current)
      and current.id == known.id
      and @has_taken(folder, known, current)
      and not @crosses(known, current, chosen) {
    @has_taken(folder, known, result)
  }

  claim if not would_loop(folder, known, @folder_id)
      and not @unmarked.has(known.id)
      and then() is some(actual)
      and actual.id == known.id
      and @has_taken(folder, known, actual) {
    @has_taken(folder, known, result)
  }

  // It never makes an item that's out of its place enter or leave, if it hadn't really done so.
  claim if not @has_in_place(now, known)
      and not @has_in_place(then(), known)
      and then() is some(actual)
      and is_watched(chosen, actual) == is_watched(chosen, known) {
    is_watched(chosen, result) == is_watched(chosen, known)
  }

  // It leaves alone an item whose unmarked entry tells of a move, for as long as that stands.
  claim if @unmarked.get(known.id) == some(:carried) { result == known }
  claim if @unmarked.has(known.id)
      and not @has_in_place(now, known)
      and not @has_in_place(then(), known) {
    result == known
  }

  way_down = known.path_from(@folder_id) else return known

  // The item, or a folder above it, must have been taken out first if the folder is now inside it.
  if folder.is_inside(known.id) or way_down.any(it => folder.is_inside(it.id)) { return known }

  moved = Snapshot { ..known, path: folder.full_path() + way_down[1..] }

  // For an item that's in its place, an entry would only repeat the move. But if that took it in or
  // out of what they watched, they'd have expected one.
  is_old_news = if @crosses(known, moved, chosen) {
    @overrules_crossing(known, then)
  } else {
    @has_in_place(now, known) or @has_in_place(then(), known)
  }

  is_covered = match @unmarked.get(known.id) {
    some(:carried) => false
    some(:edited) => is_old_news
    none => is_old_news or @took_along(known, moved, then(), chosen)
  }

  if is_covered { moved } else { known }
}

// Whether `moved` has the folders above `folder`, then that, and then those that `known` has below.
pub spec fn SeenMove.has_taken(self, folder: Snapshot, known: Snapshot, moved: Snapshot) -> Bool {
  way = known.path_from(@folder_id) else return false
  depth = folder.path.size
  moved.path.size == depth + way.size
    and moved.path[..depth] == folder.path
    and moved.path[depth].id == @folder_id
    and moved.path[depth].name == folder.item.name
    and moved.path[depth + 1..] == way[1..]
}

pub spec fn would_loop(folder: Snapshot, known: Snapshot, folder_id: Str) -> Bool {
  way = known.path_from(folder_id) else return false
  any above in folder.path {
    above.id == known.id or any below in way { below.id == above.id }
  }
}

fn SeenMove.has_in_place(self, version: Snapshot?, known: Snapshot) -> Bool {
  version is some(found) and found.has_same_place_in(@folder_id, known)
}

// If the item was also moved within the folder, it has never really been at `moved`. That mustn't
// make it enter or leave.
fn SeenMove.took_along(
  self,
  known: Snapshot,
  moved: Snapshot,
  then: Snapshot?,
  chosen: Choices,
) -> Bool {
  actual = then else return false
  is_in = is_watched(chosen, moved)
  actual.is_inside(@folder_id)
    and (is_in == is_watched(chosen, known) or is_in == is_watched(chosen, actual))
}

// ## The choices that a move was marked under, which earlier builds didn't save

// Whether they watched just one of two places when they marked this, or else do today.
pub fn SeenMove.crosses(self, from: Snapshot, to: Snapshot, today: Choices) -> Bool {
  claim if @choices is some(saved) { result == (is_watched(saved, from) != is_watched(saved, to)) }

  chosen = @choices else today
  is_watched(chosen, from) != is_watched(chosen, to)
}

// Without the saved choices, `crosses` is only a guess. It's overruled for an item that was in its
// place on that screen, since that would have had an entry of its own if it had really crossed.
fn SeenMove.overrules_crossing(self, known: Snapshot, then: fn() -> Snapshot?) -> Bool {
  @choices is none and @has_in_place(then(), known)
}
