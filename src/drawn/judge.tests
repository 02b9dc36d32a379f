// Judges a report by rules 1 to 5, 14, 17 and 18 of NOTES.md, and not by how the server follows
// them. Unlike the model, it never works out an answer. It knows where each item has really been,
// and what the reader has marked, and asks only whether they could complain. It mustn't use the
// model, or the server's code.
import ../../share/choices { Choice, Choices }
import ../../share/item { Item }
import ../../share/snapshot { Crumb, Difference, NoteSpan }
import ../catch_up { Effect, Entry }
import ../state { State }
import ./project { Project, Trail, trail_in, values_changed, without_old_names }

pub data Screen { db: State, project: Project, entries: List<Entry> }

// `effect` is what the folder's entry said under `chosen`, and `unmarked` has the entries that were
// left.
pub data MarkedMove {
  folder: Text,
  screen: Int,
  effect: Effect?,
  unmarked: List<Entry>,
  chosen: Choices,
}

// An edit by the reader, which made `screen` differ from the one before it. `was` is the item
// before that, or as it was deleted.
pub data OwnEdit { id: Text, screen: Int, was: Item }

pub data Diary {
  screens: List<Screen>,
  last_marked: Map<Text, Int> = Map(),  // by item id, a position in `screens`
  last_shown: Map<Text, Int> = Map(),   // the same, of just the screens on which the item existed
  caught_up: Int = 0,                   // the latest screen on which nothing was left unmarked
  moves: List<MarkedMove> = [],
  own_edits: List<OwnEdit> = [],
  is_on: Bool = true,  // the switch that a report is judged under
}

pub fn Diary.now(self) -> read Project { @screens[@screens.size - 1].project }

// `listed` has the entries that the screen has under `chosen`, of which they've marked `shown`.
pub fn Diary.record_mark(edit self, screen: Int, shown: [Text], listed: [Entry], chosen: Choices) {
  unmarked = listed.filter(it => not shown.has(it.id))
  if unmarked.is_empty() { @caught_up = max(@caught_up, screen) }
  var then = copy self
  then.own_edits.retain(it => it.screen <= screen)
  for id in shown.filter(id => @screens[screen].project.has(id)) {
    @last_shown[id] = max(screen, @last_shown.get(id) else 0)
  }

  for id in shown.filter(id => (@last_marked.get(id) else 0) < screen) {
    entry = listed.first_where(it => it.id == id)
    effect = entry?.effect
    if @screens[screen].project.get(id) is some(now)
        and (effect is some(:entered | :left)
          or entry?.differences.any(it => it is :folder(_, _)) == true
          or (then.as_seen(id) is some(was) and was.folder_id != now.folder_id)) {
      @moves.push(MarkedMove { folder: id, screen, effect, unmarked, chosen })
    }

    @last_marked[id] = screen
  }
}

// Rule 4: a Deleted entry shows nobody's edits, so its mark is void once they restore the item.
fn Diary.seen_on(self, id: Str) -> Int {
  marked = @last_marked.get(id) else 0
  has_restored = @own_edits.any(
    it => it.id == id and it.screen > marked and not @screens[it.screen - 1].project.has(id)
  )

  if has_restored { @last_shown.get(id) else 0 } else { marked }
}

// An item as it was when they last marked it, with what they've done to it since.
fn Diary.as_seen(self, id: Str) -> Item? {
  var seen = try @screens[@seen_on(id)].project.get(id), is_deleted = false
  for own in @own_edits.filter(it => it.id == id and it.screen > @seen_on(id)) {
    if is_deleted and @screens[own.screen - 1].project.has(id) { return none }  // It's new again.

    is_deleted = not @screens[own.screen].project.has(id)
    if @screens[own.screen].project.get(id) is some(now) {
      for value in values_changed(own.was, now) {
        match value {
          "name" => seen.name = now.name
          "status" => seen.kind = now.kind
          "assignee" => seen.assignee = now.assignee
          "folder" => seen.folder_id = now.folder_id
          else => never
        }
      }
    }
  }

  if is_deleted { none } else { seen }
}

// Returns their edits since they marked an item, to it or to the place of a folder above it.
fn Diary.own_since(self, id: Str) -> List<OwnEdit> {
  @own_edits.filter(own => {
    own.screen > @seen_on(id)
      and (own.id == id
        or (@screens[own.screen].project.get(own.id)?.folder_id != some(own.was.folder_id)
          and @screens[@seen_on(id)..].any(it => trail_in(it.project, id).has(own.id))))
  })
}

fn is_bos(version: Item?) -> Bool { version is some(found) and found.assignee == some("bo") }

pub fn watches(chosen: Choices, trail: [Text]) -> Bool {
  not trail.is_empty() and trail.filter_map(id => chosen.get(id)).first() != some(Choice.ignore)
}

// ## What a reader could complain of

pub type Complaint =
  | wrong_entry(id: Text, chosen: Choices, entry: Entry?)
  | lost_name(Entry)
  | changed_others(before: List<Entry>, after: List<Entry>)
  | marked_later_edit
  | told_of_own_edit(Entry)
  | hidden_by_own_edit(chosen: Choices, before: Entry, after: Entry?)

// Returns the places where the reader may fairly take an item to be, going on from where it was on
// the screen `start`. If it's in the last, they have nothing to learn about where it is.
fn Diary.fair_places(self, id: Str, start: Int) -> List<Trail> {
  var places: List<Trail> = [trail_in(@screens[start].project, id)]
  for move in @moves.filter(it => it.screen > start).sorted_by(it => it.screen) {
    project = @screens[move.screen].project
    is_inside = trail_in(project, id).has(move.folder) or trail_in(@now(), id).has(move.folder)
    if not is_inside { continue }

    own_effect = move.unmarked.first_where(it => it.id == id)?.effect
    places = without_repeats(places.flat_map(place => {
      depth = place.find(move.folder) else return [copy place]
      taken = place[..depth] + trail_in(project, move.folder)
      if Set.of(taken).size < taken.size { return [copy place] }  // No folder is inside itself.

      really_went = taken == trail_in(project, id)
      crosses = watches(move.chosen, place) != watches(move.chosen, taken)
      match own_effect {
        // "Marking a folder's move covers that move for everything inside it."
        none if really_went => [taken]
        // "Entries that you didn't mark stay."
        some(:entered | :left) if (really_went and crosses) or own_effect == move.effect => [
          copy place,
        ]
        // They needn't take it to have entered or left with the folder, since they weren't told so.
        _ if crosses => [taken, copy place]
        // "A move that you've marked never comes back as news."
        some(:changed) if really_went => [taken]
        else => [copy place, taken]
      }
    }))
  }

  places
}

fn without_repeats(places: [Trail]) -> List<Trail> {
  var kept = List<Trail>()
  for i, place in places {
    if not places[i + 1..].has(place) { kept.push(place) }
  }

  kept
}

// Whether every later move was marked under these choices, on a screen that was true to `place`.
// One may not be if the item's own entry was marked afterward, on an older screen.
fn Diary.has_kept_track(self, id: Str, place: Trail, chosen: Choices) -> Bool {
  @moves.filter(it => it.screen > @seen_on(id)).all(move => {
    then = trail_in(@screens[move.screen].project, id)
    move.chosen == chosen
      and (then.is_empty()
        or watches(chosen, then) == watches(chosen, place)
        or move.unmarked.any(it => it.id == id))
  })
}

pub fn Diary.is_fair(self, id: Str, chosen: Choices, entry: Entry?) -> Bool {
  if not @own_since(id).is_empty() {
    if not @is_fair_to_editor(id, chosen, entry) { return false }
    if @as_seen(id) is none or not @own_since(id).all(it => @sets_name_or_status(it, id)) {
      return true
    }
  }

  (was, now, trail) = (@as_seen(id), @now().get(id), trail_in(@now(), id))
  if entry is some(listed) and some(listed.subject) != (now else was) { return false }
  if entry is some(listed) and listed.is_yours != @is_theirs(listed) { return false }
  if was is none {
    return if watches(chosen, trail) {
      entry?.effect is some(:added | :entered)
    } else if @is_on and is_bos(now) {
      entry is some(listed) and (listed.effect is :added or @tells_of_being_given(listed))
    } else {
      entry is none
    }
  }

  // Rules 2 and 4: while their choices stay as they were, only an item's own entry can tell them
  // that it has entered or left.
  last_place = trail_in(@screens[@seen_on(id)].project, id)
  if @has_kept_track(id, last_place, chosen)
      and not @has_right_effect(last_place, id, chosen, entry?.effect) {
    return false
  }

  // Rules 3 and 5: if they've marked every move that took it here, only an edit is left to tell.
  places = @fair_places(id, @seen_on(id))
  if places.last() == some(trail) and not @has_right_effect(trail, id, chosen, entry?.effect) {
    return false
  }

  // Rule 2. The folders above an item's own may be shown as they were at the last catch-up.
  places.any(place => @has_right_effect(place, id, chosen, entry?.effect))
    and (places + @fair_places(id, max(@caught_up, @seen_on(id)))).any(place => {
      listed = entry else return true
      @has_right_effect(place, id, chosen, listed.effect) and @has_right_values(place, listed)
    })
}

// A task that they never saw may be compared with the last catch-up, and its entry then says so.
fn Diary.is_theirs(self, entry: Entry) -> Bool {
  is_bos(@as_seen(entry.id))
    or is_bos(@now().get(entry.id))
    or entry.differences.any(it => it is :assignee(was, _) and was == some("bo"))
}

// Whether an entry says that a task has become theirs since the last catch-up, and that's true.
fn Diary.tells_of_being_given(self, entry: Entry) -> Bool {
  then = @screens[@caught_up].project.get(entry.id) else return false
  entry.effect is :changed and entry.differences.has(:assignee(then.assignee, "bo"))
}

fn Diary.has_right_effect(self, place: Trail, id: Str, chosen: Choices, effect: Effect?) -> Bool {
  (was_in, is_in) = (watches(chosen, place), watches(chosen, trail_in(@now(), id)))
  is_edited = @now().get(id) != @as_seen(id)
  is_own = @is_on and (is_bos(@as_seen(id)) or is_bos(@now().get(id)))
  match effect {
    none => was_in == is_in and not ((is_in or is_own) and is_edited)
    some(:changed) => was_in == is_in and (is_in or is_own) and is_edited and @now().has(id)
    some(:entered) => is_in and not was_in
    some(:left) => was_in and not is_in and @now().has(id)
    some(:deleted) => (was_in or is_own) and not @now().has(id)
    some(:added) => false
  }
}

fn Diary.has_right_values(self, place: Trail, entry: Entry) -> Bool {
  (was, trail) = (@as_seen(entry.id) else never, trail_in(@now(), entry.id))
  if place.get(1) != some(was.folder_id) { return false }

  if (entry.note is not none) != entry.differences.any(it => without_note(it) != it) {
    return false
  }

  is_by_old_place = entry.effect is :deleted or (entry.effect is :left and not entry.is_yours)
  heading = folders_in(if is_by_old_place { place } else { trail })
  if entry.listed_in.map(it => it.id) != heading { return false }

  now = @now().get(entry.id) else return entry.differences.is_empty()
  var values = List<Difference>()
  if was.name != now.name { values.push(:name(was.name, now.name)) }
  if was.kind is :task(from) and now.kind is :task(to) and from != to {
    values.push(:status(from, to))
  }

  if was.assignee != now.assignee { values.push(:assignee(was.assignee, now.assignee)) }
  if was.folder_id == now.folder_id and entry.effect is :changed {
    return entry.differences == values
  }

  some(:folder(from, to)) = entry.differences.last() else return false
  if entry.note is some(span) and "{from[..span.start]}{from[span.end..]}" != to { return false }

  values.push(:folder(from, to))
  entry.differences == values
    and from != to
    and to == @present_path(folders_in(trail))
    and (@names(from, place) or (@names(to, place) and @has_right_note(from, to, place, trail)))
}

// Whether `from` is `to` with one note, which is true of the first folder that isn't the same one.
fn Diary.has_right_note(self, from: Str, to: Str, place: Trail, trail: Trail) -> Bool {
  (start, some(rest)) = from.cut_text(" (") else return false
  (note, some(end)) = rest.cut(')') else return false
  (was, now) = (folders_in(place), folders_in(trail))
  depth = start.split_text(" / ").list().size - 1
  today = trail_in(@now(), was[depth]).filter_map(id => @now().get(id)?.name).reversed()
  "{start}{end}" == to
    and was[..depth] == now[..depth]
    and was[depth] != now[depth]
    and note == if today.is_empty() { "deleted" } else { "now {today.join(" / ")}" }
}

// The outermost comes first, as on the screen.
fn folders_in(trail: [Text]) -> List<Text> { trail[1..trail.size - 1].reversed() }

// Whether `text` has each folder above an item, by a name that they don't know it to have lost.
fn Diary.names(self, text: Str, trail: Trail) -> Bool {
  folders = folders_in(trail)
  if folders.is_empty() { return text == "Top level" }

  parts = text.split_text(" / ").list()
  parts.size == folders.size and every i in 0..parts.size { @may_call(folders[i], parts[i]) }
}

// "A folder's name is never older than my last marking of everything, my marking of its rename, or
// my own rename of it."
fn Diary.may_call(self, id: Str, name: Str) -> Bool {
  renamed = @own_edits.last_where(it => it.id == id and it.was.name != @name_on(id, it.screen))
  earliest = max(max(@caught_up, @last_shown.get(id) else 0), renamed?.screen else 0)
  any screen in earliest..@screens.size { @name_on(id, screen) == name }
}

// A deleted folder keeps its last name.
fn Diary.name_on(self, id: Str, screen: Int) -> Text {
  @screens[..screen + 1].last_where(it => it.project.has(id))?.project.get(id)?.name else never
}

fn Diary.present_path(self, folders: [Text]) -> Text {
  if folders.is_empty() { return "Top level" }
  folders.map(id => @name_on(id, @screens.size - 1)).join(" / ")
}

// This holds of every entry, even where it's open which folders its old side should have.
pub fn Diary.has_no_lost_name(self, entry: Entry) -> Bool {
  first = @screens[0].project
  folders = first.keys().filter(id => first.get(id)?.kind is some(:folder))
  entry.listed_in.all(it => it.name == @name_on(it.id, @screens.size - 1))
    and entry.differences.all(difference => {
      :folder(from, _) = without_note(difference) else return true
      from == "Top level"
        or from.split_text(" / ").list().all(name => folders.any(id => @may_call(id, name)))
    })
}

// An edit changes no entry, nor its authors or time, but those for that item and what's inside it.
// A note follows its folder, and `has_right_note` judges that. So does a name in a heading, and on
// an old side if they've changed it themselves.
pub fn Diary.check_bystanders(self, edited: Str, is_own: Bool) {
  [was, now] = @screens[@screens.size - 2..].map(it => it.project.get(edited)) else never
  is_renamed =
    was is some(folder) and folder.is_folder() and (now?.name else folder.name) != folder.name
  [earlier, later] = @screens[@screens.size - 2..].map(screen => {
    others = screen.entries
      .filter(it => it.id != edited and not trail_in(@now(), it.id).has(edited))
      .map(it => Entry {
        ..it,
        differences: it.differences.map(without_note),
        note: it.note.map(span => NoteSpan { ..span, end: span.start }),
      })

    if not is_renamed { return others }
    others.sorted_by(it => copy it.id).map(entry => Entry {
      ..if is_own { without_old_names(entry) } else { entry },
      listed_in: entry.listed_in.map(it => if it.id == edited {
        Crumb { ..it, name: "" }
      } else {
        it
      }),
    })
  }) else never

  if earlier != later { fail Complaint.changed_others(earlier, later) }
}

fn without_note(difference: Difference) -> Difference {
  :folder(from, to) = difference else return difference
  (start, some(rest)) = from.cut_text(" (") else return difference
  :folder("{start}{rest.cut(')').1 else never}", to)
}

// ## What an editor could complain of

// Rule 17, for an item that they've edited or carried since they marked it.
fn Diary.is_fair_to_editor(self, id: Str, chosen: Choices, entry: Entry?) -> Bool {
  if not @has_colleague_touched(id) { return entry is none }

  (now, is_watched) = (@now().get(id), watches(chosen, trail_in(@now(), id)))
  is_in_sight = is_watched or (@is_on and is_bos(now))
  is_true = match entry?.effect {
    none => true
    some(:added) => is_in_sight
    some(:entered) => is_watched
    some(:left) => now is not none and not is_watched
    some(:changed) => now is not none
    some(:deleted) => now is none
  }

  is_true
    and @starts_from_own_values(id, is_in_sight, entry)
    and @tells_the_rest(id, is_in_sight, entry)
    and @starts_from_own_place(id, chosen, entry?.effect)
}

// Such an edit has no bearing on what's in sight, so the item is judged as any other is too.
fn Diary.sets_name_or_status(self, own: OwnEdit, id: Str) -> Bool {
  own.id == id
    and @screens[own.screen].project.get(id) is some(now)
    and values_changed(own.was, now) is ["name"] | ["status"]
}

// Whether anyone else has changed an item, or where it is, since they marked it.
fn Diary.has_colleague_touched(self, id: Str) -> Bool {
  for screen in @seen_on(id) + 1..@screens.size {
    (was, now) = (@screens[screen - 1].project, @screens[screen].project)
    if not @own_edits.any(it => it.screen == screen)
        and (was.get(id) != now.get(id) or trail_in(was, id) != trail_in(now, id)) {
      return true
    }
  }

  false
}

// A colleague's change starts from what they set, even if they were never told of the item.
fn Diary.starts_from_own_values(self, id: Str, is_in_sight: Bool, entry: Entry?) -> Bool {
  now = @now().get(id) else return true
  var set = Map<Text, Item>()  // by value, the item as their last edit of that left it
  for own in @own_since(id).filter(it => it.id == id) {
    if @screens[own.screen].project.get(id) is some(saved) {
      for value in values_changed(own.was, saved) { set[value] = saved }
    } else {
      set = Map()
    }
  }

  set.all((value, saved) => if values_changed(saved, now).has(value) {
    not is_in_sight or tells_of(entry, value, saved, now)
  } else {
    value == "folder" or entry?.differences.any(it => value_of(it) == value) != true
  })
}

// Rules 2 and 3: an entry has just the values that differ, and one that's in sight isn't missing.
fn Diary.tells_the_rest(self, id: Str, is_in_sight: Bool, entry: Entry?) -> Bool {
  (was, now) = (@as_seen(id) else return true, @now().get(id))
  listed = entry else return now == some(was) or not (is_in_sight or (@is_on and is_bos(was)))
  current = now else return true
  changed = values_changed(was, current)
  is_carried = listed.effect is :entered | :left and not changed.has("folder")
  changed.all(it => tells_of(entry, it, was, current))
    and listed.differences.size == changed.size + (if is_carried { 1 } else { 0 })
    and not listed.differences.is_empty()
}

// Once they've moved an item, or carried it from just where they knew it to be, it enters or leaves
// from there. That's until they make or mark another move.
fn Diary.starts_from_own_place(self, id: Str, chosen: Choices, effect: Effect?) -> Bool {
  var place = trail_in(@screens[@seen_on(id)].project, id), placed_on: Int? = none
  for own in @own_since(id) {
    (was, now) =
      (trail_in(@screens[own.screen - 1].project, id), trail_in(@screens[own.screen].project, id))
    has_marked_move = @moves.any(
      it => (placed_on else @seen_on(id)) <= it.screen < own.screen and place.has(it.folder)
    )
    is_placed = own.id == id or (was == place and not has_marked_move)
    if was != now and not was.is_empty() and not now.is_empty() and is_placed {
      (place, placed_on) = (now, own.screen)
    } else if own.id != id or was != now {
      (place, placed_on) = ([], none)
    }
  }

  screen = placed_on else return true
  if @moves.any(it => it.screen >= screen) or @as_seen(id) is none { return true }

  match (watches(chosen, place), watches(chosen, trail_in(@now(), id))) {
    (true, false) => effect is some(:left | :deleted)
    (false, true) => effect is some(:entered)
    else => effect is not some(:entered | :left)
  }
}

table value_of(difference: Difference) -> Text {
  :name(_, _)     => "name"
  :status(_, _)   => "status"
  :assignee(_, _) => "assignee"
  :folder(_, _)   => "folder"
}

fn tells_of(entry: Entry?, value: Str, was: Item, now: Item) -> Bool {
  entry is some(listed)
    and listed.differences.any(
      it => value_of(it) == value and match it {
        :name(from, to) => from == was.name and to == now.name
        :status(from, to) => was.kind == :task(from) and now.kind == :task(to)
        :assignee(from, to) => from == was.assignee and to == now.assignee
        :folder(_, _) => true
      }
    )
}

// Their edit takes no difference off their list but those in the values that it set. Unless it can
// change what's in sight, it adds no entry and changes none's effect.
pub fn Diary.check_own_edit(self, own: OwnEdit, chosen: Choices, before: [Entry], after: [Entry]) {
  (earlier, later) = (@screens[own.screen - 1].project, @screens[own.screen].project)
  (some(was), some(now)) = (earlier.get(own.id), later.get(own.id)) else return
  set = values_changed(was, now)
  may_change_sight = set.has("assignee") or set.has("folder")
  for entry in before {
    kept = after.first_where(it => it.id == entry.id)
    is_moved = trail_in(earlier, entry.id) != trail_in(later, entry.id)
    waiting = entry.differences.filter(it => {
      not (entry.id == own.id and set.has(value_of(it))) and not (is_moved and it is :folder(_, _))
    })

    // Rules 2 and 14: what had only just come into sight is out of it at both ends, if it goes
    // again.
    has_come = entry.effect is :added | :entered
      or entry.differences.any(it => it is :assignee(_, to) and to == some("bo"))
    is_in_sight =
      watches(chosen, trail_in(later, entry.id)) or (@is_on and is_bos(later.get(entry.id)))
    if has_come and not is_in_sight { continue }

    // What they were never told of is New once they bring it into sight, which gives all its
    // values.
    is_now_new = kept?.effect is some(:added) and entry.effect is not :added
    if is_now_new and may_change_sight and @as_seen(entry.id) is none { continue }

    is_done = entry.effect is :changed and waiting.is_empty()
    if not waiting.all(
      it => kept?.differences.any(
        other => other == it or (other is :folder(_, _) and it is :folder(_, _))
      ) == true
    ) or not (kept?.effect == some(entry.effect) or may_change_sight or is_done) {
      fail Complaint.hidden_by_own_edit(chosen, entry, kept)
    }
  }

  if not may_change_sight
      and after.first_where(it => not before.any(other => other.id == it.id)) is some(entry) {
    fail Complaint.told_of_own_edit(entry)
  }
}
