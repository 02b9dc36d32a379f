// A plain model of the catch-up, which gives one exact answer for each report. It has no history
// and no revisions, but keeps a whole copy of the project for each screen that was shown. It
// mustn't use the judge, or the server's code.
import ../../share/choices { Choice }
import ../../share/item { Item }
import ../../share/snapshot { Difference }
import ../catch_up { Effect, Report }
import ./project { Project, Trail, are_alike, trail_in, values_changed }

// `listed` has the items that had an entry then, and `swept` those of them that were listed as
// entering or leaving with this folder.
pub data MarkedMove {
  folder: Text,
  screen: Int,
  listed: List<Text>,
  swept: List<Text>,
  chosen: Map<Text, Choice>,
}

// An edit by the reader, which made `screen` differ from the one before it.
pub data OwnStep { id: Text, screen: Int, caught_up: Int }

// What the reader takes an item to be. `owed` has the values that were waiting as it left sight.
data Belief {
  start: Int,
  item: Item?,
  trail: Trail,
  deleted_on: Int? = none,
  is_new: Bool = false,
  owed: List<Text> = [],
}

fn Belief.current(self) -> Item? {
  if @deleted_on is none { @item } else { none }
}

fn Belief.is_owed(self, now: Item?) -> Bool {
  @current() is some(was) and @owed.any(it => values_changed(was, now else return true).has(it))
}

// "An edit that I make counts as seen by me", and nothing else about the item does.
fn after_own_edit(take seen: Item, was: Item, now: Item) -> Item {
  if was.name != now.name { seen.name = now.name }
  if was.kind != now.kind { seen.kind = now.kind }
  if was.assignee != now.assignee { seen.assignee = now.assignee }
  if was.folder_id != now.folder_id { seen.folder_id = now.folder_id }
  seen
}

pub data Model {
  reader: Text,
  screens: List<Project>,
  last_read: Map<Text, Int> = Map(),   // by item id, a position in `screens`
  last_shown: Map<Text, Int> = Map(),  // the same, of just the screens on which the item existed
  caught_up: Int = 0,                  // the latest screen on which nothing was left unread
  chosen: Map<Text, Choice> = Map(),
  is_on: Bool = true,  // "Always report my tasks"
  moves: List<MarkedMove> = [],
  own_steps: List<OwnStep> = [],
  first: Project = Map(),  // what was deleted before the first screen
}

fn Model.watches(self, trail: [Text]) -> Bool { is_chosen(@chosen, trail) }

fn is_chosen(chosen: Map<Text, Choice>, trail: [Text]) -> Bool {
  for id in trail {
    if chosen.get(id) is some(choice) { return choice is :watch }
  }

  not trail.is_empty()
}

fn Model.always_reports(self, version: Item?) -> Bool {
  @is_on and version is some(found) and found.assignee == some(@reader)
}

// "When I restore a task or folder, I must be told of the same changes whether or not I marked its
// Deleted entry."
fn Model.last_screen(self, id: Str, screen: Int) -> Int {
  read_on = @last_read.get(id) else 0
  has_restored = @own_steps.any(
    it => it.id == id and read_on < it.screen <= screen and not @screens[it.screen - 1].has(id)
  )

  if has_restored { @last_shown.get(id) else 0 } else { read_on }
}

// Where the moves that were marked after `start`, and up to `end`, take an item as of `screen`.
// This follows the server, so as to pin down the cases that NOTES.md leaves open. judge.tests says
// whether that's right.
fn Model.known_trail(self, id: Str, take known: Trail, start: Int, end: Int, screen: Int) -> Trail {
  for move in @moves.filter(it => start < it.screen <= end).sorted_by(it => it.screen) {
    depth = known.find(move.folder) else continue
    moved = known[..depth] + trail_in(@screens[move.screen], move.folder)
    if Set.of(moved).size < moved.size { continue }

    actual = trail_in(@screens[move.screen], id)
    is_covered = actual.has(move.folder)
      and not move.listed.has(id)
      and [@watches(known), @watches(actual)].has(@watches(moved))
    is_old_news = [copy actual, trail_in(@screens[screen], id)].any(
      it => it.starts_with(known[..depth + 1])
    ) and is_chosen(move.chosen, moved) == is_chosen(move.chosen, known)
    if is_covered or (is_old_news and not move.swept.has(id)) { known = moved }
  }

  known
}

fn Model.belief_on(self, id: Str, screen: Int) -> Belief {
  Belief { start: screen, item: @screens[screen].get(id), trail: trail_in(@screens[screen], id) }
}

fn Model.is_in_sight(self, belief: Belief) -> Bool {
  @watches(belief.trail) or @always_reports(belief.item)
}

// What they take an item to be on `screen`, if they saw it on `start`.
fn Model.belief(self, id: Str, start: Int, screen: Int) -> Belief {
  var belief = @belief_on(id, start), reached = start
  for own in @own_steps.filter(it => start < it.screen <= screen) {
    (was, now) = (trail_in(@screens[own.screen - 1], id), trail_in(@screens[own.screen], id))
    if own.id != id and was == now { continue }

    belief.trail = @known_trail(id, belief.trail, reached, own.screen - 1, screen)
    reached = own.screen - 1
    if not was.is_empty() { belief = @on_meeting(id, belief, own) }
    belief = @owing(id, belief, @after_own_step(id, belief, own), own.screen)
  }

  belief.trail = @known_trail(id, belief.trail, reached, screen, screen)
  settled = Belief { ..belief, trail: @past_own_moves(id, belief.trail, screen) }
  if @is_in_sight(belief) { @owing(id, belief, settled, screen) } else { settled }
}

// What a colleague added is still new, unless it was out of sight at the catch-up before the edit.
fn Model.on_meeting(self, id: Str, take belief: Belief, own: OwnStep) -> Belief {
  (start, hidden) = (belief.deleted_on else belief.start, @belief_on(id, own.caught_up))
  is_old = start < own.caught_up and hidden.item is not none and not @is_in_sight(hidden)
  if belief.current() is not none {
    return Belief { ..belief, is_new: belief.is_new and (@is_in_sight(belief) or not is_old) }
  }

  if is_old { return Belief { ..hidden, start } }
  if own.id == id {
    Belief { ..@belief_on(id, own.screen - 1), start, is_new: true }
  } else {
    belief
  }
}

fn Model.after_own_step(self, id: Str, take belief: Belief, own: OwnStep) -> Belief {
  (was, now) = (@belief_on(id, own.screen - 1), @belief_on(id, own.screen))
  saved = now.item else return Belief { ..belief, deleted_on: own.screen }
  if own.id != id {
    has_crossed = @watches(belief.trail) != @watches(was.trail)
    if belief.item?.folder_id == some(saved.folder_id) {
      belief.trail = if has_crossed {
        @past_own_moves(id, belief.trail, own.screen)
      } else {
        now.trail
      }
    }

    return belief
  }

  if belief.item is none {
    first = belief.start + (@screens[belief.start..].find_where(it => it.has(id)) else never)
    belief = Belief { ..@belief_on(id, first), start: belief.start }
  }

  edited = @last_version(id, own.screen - 1)
  known = after_own_edit(belief.item else never, edited, saved)
  is_placed = was.item?.folder_id != some(saved.folder_id) and known.folder_id == saved.folder_id
  Belief {
    ..belief,
    item: known,
    deleted_on: none,
    trail: if is_placed { now.trail } else { belief.trail },
  }
}

fn Model.last_version(self, id: Str, screen: Int) -> Item {
  (@screens[..screen + 1].last_where(it => it.has(id)) else @first).get(id) else never
}

fn Model.owing(self, id: Str, before: Belief, take after: Belief, screen: Int) -> Belief {
  if @is_in_sight(after) { return Belief { ..after, owed: [] } }
  (some(known), some(actual)) = (after.item, @screens[screen].get(id)) else return after
  was_listed = @is_in_sight(before) or before.is_owed(@screens[screen - 1].get(id))
  owed = values_changed(known, actual).filter(it => was_listed or before.owed.has(it))
  Belief { ..after, owed }
}

// Nothing enters or leaves by their own moves alone. This too follows the server.
fn Model.past_own_moves(self, id: Str, known: Trail, screen: Int) -> Trail {
  actual = trail_in(@screens[screen], id)
  if known.get(1) != actual.get(1) or @watches(known) == @watches(actual) { return known }

  moved = known.filter(
    it => actual.find(it) is some(i)
      and known.find(it) is some(j)
      and actual.get(i + 1) != known.get(j + 1)
  )
  steps = moved.filter_map(folder => @own_move(folder, screen))
  if steps.size < moved.size { return known }

  taken = known[..known.find(moved[0]) else never] + trail_in(@screens[steps[0]], moved[0])
  if Set.of(taken).size < taken.size { actual } else { @past_own_moves(id, taken, screen) }
}

// Returns the screen on which a folder got its place, if the reader gave it that.
fn Model.own_move(self, folder: Str, screen: Int) -> Int? {
  for on in reverse 1..=screen {
    if @last_version(folder, on).folder_id != @last_version(folder, on - 1).folder_id {
      return if @own_steps.any(it => it.screen == on) { on } else { none }
    }
  }

  none
}

// An item is compared with how they last saw it, unless it has since been added out of their sight.
fn Model.baseline(self, id: Str, screen: Int) -> Belief {
  last = @last_screen(id, screen)
  known = @belief(id, last, screen)
  if not (last < @caught_up < screen) { return known }

  recent = @belief(id, @caught_up, screen)
  is_untold = known.current() is none
    or (known.is_new and known.item == recent.current() and @is_in_sight(@belief_on(id, screen)))
  was_added_unseen = is_untold
    and not @watches(recent.trail)
    and (@watches(trail_in(@screens[screen], id))
      or (not @always_reports(recent.item) and @always_reports(@screens[screen].get(id))))
  if was_added_unseen { recent } else { known }
}

fn Model.effect(self, id: Str, screen: Int) -> Effect? {
  if @last_screen(id, screen) >= screen { return none }

  (known, now) = (@baseline(id, screen), @screens[screen].get(id))
  if known.is_new and @is_in_sight(@belief_on(id, screen)) { return :added }

  then = known.current()
  is_reported = known.is_owed(now) or @always_reports(then) or @always_reports(now)
  match (
    known.deleted_on is none and @watches(known.trail),
    @watches(trail_in(@screens[screen], id)),
  ) {
    (false, false) if then == now or not is_reported => none
    (false, false) => if then is none { :added } else if now is none { :deleted } else { :changed }
    (false, true) => if then is none { :added } else { :entered }
    (true, false) => if now is none { :deleted } else { :left }
    (true, true) => if then == now { none } else { :changed }
  }
}

fn Model.has_crossed(self, id: Str, screen: Int) -> Bool {
  @effect(id, screen) is some(:entered | :left)
}

pub fn Model.mark(edit self, screen: Int, shown: [Text], ids: [Text]) {
  project = copy @screens[screen]
  moved = shown.filter(id => {
    last = @belief(id, @last_screen(id, screen), screen).current()
    @last_screen(id, screen) < screen
      and project.get(id) is some(now)
      and (@has_crossed(id, screen) or (last is some(then) and then.folder_id != now.folder_id))
  })

  effects = moved.map(id => @effect(id, screen))
  for id in shown {
    @last_read[id] = max(screen, @last_read.get(id) else 0)
    if project.has(id) { @last_shown[id] = max(screen, @last_shown.get(id) else 0) }
  }

  listed = ids.filter(id => @effect(id, screen) is not none)
  earlier = copy self
  for i, folder in moved {
    swept = listed.filter(id => {
      (known, actual) = (earlier.baseline(id, screen).trail, trail_in(project, id))
      sat_still = known.find(folder) is some(depth) and actual.starts_with(known[..depth + 1])
      earlier.has_crossed(id, screen) and (sat_still or earlier.effect(id, screen) == effects[i])
    })

    @moves.push(MarkedMove { folder, screen, listed, swept, chosen: @chosen })
  }

  if listed.is_empty() { @caught_up = max(@caught_up, screen) }
}

pub fn Model.check(self, ids: [Text], report: Report) {
  screen = @screens.size - 1
  for id in ids[1..] {
    entry = report.entries.first_where(it => it.id == id)
    expect entry?.effect == @effect(id, screen)
    if entry is some(listed) and listed.effect is :changed | :entered | :left {
      (was, current) = (@baseline(id, screen).item else never, @screens[screen].get(id) else never)
      var values = List<Difference>()
      if was.name != current.name { values.push(:name(was.name, current.name)) }
      if was.kind is :task(from) and current.kind is :task(to) and from != to {
        values.push(:status(from, to))
      }

      if was.assignee != current.assignee { values.push(:assignee(was.assignee, current.assignee)) }
      expect listed.differences.filter(it => it is not :folder(_, _)) == values
      expect listed.differences.any(it => it is :folder(_, _))
        == (was.folder_id != current.folder_id or listed.effect is not :changed)
    }
  }
}

// ## The harms, which are checked without the model's rules

// Marking takes away no other entry for an edited item. On a list that's up to date, it leaves
// every other entry just as it was.
pub fn Model.check_nothing_hidden(
  self,
  screen: Report,
  shown: [Text],
  before: Report,
  after: Report,
) {
  others = before.entries.filter(it => not shown.has(it.id))
  if screen.revision == before.revision { expect are_alike(others, after.entries, @screens) }
  for entry in others {
    is_edited = @as_last_seen(entry.id) != @screens.last()?.get(entry.id)
    expect not is_edited or after.entries.any(it => it.id == entry.id)
  }
}

fn Model.as_last_seen(self, id: Str) -> Item? {
  last = @last_screen(id, @screens.size)
  var seen = @screens[last].get(id)
  for own in @own_steps.filter(it => it.id == id and it.screen > last) {
    if seen is some(known) and @screens[own.screen].get(id) is some(now) {
      seen = after_own_edit(known, @last_version(id, own.screen - 1), now)
    }
  }

  seen
}

// Returns the items that had no entry on `screen`, which is up to date, and that have sat still in
// a folder whose move was marked there.
pub fn Model.passengers(self, screen: Report, shown: [Text], ids: [Text]) -> List<Text> {
  moved = screen.entries.filter(entry => {
    shown.has(entry.id) and entry.differences.any(it => it is :folder(_, _))
  })

  ids.filter(id => {
    trails = @screens[@last_screen(id, @screens.size)..].map(project => trail_in(project, id))
    depth = trails[0].find_where(above => moved.any(it => it.id == above)) else return false
    trails.all(it => it.starts_with(trails[0][..depth + 1]))
      and not screen.entries.any(it => it.id == id)
  })
}
