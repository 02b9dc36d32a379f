// Compares the server with a plain model, over generated edits, choices and catch-ups. The model
// has no history and no revisions. It keeps a whole copy of the project for each screen that was
// shown.
import random
import server/scenarios { TestClient }
import ../share/choices { Choice }
import ../share/item { Item, Status, root_id }
import ../share/snapshot { Difference }
import ./catch_up { Entry, Report }
import ./helpers/edits {
  add_folder, add_task, give_to, move_to, remove, rename_to, restore, set_to,
}
import ./helpers/reports { report_for, set_choice, set_switch }
import ./main { play }
import ./outline
import ./people { invited }

pub type Project = Map<Text, Item>

// An item's id and then its folders', out to the root. It's empty if the item doesn't exist.
pub type Trail = List<Text>

pub fn trail_in(project: Project, id: Str) -> Trail {
  if id == root_id { return [id] }
  found = project.get(id) else return []
  [Text(id)] + trail_in(project, found.folder_id)
}

// `listed` has the items that had an entry then, and `swept` those of them that were listed as
// entering or leaving with this folder.
data MarkedMove {
  folder: Text,
  screen: Int,
  listed: List<Text>,
  swept: List<Text>,
  chosen: Map<Text, Choice>,
}

// An edit by the reader, which made `screen` differ from the one before it.
data OwnStep { id: Text, screen: Int, caught_up: Int }

// What the reader takes an item to be. `owed` has the values that were waiting as it left sight.
data Belief {
  start: Int,
  item: Item?,
  trail: Trail,
  deleted_on: Int? = none,
  is_new: Bool = false,
  owed: List<Text> = [],
}

fn Belief.current(self) -> Item? {
  if @deleted_on is none { @item } else { none }
}

fn Belief.is_owed(self, now: Item?) -> Bool {
  @current() is some(was) and @owed.any(it => values_changed(was, now else return true).has(it))
}

pub fn values_changed(was: Item, now: Item) -> List<Text> {
  var values = List<Text>()
  if was.name != now.name { values.push("name") }
  if was.kind != now.kind { values.push("status") }
  if was.assignee != now.assignee { values.push("assignee") }
  if was.folder_id != now.folder_id { values.push("folder") }
  values
}

// "An edit that I make counts as seen by me", and nothing else about the item does.
pub fn after_own_edit(take seen: Item, was: Item, now: Item) -> Item {
  if was.name != now.name { seen.name = now.name }
  if was.kind != now.kind { seen.kind = now.kind }
  if was.assignee != now.assignee { seen.assignee = now.assignee }
  if was.folder_id != now.folder_id { seen.folder_id = now.folder_id }
  seen
}

data Model {
  reader: Text,
  screens: List<Project>,
  last_read: Map<Text, Int> = Map(),   // by item id, a position in `screens`
  last_shown: Map<Text, Int> = Map(),  // the same, of just the screens on which the item existed
  caught_up: Int = 0,                  // the latest screen on which nothing was left unread
  chosen: Map<Text, Choice> = Map(),
  is_on: Bool = true,  // "Always report my tasks"
  moves: List<MarkedMove> = [],
  own_steps: List<OwnStep> = [],
  first: Project = Map(),  // what was deleted before the first screen
}

fn Model.watches(self, trail: [Text]) -> Bool { is_chosen(@chosen, trail) }

fn is_chosen(chosen: Map<Text, Choice>, trail: [Text]) -> Bool {
  for id in trail {
    if chosen.get(id) is some(choice) { return choice is :watch }
  }

  not trail.is_empty()
}

fn Model.always_reports(self, version: Item?) -> Bool {
  @is_on and version is some(found) and found.assignee == some(@reader)
}

// "When I restore a task or folder, I must be told of the same changes whether or not I marked its
// Deleted entry."
fn Model.last_screen(self, id: Str, screen: Int) -> Int {
  read_on = @last_read.get(id) else 0
  has_restored = @own_steps.any(
    it => it.id == id and read_on < it.screen <= screen and not @screens[it.screen - 1].has(id)
  )

  if has_restored { @last_shown.get(id) else 0 } else { read_on }
}

// Where the moves that were marked after `start`, and up to `end`, take an item as of `screen`.
// This follows the server, so as to pin down the cases that NOTES.md leaves open. judge.tests says
// whether that's right.
fn Model.known_trail(self, id: Str, take known: Trail, start: Int, end: Int, screen: Int) -> Trail {
  for move in @moves.filter(it => start < it.screen <= end).sorted_by(it => it.screen) {
    depth = known.find(move.folder) else continue
    moved = known[..depth] + trail_in(@screens[move.screen], move.folder)
    if Set.of(moved).size < moved.size { continue }

    actual = trail_in(@screens[move.screen], id)
    is_covered = actual.has(move.folder)
      and not move.listed.has(id)
      and [@watches(known), @watches(actual)].has(@watches(moved))
    is_old_news = [copy actual, trail_in(@screens[screen], id)].any(
      it => it.starts_with(known[..depth + 1])
    ) and is_chosen(move.chosen, moved) == is_chosen(move.chosen, known)
    if is_covered or (is_old_news and not move.swept.has(id)) { known = moved }
  }

  known
}

fn Model.belief_on(self, id: Str, screen: Int) -> Belief {
  Belief { start: screen, item: @screens[screen].get(id), trail: trail_in(@screens[screen], id) }
}

fn Model.is_in_sight(self, belief: Belief) -> Bool {
  @watches(belief.trail) or @always_reports(belief.item)
}

// What they take an item to be on `screen`, if they saw it on `start`.
fn Model.belief(self, id: Str, start: Int, screen: Int) -> Belief {
  var belief = @belief_on(id, start), reached = start
  for own in @own_steps.filter(it => start < it.screen <= screen) {
    (was, now) = (trail_in(@screens[own.screen - 1], id), trail_in(@screens[own.screen], id))
    if own.id != id and was == now { continue }

    belief.trail = @known_trail(id, belief.trail, reached, own.screen - 1, screen)
    reached = own.screen - 1
    if not was.is_empty() { belief = @on_meeting(id, belief, own) }
    belief = @owing(id, belief, @after_own_step(id, belief, own), own.screen)
  }

  belief.trail = @known_trail(id, belief.trail, reached, screen, screen)
  settled = Belief { ..belief, trail: @past_own_moves(id, belief.trail, screen) }
  if @is_in_sight(belief) { @owing(id, belief, settled, screen) } else { settled }
}

// What a colleague added is still new, unless it was out of sight at the catch-up before the edit.
fn Model.on_meeting(self, id: Str, take belief: Belief, own: OwnStep) -> Belief {
  (start, hidden) = (belief.deleted_on else belief.start, @belief_on(id, own.caught_up))
  is_old = start < own.caught_up and hidden.item is not none and not @is_in_sight(hidden)
  if belief.current() is not none {
    return Belief { ..belief, is_new: belief.is_new and (@is_in_sight(belief) or not is_old) }
  }

  if is_old { return Belief { ..hidden, start } }
  if own.id == id {
    Belief { ..@belief_on(id, own.screen - 1), start, is_new: true }
  } else {
    belief
  }
}

fn Model.after_own_step(self, id: Str, take belief: Belief, own: OwnStep) -> Belief {
  (was, now) = (@belief_on(id, own.screen - 1), @belief_on(id, own.screen))
  saved = now.item else return Belief { ..belief, deleted_on: own.screen }
  if own.id != id {
    has_crossed = @watches(belief.trail) != @watches(was.trail)
    if belief.item?.folder_id == some(saved.folder_id) {
      belief.trail = if has_crossed {
        @past_own_moves(id, belief.trail, own.screen)
      } else {
        now.trail
      }
    }

    return belief
  }

  if belief.item is none {
    first = belief.start + (@screens[belief.start..].find_where(it => it.has(id)) else never)
    belief = Belief { ..@belief_on(id, first), start: belief.start }
  }

  edited = @last_version(id, own.screen - 1)
  known = after_own_edit(belief.item else never, edited, saved)
  is_placed = was.item?.folder_id != some(saved.folder_id) and known.folder_id == saved.folder_id
  Belief {
    ..belief,
    item: known,
    deleted_on: none,
    trail: if is_placed { now.trail } else { belief.trail },
  }
}

fn Model.last_version(self, id: Str, screen: Int) -> Item {
  (@screens[..screen + 1].last_where(it => it.has(id)) else @first).get(id) else never
}

fn Model.owing(self, id: Str, before: Belief, take after: Belief, screen: Int) -> Belief {
  if @is_in_sight(after) { return Belief { ..after, owed: [] } }
  (some(known), some(actual)) = (after.item, @screens[screen].get(id)) else return after
  was_listed = @is_in_sight(before) or before.is_owed(@screens[screen - 1].get(id))
  owed = values_changed(known, actual).filter(it => was_listed or before.owed.has(it))
  Belief { ..after, owed }
}

// Nothing enters or leaves by their own moves alone. This too follows the server.
fn Model.past_own_moves(self, id: Str, known: Trail, screen: Int) -> Trail {
  actual = trail_in(@screens[screen], id)
  if known.get(1) != actual.get(1) or @watches(known) == @watches(actual) { return known }

  moved = known.filter(
    it => actual.find(it) is some(i)
      and known.find(it) is some(j)
      and actual.get(i + 1) != known.get(j + 1)
  )
  steps = moved.filter_map(folder => @own_move(folder, screen))
  if steps.size < moved.size { return known }

  taken = known[..known.find(moved[0]) else never] + trail_in(@screens[steps[0]], moved[0])
  if Set.of(taken).size < taken.size { actual } else { @past_own_moves(id, taken, screen) }
}

// Returns the screen on which a folder got its place, if the reader gave it that.
fn Model.own_move(self, folder: Str, screen: Int) -> Int? {
  for on in reverse 1..=screen {
    if @last_version(folder, on).folder_id != @last_version(folder, on - 1).folder_id {
      return if @own_steps.any(it => it.screen == on) { on } else { none }
    }
  }

  none
}

// An item is compared with how they last saw it, unless it has since been added out of their sight.
fn Model.baseline(self, id: Str, screen: Int) -> Belief {
  last = @last_screen(id, screen)
  known = @belief(id, last, screen)
  if not (last < @caught_up < screen) { return known }

  recent = @belief(id, @caught_up, screen)
  is_untold = known.current() is none
    or (known.is_new and known.item == recent.current() and @is_in_sight(@belief_on(id, screen)))
  was_added_unseen = is_untold
    and not @watches(recent.trail)
    and (@watches(trail_in(@screens[screen], id))
      or (not @always_reports(recent.item) and @always_reports(@screens[screen].get(id))))
  if was_added_unseen { recent } else { known }
}

fn Model.effect(self, id: Str, screen: Int) -> Effect? {
  if @last_screen(id, screen) >= screen { return none }

  (known, now) = (@baseline(id, screen), @screens[screen].get(id))
  if known.is_new and @is_in_sight(@belief_on(id, screen)) { return :added }

  then = known.current()
  is_reported = known.is_owed(now) or @always_reports(then) or @always_reports(now)
  match (
    known.deleted_on is none and @watches(known.trail),
    @watches(trail_in(@screens[screen], id)),
  ) {
    (false, false) if then == now or not is_reported => none
    (false, false) => if then is none { :added } else if now is none { :deleted } else { :changed }
    (false, true) => if then is none { :added } else { :entered }
    (true, false) => if now is none { :deleted } else { :left }
    (true, true) => if then == now { none } else { :changed }
  }
}

fn Model.has_crossed(self, id: Str, screen: Int) -> Bool {
  @effect(id, screen) is some(:entered | :left)
}

fn Model.mark(edit self, screen: Int, shown: [Text], ids: [Text]) {
  project = copy @screens[screen]
  moved = shown.filter(id => {
    last = @belief(id, @last_screen(id, screen), screen).current()
    @last_screen(id, screen) < screen
      and project.get(id) is some(now)
      and (@has_crossed(id, screen) or (last is some(then) and then.folder_id != now.folder_id))
  })

  effects = moved.map(id => @effect(id, screen))
  for id in shown {
    @last_read[id] = max(screen, @last_read.get(id) else 0)
    if project.has(id) { @last_shown[id] = max(screen, @last_shown.get(id) else 0) }
  }

  listed = ids.filter(id => @effect(id, screen) is not none)
  earlier = copy self
  for i, folder in moved {
    swept = listed.filter(id => {
      (known, actual) = (earlier.baseline(id, screen).trail, trail_in(project, id))
      sat_still = known.find(folder) is some(depth) and actual.starts_with(known[..depth + 1])
      earlier.has_crossed(id, screen) and (sat_still or earlier.effect(id, screen) == effects[i])
    })

    @moves.push(MarkedMove { folder, screen, listed, swept, chosen: @chosen })
  }

  if listed.is_empty() { @caught_up = max(@caught_up, screen) }
}

fn Model.check(self, ids: [Text], report: Report) {
  screen = @screens.size - 1
  for id in ids[1..] {
    entry = report.entries.first_where(it => it.id == id)
    expect entry?.effect == @effect(id, screen)
    if entry is some(listed) and listed.effect is :changed | :entered | :left {
      (was, current) = (@baseline(id, screen).item else never, @screens[screen].get(id) else never)
      var values = List<Difference>()
      if was.name != current.name { values.push(:name(was.name, current.name)) }
      if was.kind is :task(from) and current.kind is :task(to) and from != to {
        values.push(:status(from, to))
      }

      if was.assignee != current.assignee { values.push(:assignee(was.assignee, current.assignee)) }
      expect listed.differences.filter(it => it is not :folder(_, _)) == values
      expect listed.differences.any(it => it is :folder(_, _))
        == (was.folder_id != current.folder_id or listed.effect is not :changed)
    }
  }
}

// ## The harms, which are checked without the model's rules

// Marking takes away no other entry for an edited item. On a list that's up to date, it leaves
// every other entry just as it was.
fn Model.check_nothing_hidden(self, screen: Report, shown: [Text], before: Report, after: Report) {
  others = before.entries.filter(it => not shown.has(it.id))
  if screen.revision == before.revision { expect are_alike(others, after.entries, @screens) }
  for entry in others {
    is_edited = @as_last_seen(entry.id) != @screens.last()?.get(entry.id)
    expect not is_edited or after.entries.any(it => it.id == entry.id)
  }
}

// Once a folder has been renamed, marking can change the names on an old side. judge.tests checks
// those.
pub fn are_alike(before: [Entry], after: [Entry], screens: [Project]) -> Bool {
  has_renamed = screens.any(project => {
    project.any((id, it) => it.is_folder() and screens[0].get(id)?.name != some(it.name))
  })

  before == after or (has_renamed and before.map(without_old_names) == after.map(without_old_names))
}

pub fn without_old_names(take entry: Entry) -> Entry {
  for edit difference in entry.differences {
    if difference is :folder(from, to) {
      plain = if entry.note is none { from } else { to }
      difference = :folder("{plain.split_text(" / ").list().size} levels", to)
    }
  }

  Entry { ..entry, note: none }
}

fn Model.as_last_seen(self, id: Str) -> Item? {
  last = @last_screen(id, @screens.size)
  var seen = @screens[last].get(id)
  for own in @own_steps.filter(it => it.id == id and it.screen > last) {
    if seen is some(known) and @screens[own.screen].get(id) is some(now) {
      seen = after_own_edit(known, @last_version(id, own.screen - 1), now)
    }
  }

  seen
}

// Returns the items that had no entry on `screen`, which is up to date, and that have sat still in
// a folder whose move was marked there.
fn Model.passengers(self, screen: Report, shown: [Text], ids: [Text]) -> List<Text> {
  moved = screen.entries.filter(entry => {
    shown.has(entry.id) and entry.differences.any(it => it is :folder(_, _))
  })

  ids.filter(id => {
    trails = @screens[@last_screen(id, @screens.size)..].map(project => trail_in(project, id))
    depth = trails[0].find_where(above => moved.any(it => it.id == above)) else return false
    trails.all(it => it.starts_with(trails[0][..depth + 1]))
      and not screen.entries.any(it => it.id == id)
  })
}

// ## The runs

// These are positions in the list from `set_up`. There are few, so that edits often undo each
// other.
pub type AnyFolder = Int where 0 <= it <= 4
pub type AnyItem = Int where 1 <= it <= 8

pub type Step =
  | rename(AnyItem, Bool)
  | name_after(AnyItem, AnyItem)  // The first takes the name that the second began with.
  | set_status(AnyItem, Status)
  | assign(AnyItem, Holder)
  | move(AnyItem, AnyFolder)
  | delete_or_restore(AnyItem)
  | choose(AnyFolder, Choice?)
  | set_switch(Bool)
  | mark(screens_ago: ScreensAgo, Pick)
  | edit_as(is_reader: Bool)  // A colleague makes the edits until this says otherwise.

// The position of the item that a step edits.
pub fn Step.subject(self) -> AnyItem? {
  match self {
    :rename(i, _)
      | :name_after(i, _)
      | :set_status(i, _)
      | :assign(i, _)
      | :move(i, _)
      | :delete_or_restore(i) => i
    else => none
  }
}

pub type Holder = nobody | reader | colleague

pub type Pick = all | all_but(AnyItem) | only(AnyItem)

pub fn Pick.has(self, ids: [Text], id: Str) -> Bool {
  match self {
    :all => true
    :all_but(i) => ids[i] != id
    :only(i) => ids[i] == id
  }
}

pub type ScreensAgo = Int where 0 <= it <= 3
pub type Steps = List<Step> where 20 <= it.size <= 30

pub fn set_up(ann: TestClient) -> List<Text> {
  (a, b) = (add_folder(ann, "A"), add_folder(ann, "B"))
  c = add_folder(ann, "C", a)
  (d, unborn) = (add_folder(ann, "D", c), add_task(ann, "Unborn", c))
  remove(ann, unborn)  // To someone who joins after this, restoring it adds it.
  (in_b, in_c, in_d) =
    (add_task(ann, "In B", b), add_task(ann, "In C", c), add_task(ann, "In D", d))
  [root_id, a, b, c, d, in_b, in_c, in_d, unborn]
}

pub fn project_for(member: TestClient) -> Project {
  Map.of(member.send(Server.outline.list()), it => (it.id, it.item))
}

pub fn make_edit(by: TestClient, first: Project, now: Project, ids: [Text], step: Step) {
  match step {
    :rename(i, is_x) if now.has(ids[i]) => rename_to(by, ids[i], if is_x { "X" } else { "Y" })
    :name_after(i, other) if now.has(ids[i]) and first.get(ids[other]) is some(it) => {
      rename_to(by, ids[i], it.name)
    }
    :set_status(i, status) if now.has(ids[i]) => set_to(by, ids[i], status)
    :move(i, to) if now.has(ids[i]) => move_to(by, ids[i], ids[to])
    :delete_or_restore(i) if now.has(ids[i]) => remove(by, ids[i])
    :delete_or_restore(i) => restore(by, ids[i])
    else => {}
  }
}

test "every report matches the model's" (steps: Steps) with scenarios {
  set_time_limit(5m)
  compare_over(steps)
}

// Generated lists start out simple, and a quick run of them seldom has an edit race a catch-up.
test "and does so through a long, busy run" with scenarios {
  set_time_limit(5m)
  compare_over(busy_run(each(1..=8)))
}

test "and through many moves that are marked one at a time" with scenarios {
  set_time_limit(5m)
  compare_over(restless_run(each(1..=8)))
}

test "and through tasks that change hands, mostly out of sight" with scenarios {
  set_time_limit(5m)
  compare_over(assigning_run(each(1..=16)))
}

test "and when the reader makes some of the edits" with scenarios {
  set_time_limit(5m)
  compare_over(shared_run(each(1..=24)))
}

test "and when they restore what a colleague has deleted" with scenarios {
  set_time_limit(5m)
  compare_over(restoring_run(each(1..=8)))
}

// The other runs seldom edit an item, delete it, mark that and restore it.
pub fn restoring_run(seed: Int) -> List<Step> {
  var rng = random.new(u64(seed) + 2000), steps = List<Step>()
  for step in shared_run(seed)[..40] {
    steps.push(step)
    if step.subject() is some(i) and rng.below(2) == 0 {
      steps += [
        :edit_as(false),
        :delete_or_restore(i),
        :mark(0, if rng.below(2) == 0 { :all } else { :only(i) }),
        :edit_as(rng.below(4) > 0),
        :delete_or_restore(i),
        :edit_as(false),
      ]
    }
  }

  steps
}

pub fn shared_run(seed: Int) -> List<Step> {
  plain = match seed % 3 {
    0 => busy_run(seed)
    1 => restless_run(seed)
    else => assigning_run(seed)
  }

  shared(plain, seed)
}

// One of the other runs, with each edit made by either the reader or their colleague.
pub fn shared(plain: [Step], seed: Int) -> List<Step> {
  var rng = random.new(u64(seed) + 1000), steps: List<Step> = [:choose(1 + rng.below(4), :ignore)]
  for step in plain[..60] {
    if step.subject() is not none and rng.below(2) == 0 {
      steps += [:edit_as(true), step, :edit_as(false)]
    } else {
      steps.push(step)
    }
  }

  steps
}

pub fn assigning_run(seed: Int) -> List<Step> {
  var rng = random.new(u64(seed)), steps: List<Step> = [:choose(rng.below(4), :ignore)]
  for _ in 0..80 {
    (item_at, task_at, folder_at) = (1 + rng.below(8), 5 + rng.below(4), rng.below(5))
    steps.push(match rng.below(16) {
      0..=3 => :assign(task_at, Holder.all[rng.below(3)])
      4 => :set_status(task_at, Status.all[rng.below(2)])
      5..=7 => :move(item_at, folder_at)
      8 => :delete_or_restore(task_at)
      9 => :delete_or_restore(8)
      10 => :choose(folder_at, Choice.all.get(rng.below(3)))
      11 => :set_switch(rng.below(3) > 0)
      12 | 13 => :mark(rng.below(4), :only(item_at))
      else => :mark(rng.below(2), :all)
    })
  }

  steps
}

pub fn busy_run(seed: Int) -> List<Step> {
  var rng = random.new(u64(seed)), steps = List<Step>()
  for _ in 0..250 {
    (item_at, folder_at, is_heads) = (1 + rng.below(8), rng.below(5), rng.below(2) == 0)
    steps.push(match rng.below(9) {
      0 => :rename(item_at, is_heads)
      1 => :set_status(item_at, if is_heads { :done } else { :to_do })
      2 | 3 => :move(item_at, folder_at)
      4 => :delete_or_restore(item_at)
      5 | 6 => :choose(folder_at, Choice.all.get(rng.below(3)))
      else => :mark(rng.below(4), if is_heads { :all_but(item_at) } else { :all })
    })
  }

  steps
}

// Mostly moves, whose entries are marked one at a time, so that marked and unmarked ones overlap.
pub fn restless_run(seed: Int) -> List<Step> {
  var rng = random.new(u64(seed)), steps = List<Step>()
  for _ in 0..60 {
    (item_at, folder_at, moved_at) = (1 + rng.below(8), rng.below(5), 1 + rng.below(4))
    steps.push(match rng.below(10) {
      0..=2 => :move(moved_at, folder_at)
      3..=5 => :move(item_at, folder_at)
      6 => :choose(folder_at, Choice.all.get(rng.below(3)))
      7 => :mark(rng.below(4), :only(item_at))
      else => :mark(rng.below(4), :only(moved_at))
    })
  }

  steps
}

fn compare_over(steps: [Step]) {
  play(() => {
    (ann, ann_id) = invited("ann", :editor)
    (ids, (bo, bo_id)) = (set_up(ann), invited("bo", :editor))
    var now = project_for(bo), reports: List<Report> = [report_for(bo)]
    unborn = bo.send(Server.outline.details(ids[8])).snapshot
    var model = Model {
      reader: bo_id,
      screens: [now],
      first: Map.of([unborn], it => (it.id, it.item)),
    }

    var settled = List<Text>(), is_own = false
    for step in steps {
      by = if is_own { bo } else { ann }
      match step {
        :edit_as(is_reader) => {
          is_own = is_reader
          continue
        }
        :choose(i, choice) if i == 0 or now.has(ids[i]) => {
          set_choice(bo, ids[i], choice)
          if choice is some(made) {
            model.chosen[ids[i]] = made
          } else {
            _ = model.chosen.swap_remove(ids[i])
          }
        }
        :set_switch(is_on) => {
          set_switch(bo, is_on)
          model.is_on = is_on
        }
        :assign(i, holder) if now.get(ids[i])?.kind is some(:task(_)) => match holder {
          :nobody => give_to(by, ids[i], none)
          :reader => give_to(by, ids[i], bo_id)
          :colleague => give_to(by, ids[i], ann_id)
        }
        :mark(screens_ago, pick) => {
          screen = max(0, reports.size - 1 - screens_ago)
          shown = reports[screen].entries.map(it => it.id).filter(id => pick.has(ids, id))
          bo.send(Server.catch_up.mark_seen(reports[screen].revision, shown))
          latest = reports[reports.size - 1]
          model.check_nothing_hidden(reports[screen], shown, latest, report_for(bo))
          if reports[screen] == latest { settled += model.passengers(latest, shown, ids) }
          model.mark(screen, shown, ids)
        }
        // Some edits are mistakes, such as moving a folder into itself.
        else => make_edit(by, model.screens[0], now, ids, step) catch refusal {
          expect refusal.kind is :invalid
        }
      }

      earlier = replace(edit now, project_for(bo))
      report = report_for(bo)

      // What a marked move carried neither enters nor leaves until it's moved again.
      settled.retain(id => trail_in(now, id) == trail_in(earlier, id))
      expect not report.entries.any(it => settled.has(it.id) and it.effect is :entered | :left)

      if is_own and step.subject() is some(i) and now.get(ids[i]) != earlier.get(ids[i]) {
        model.own_steps.push(OwnStep {
          id: ids[i],
          screen: model.screens.size,
          caught_up: model.caught_up,
        })
      }

      model.screens.push(now)
      model.check(ids, report)
      reports.push(report)
    }
  })
}
