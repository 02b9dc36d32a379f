// Compares the server with a plain model, over generated edits, choices and catch-ups. The model
// has no history and no revisions. It keeps a whole copy of the project for each screen that was
// shown.
import random
import server/scenarios { TestClient }
import ../share/choices { Choice }
import ../share/item { Item, Status, root_id }
import ../share/snapshot { Difference }
import ./catch_up { Report, report_for }
import ./items { add_folder, add_task, give_to, move_to, remove, rename_to, set_to }
import ./main { play }
import ./outline
import ./people { invited }
import ./watching { set_choice, set_switch }

pub type Project = Map<Text, Item>

// An item's id and then its folders', out to the root. It's empty if the item doesn't exist.
pub type Trail = List<Text>

pub fn trail_in(project: Project, id: Str) -> Trail {
  if id == root_id { return [id] }
  found = project.get(id) else return []
  [Text(id)] + trail_in(project, found.folder_id)
}

// `listed` has the items that had an entry then, and `swept` those of them that were listed as
// entering or leaving with this folder.
data MarkedMove {
  folder: Text,
  screen: Int,
  listed: List<Text>,
  swept: List<Text>,
  chosen: Map<Text, Choice>,
}

data Model {
  reader: Text,
  screens: List<Project>,
  last_read: Map<Text, Int> = Map(),  // by item id, a position in `screens`
  caught_up: Int = 0,                 // the latest screen on which nothing was left unread
  chosen: Map<Text, Choice> = Map(),
  is_on: Bool = true,  // "Always report my tasks"
  moves: List<MarkedMove> = [],
}

fn Model.watches(self, trail: [Text]) -> Bool { is_chosen(@chosen, trail) }

fn is_chosen(chosen: Map<Text, Choice>, trail: [Text]) -> Bool {
  for id in trail {
    if chosen.get(id) is some(choice) { return choice is :watch }
  }

  not trail.is_empty()
}

fn Model.always_reports(self, version: Item?) -> Bool {
  @is_on and version is some(found) and found.assignee == some(@reader)
}

fn Model.last_screen(self, id: Str) -> Int { @last_read.get(id) else 0 }

// Where they know an item to be on `screen`, if they saw it on `start`. This follows the server,
// so as to pin down the cases that NOTES.md leaves open. judge.tests says whether that's right.
fn Model.known_trail(self, id: Str, start: Int, screen: Int) -> Trail {
  var known = trail_in(@screens[start], id)
  for move in @moves.filter(it => start < it.screen <= screen).sorted_by(it => it.screen) {
    depth = known.find(move.folder) else continue
    moved = known[..depth] + trail_in(@screens[move.screen], move.folder)
    if Set.of(moved).size < moved.size { continue }

    actual = trail_in(@screens[move.screen], id)
    is_covered = actual.has(move.folder)
      and not move.listed.has(id)
      and [@watches(known), @watches(actual)].has(@watches(moved))
    is_old_news = [copy actual, trail_in(@screens[screen], id)].any(
      it => it.starts_with(known[..depth + 1])
    ) and is_chosen(move.chosen, moved) == is_chosen(move.chosen, known)
    if is_covered or (is_old_news and not move.swept.has(id)) { known = moved }
  }

  known
}

// An item is compared with how they last saw it, unless it has since been added out of their sight.
fn Model.start(self, id: Str, screen: Int) -> Int {
  last = @last_screen(id)
  was_added_unseen = last < @caught_up < screen
    and not @screens[last].has(id)
    and not @watches(@known_trail(id, @caught_up, screen))
    and (@watches(trail_in(@screens[screen], id))
      or not @always_reports(@screens[@caught_up].get(id)))
  if was_added_unseen { @caught_up } else { last }
}

fn Model.baseline(self, id: Str, screen: Int) -> Item? { @screens[@start(id, screen)].get(id) }

fn Model.effect(self, id: Str, screen: Int) -> Effect? {
  if @last_screen(id) >= screen { return none }

  (then, now) = (@baseline(id, screen), @screens[screen].get(id))
  known = @known_trail(id, @start(id, screen), screen)
  match (@watches(known), @watches(trail_in(@screens[screen], id))) {
    (false, false) if then == now or not (@always_reports(then) or @always_reports(now)) => none
    (false, false) => if then is none { :added } else if now is none { :deleted } else { :changed }
    (false, true) => if then is none { :added } else { :entered }
    (true, false) => if now is none { :deleted } else { :left }
    (true, true) => if then == now { none } else { :changed }
  }
}

fn Model.has_crossed(self, id: Str, screen: Int) -> Bool {
  @effect(id, screen) is some(:entered | :left)
}

fn Model.mark(edit self, screen: Int, shown: [Text], ids: [Text]) {
  project = copy @screens[screen]
  moved = shown.filter(id => {
    last = @screens[@last_screen(id)].get(id)
    @last_screen(id) < screen
      and project.get(id) is some(now)
      and (@has_crossed(id, screen) or (last is some(then) and then.folder_id != now.folder_id))
  })

  effects = moved.map(id => @effect(id, screen))
  for id in shown { @last_read[id] = max(screen, @last_screen(id)) }

  listed = ids.filter(id => @effect(id, screen) is not none)
  earlier = copy self
  for i, folder in moved {
    swept = listed.filter(id => {
      (known, actual) =
        (earlier.known_trail(id, earlier.start(id, screen), screen), trail_in(project, id))
      sat_still = known.find(folder) is some(depth) and actual.starts_with(known[..depth + 1])
      earlier.has_crossed(id, screen) and (sat_still or earlier.effect(id, screen) == effects[i])
    })

    @moves.push(MarkedMove { folder, screen, listed, swept, chosen: @chosen })
  }

  if listed.is_empty() { @caught_up = max(@caught_up, screen) }
}

fn Model.check(self, ids: [Text], report: Report) {
  screen = @screens.size - 1
  for id in ids[1..] {
    entry = report.entries.first_where(it => it.id == id)
    expect entry?.effect == @effect(id, screen)
    if entry is some(listed) and listed.effect is :changed | :entered | :left {
      (was, current) = (@baseline(id, screen) else never, @screens[screen].get(id) else never)
      var values = List<Difference>()
      if was.name != current.name { values.push(:name(was.name, current.name)) }
      if was.kind is :task(from) and current.kind is :task(to) and from != to {
        values.push(:status(from, to))
      }

      if was.assignee != current.assignee { values.push(:assignee(was.assignee, current.assignee)) }
      expect listed.differences.filter(it => it is not :folder(_, _)) == values
      expect listed.differences.any(it => it is :folder(_, _))
        == (was.folder_id != current.folder_id or listed.effect is not :changed)
    }
  }
}

// ## The harms, which are checked without the model's rules

// Marking takes away no other entry for an edited item. On a list that's up to date, it leaves
// every other entry just as it was.
fn Model.check_nothing_hidden(self, screen: Report, shown: [Text], before: Report, after: Report) {
  others = before.entries.filter(it => not shown.has(it.id))
  if screen.revision == before.revision { expect after.entries == others }
  for entry in others {
    is_edited = @screens[@last_screen(entry.id)].get(entry.id) != @screens.last()?.get(entry.id)
    expect not is_edited or after.entries.any(it => it.id == entry.id)
  }
}

// Returns the items that had no entry on `screen`, which is up to date, and that have sat still in
// a folder whose move was marked there.
fn Model.passengers(self, screen: Report, shown: [Text], ids: [Text]) -> List<Text> {
  moved = screen.entries.filter(entry => {
    shown.has(entry.id) and entry.differences.any(it => it is :folder(_, _))
  })

  ids.filter(id => {
    trails = @screens[@last_screen(id)..].map(project => trail_in(project, id))
    depth = trails[0].find_where(above => moved.any(it => it.id == above)) else return false
    trails.all(it => it.starts_with(trails[0][..depth + 1]))
      and not screen.entries.any(it => it.id == id)
  })
}

// ## The runs

// These are positions in the list from `set_up`. There are few, so that edits often undo each
// other.
pub type AnyFolder = Int where 0 <= it <= 4
pub type AnyItem = Int where 1 <= it <= 8

pub type Step =
  | rename(AnyItem, Bool)
  | name_after(AnyItem, AnyItem)  // The first takes the name that the second began with.
  | set_status(AnyItem, Status)
  | assign(AnyItem, Holder)
  | move(AnyItem, AnyFolder)
  | delete_or_restore(AnyItem)
  | choose(AnyFolder, Choice?)
  | set_switch(Bool)
  | mark(screens_ago: ScreensAgo, Pick)

pub type Holder = nobody | reader | colleague

pub type Pick = all | all_but(AnyItem) | only(AnyItem)

pub fn Pick.has(self, ids: [Text], id: Str) -> Bool {
  match self {
    :all => true
    :all_but(i) => ids[i] != id
    :only(i) => ids[i] == id
  }
}

pub type ScreensAgo = Int where 0 <= it <= 3
pub type Steps = List<Step> where 20 <= it.size <= 30

fn set_up(ann: TestClient) -> List<Text> {
  (a, b) = (add_folder(ann, "A"), add_folder(ann, "B"))
  c = add_folder(ann, "C", a)
  (d, unborn) = (add_folder(ann, "D", c), add_task(ann, "Unborn", c))
  remove(ann, unborn)  // To someone who joins after this, restoring it adds it.
  (in_b, in_c, in_d) =
    (add_task(ann, "In B", b), add_task(ann, "In C", c), add_task(ann, "In D", d))
  [root_id, a, b, c, d, in_b, in_c, in_d, unborn]
}

fn project_for(member: TestClient) -> Project {
  Map.of(member.send(Server.outline.list()), it => (it.id, it.item))
}

fn make_edit(ann: TestClient, first: Project, now: Project, ids: [Text], step: Step) {
  match step {
    :rename(i, is_x) if now.has(ids[i]) => rename_to(ann, ids[i], if is_x { "X" } else { "Y" })
    :name_after(i, other) if now.has(ids[i]) and first.get(ids[other]) is some(it) => {
      rename_to(ann, ids[i], it.name)
    }
    :set_status(i, status) if now.has(ids[i]) => set_to(ann, ids[i], status)
    :move(i, to) if now.has(ids[i]) => move_to(ann, ids[i], ids[to])
    :delete_or_restore(i) if now.has(ids[i]) => remove(ann, ids[i])
    :delete_or_restore(i) => ann.send(Server.items.restore(ids[i]))
    else => {}
  }
}

test "every report matches the model's" (steps: Steps) with scenarios {
  set_time_limit(5m)
  compare_over(steps)
}

// Generated lists start out simple, and a quick run of them seldom has an edit race a catch-up.
test "and does so through a long, busy run" with scenarios {
  set_time_limit(5m)
  compare_over(busy_run(each(1..=8)))
}

test "and through many moves that are marked one at a time" with scenarios {
  set_time_limit(5m)
  compare_over(restless_run(each(1..=8)))
}

test "and through tasks that change hands, mostly out of sight" with scenarios {
  set_time_limit(5m)
  compare_over(assigning_run(each(1..=16)))
}

pub fn assigning_run(seed: Int) -> List<Step> {
  var rng = random.new(u64(seed)), steps: List<Step> = [:choose(rng.below(4), :ignore)]
  for _ in 0..80 {
    (item_at, task_at, folder_at) = (1 + rng.below(8), 5 + rng.below(4), rng.below(5))
    steps.push(match rng.below(16) {
      0..=3 => :assign(task_at, Holder.all[rng.below(3)])
      4 => :set_status(task_at, Status.all[rng.below(2)])
      5..=7 => :move(item_at, folder_at)
      8 => :delete_or_restore(task_at)
      9 => :delete_or_restore(8)
      10 => :choose(folder_at, Choice.all.get(rng.below(3)))
      11 => :set_switch(rng.below(3) > 0)
      12 | 13 => :mark(rng.below(4), :only(item_at))
      else => :mark(rng.below(2), :all)
    })
  }

  steps
}

pub fn busy_run(seed: Int) -> List<Step> {
  var rng = random.new(u64(seed)), steps = List<Step>()
  for _ in 0..250 {
    (item_at, folder_at, is_heads) = (1 + rng.below(8), rng.below(5), rng.below(2) == 0)
    steps.push(match rng.below(9) {
      0 => :rename(item_at, is_heads)
      1 => :set_status(item_at, if is_heads { :done } else { :to_do })
      2 | 3 => :move(item_at, folder_at)
      4 => :delete_or_restore(item_at)
      5 | 6 => :choose(folder_at, Choice.all.get(rng.below(3)))
      else => :mark(rng.below(4), if is_heads { :all_but(item_at) } else { :all })
    })
  }

  steps
}

// Mostly moves, whose entries are marked one at a time, so that marked and unmarked ones overlap.
pub fn restless_run(seed: Int) -> List<Step> {
  var rng = random.new(u64(seed)), steps = List<Step>()
  for _ in 0..60 {
    (item_at, folder_at, moved_at) = (1 + rng.below(8), rng.below(5), 1 + rng.below(4))
    steps.push(match rng.below(10) {
      0..=2 => :move(moved_at, folder_at)
      3..=5 => :move(item_at, folder_at)
      6 => :choose(folder_at, Choice.all.get(rng.below(3)))
      7 => :mark(rng.below(4), :only(item_at))
      else => :mark(rng.below(4), :only(moved_at))
    })
  }

  steps
}

fn compare_over(steps: [Step]) {
  play(() => {
    (ann, ann_id) = invited("ann", :editor)
    (ids, (bo, bo_id)) = (set_up(ann), invited("bo"))
    var now = project_for(bo), reports: List<Report> = [report_for(bo)]
    var model = Model { reader: bo_id, screens: [now] }, settled = List<Text>()
    for step in steps {
      match step {
        :choose(i, choice) if i == 0 or now.has(ids[i]) => {
          set_choice(bo, ids[i], choice)
          if choice is some(made) {
            model.chosen[ids[i]] = made
          } else {
            _ = model.chosen.swap_remove(ids[i])
          }
        }
        :set_switch(is_on) => {
          set_switch(bo, is_on)
          model.is_on = is_on
        }
        :assign(i, holder) if now.get(ids[i])?.kind is some(:task(_)) => match holder {
          :nobody => give_to(ann, ids[i], none)
          :reader => give_to(ann, ids[i], bo_id)
          :colleague => give_to(ann, ids[i], ann_id)
        }
        :mark(screens_ago, pick) => {
          screen = max(0, reports.size - 1 - screens_ago)
          shown = reports[screen].entries.map(it => it.id).filter(id => pick.has(ids, id))
          bo.send(Server.catch_up.mark_seen(reports[screen].revision, shown))
          latest = reports[reports.size - 1]
          model.check_nothing_hidden(reports[screen], shown, latest, report_for(bo))
          if reports[screen] == latest { settled += model.passengers(latest, shown, ids) }
          model.mark(screen, shown, ids)
        }
        // Some edits are mistakes, such as moving a folder into itself.
        else => make_edit(ann, model.screens[0], now, ids, step) catch refusal {
          expect refusal.kind is :invalid
        }
      }

      earlier = replace(edit now, project_for(bo))
      report = report_for(bo)

      // What a marked move carried neither enters nor leaves until it's moved again.
      settled.retain(id => trail_in(now, id) == trail_in(earlier, id))
      expect not report.entries.any(it => settled.has(it.id) and it.effect is :entered | :left)

      model.screens.push(now)
      model.check(ids, report)
      reports.push(report)
    }
  })
}
