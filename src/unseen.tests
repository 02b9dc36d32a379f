// Compares the server with a plain model, over generated edits, choices and catch-ups. The model
// has no history and no revisions. It keeps a whole copy of the project for each screen that was
// shown.
import random
import server/scenarios { TestClient }
import ../share/choices { Choice }
import ../share/item { Item, Status, root_id }
import ../share/snapshot { Difference }
import ./account { joined }
import ./catch_up { Report, report_for }
import ./items { add_folder, add_task, editor, move_to, remove, rename_to, set_to }
import ./main { play }
import ./outline
import ./watching { set_choice }

type Project = Map<Text, Item>

data Model {
  screens: List<Project>,
  last_read: Map<Text, Int> = Map(),  // by item id, a position in `screens`
  caught_up: Int = 0,                 // the latest screen on which nothing was left unread
  chosen: Map<Text, Choice> = Map(),
}

fn Model.watches(self, project: Project, id: Str) -> Bool {
  if id != root_id and not project.has(id) { return false }
  if @chosen.get(id) is some(choice) { return choice is :watch }
  @watches(project, project.get(id)?.folder_id else return true)
}

// An item is compared with how they last saw it, unless it has since been added out of their sight.
fn Model.baseline(self, id: Str) -> Project {
  last = @last_read.get(id) else 0
  was_added_unseen = not @screens[last].has(id) and not @watches(@screens[@caught_up], id)
  @screens[if was_added_unseen { max(last, @caught_up) } else { last }]
}

fn Model.mark(edit self, screen: Int, shown: [Text], ids: [Text]) {
  for id in shown { @last_read[id] = max(screen, @last_read.get(id) else 0) }
  is_all_read =
    ids.all(id => (@last_read.get(id) else 0) >= screen or @effect(@screens[screen], id) is none)
  if is_all_read { @caught_up = max(@caught_up, screen) }
}

fn Model.effect(self, now: Project, id: Str) -> Effect? {
  then = @baseline(id)
  match (@watches(then, id), @watches(now, id)) {
    (false, false) => none
    (false, true) => if then.has(id) { :entered } else { :added }
    (true, false) => if now.has(id) { :left } else { :deleted }
    (true, true) => if then.get(id) == now.get(id) { none } else { :changed }
  }
}

fn Model.check(self, now: Project, ids: [Text], report: Report) {
  for id in ids[1..] {
    entry = report.entries.first_where(it => it.id == id)
    expect entry?.effect == @effect(now, id)
    if entry is some(listed) and listed.effect is :changed | :entered | :left {
      (was, current) = (@baseline(id).get(id) else never, now.get(id) else never)
      var values = List<Difference>()
      if was.name != current.name { values.push(:name(was.name, current.name)) }
      if was.kind is :task(from) and current.kind is :task(to) and from != to {
        values.push(:status(from, to))
      }

      expect listed.differences.filter(it => it is not :folder(_, _)) == values
      expect listed.differences.any(it => it is :folder(_, _))
        == (was.folder_id != current.folder_id or listed.effect is not :changed)
    }
  }
}

// These are positions in the list from `set_up`. There are few, so that edits often undo each
// other.
type AnyFolder = Int where 0 <= it <= 3
type AnyItem = Int where 1 <= it <= 6

type Step =
  | rename(AnyItem, Bool)
  | set_status(AnyItem, Status)
  | move(AnyItem, AnyFolder)
  | delete_or_restore(AnyItem)
  | choose(AnyFolder, Choice?)
  | mark(screens_ago: ScreensAgo, except: AnyItem?)

type ScreensAgo = Int where 0 <= it <= 3
type Steps = List<Step> where 20 <= it.size <= 30

fn set_up(ann: TestClient) -> List<Text> {
  (a, b) = (add_folder(ann, "A"), add_folder(ann, "B"))
  c = add_folder(ann, "C", a)
  unborn = add_task(ann, "Unborn", c)
  remove(ann, unborn)  // To someone who joins after this, restoring it adds it.
  [root_id, a, b, c, add_task(ann, "In B", b), add_task(ann, "In C", c), unborn]
}

fn project_for(member: TestClient) -> Project {
  Map.of(member.send(Server.outline.list()), it => (it.id, it.item))
}

fn make_edit(ann: TestClient, now: Project, ids: [Text], step: Step) {
  match step {
    :rename(i, is_x) if now.has(ids[i]) => rename_to(ann, ids[i], if is_x { "X" } else { "Y" })
    :set_status(i, status) if now.has(ids[i]) => set_to(ann, ids[i], status)
    :move(i, to) if now.has(ids[i]) => move_to(ann, ids[i], ids[to])
    :delete_or_restore(i) if now.has(ids[i]) => remove(ann, ids[i])
    :delete_or_restore(i) => ann.send(Server.items.restore(ids[i]))
    else => {}
  }
}

test "every report matches the model's" (steps: Steps) with scenarios {
  set_time_limit(5m)
  compare_over(steps)
}

// Generated lists start out simple, and a quick run of them seldom has an edit race a catch-up.
test "and does so through a long, busy run" with scenarios {
  set_time_limit(5m)
  compare_over(busy_run(each(1..=8)))
}

fn busy_run(seed: Int) -> List<Step> {
  var rng = random.new(u64(seed)), steps = List<Step>()
  for _ in 0..250 {
    (item_at, folder_at, is_heads) = (1 + rng.below(6), rng.below(4), rng.below(2) == 0)
    steps.push(match rng.below(9) {
      0 => :rename(item_at, is_heads)
      1 => :set_status(item_at, if is_heads { :done } else { :to_do })
      2 | 3 => :move(item_at, folder_at)
      4 => :delete_or_restore(item_at)
      5 | 6 => :choose(folder_at, Choice.all.get(rng.below(3)))
      else => :mark(rng.below(4), if is_heads { item_at } else { none })
    })
  }

  steps
}

fn compare_over(steps: [Step]) {
  play(() => {
    ann = editor("ann")
    (ids, bo) = (set_up(ann), joined("bo"))
    var now = project_for(bo), reports: List<Report> = [report_for(bo)]
    var model = Model { screens: [now] }
    for step in steps {
      match step {
        :choose(i, choice) if i == 0 or now.has(ids[i]) => {
          set_choice(bo, ids[i], choice)
          if choice is some(made) {
            model.chosen[ids[i]] = made
          } else {
            _ = model.chosen.swap_remove(ids[i])
          }
        }
        :mark(screens_ago, except) => {
          screen = max(0, reports.size - 1 - screens_ago)
          shown = reports[screen].entries.map(it => it.id).filter(id => id != ids[except else 0])
          bo.send(Server.catch_up.mark_seen(reports[screen].revision, shown))
          model.mark(screen, shown, ids)
        }
        // Some edits are mistakes, such as moving a folder into itself.
        else => make_edit(ann, now, ids, step) catch refusal { expect refusal.kind is :invalid }
      }

      now = project_for(bo)
      report = report_for(bo)
      model.check(now, ids, report)
      model.screens.push(now)
      reports.push(report)
    }
  })
}
