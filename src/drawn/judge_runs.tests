// Takes drawn steps, and has the judge look at the report after each one. A member may change their
// choices at any time, so each step is also judged under other choices than theirs.
import server/private_rows { Private }
import ../../share/choices { Choice, Choices }
import ../access
import ../bookmark { Bookmark }
import ../catch_up { Entry }
import ../helpers/transactions { tx_of }
import ../outline
import ../state { State }
import ./judge { Complaint, Diary, OwnEdit, Screen, watches }
import ./on_state { bo, entries_in, first_project, step_ids, try_edit }
import ./project { Project, are_alike, trail_in }
import ./steps {
  Step, Steps, assigning_run, busy_run, namesake_run, restless_run, restoring_run, shared,
  shared_run,
}

fn entries_under(take db: State, chosen: Choices, is_on: Bool) -> List<Entry> {
  db.choices.put("bo", Private("bo", chosen))
  db.switches.put("bo", Private("bo", is_on))
  entries_in(db)
}

fn screen_of(db: State) -> Screen {
  project = Map.of(outline.list(bo(), db), it => (it.id, it.item))
  Screen { db: copy db, project, entries: entries_in(db) }
}

// This leaves out which of their edits came before which catch-up.
fn marks_in(db: State) -> Bookmark {
  Bookmark { ..access.own_bookmark(db, bo()), earlier_catch_ups: [] }
}

// What a mark covers goes by the project as it was on the screen, and by today's choices. So this
// also marks a copy of that project, in which no colleague has made an edit since.
fn mark_and_check(edit diary: Diary, edit db: State, screen: Int, shown: List<Text>) {
  var tx = tx_of("bo"), paused = copy diary.screens[screen].db
  (paused.choices, paused.bookmarks) = (copy db.choices, copy db.bookmarks)
  paused.switches = copy db.switches
  (listed, revision) = (entries_in(paused), paused.revision)
  catch_up.mark_seen(bo(), edit paused, edit tx, revision, shown)
  catch_up.mark_seen(bo(), edit db, edit tx, revision, shown)

  // Rule 4: the later edits make no difference to what's marked, and no other entry changes.
  unmarked = listed.filter(it => not shown.has(it.id))
  if marks_in(db) != marks_in(paused) { fail Complaint.marked_later_edit }

  if not are_alike(unmarked, entries_in(paused), diary.screens.map(it => it.project)) {
    fail Complaint.changed_others(unmarked, entries_in(paused))
  }

  diary.record_mark(screen, shown, listed, access.own_choices(db, bo()))
}

// These choices, none at all, these with one folder's turned around, and one folder ignored.
fn choices_near(chosen: Choices, project: Project, folders: [Text]) -> List<Choices> {
  var near: List<Choices> = [copy chosen, Choices()]
  for id in folders {
    var other = copy chosen
    other[id] = if watches(chosen, trail_in(project, id)) { :ignore } else { :watch }
    near.push(other)
    near.push(Map.of([copy id], it => (it, Choice.ignore)))
  }

  near
}

fn judge_run(steps: [Step]) {
  ids = step_ids()
  var db = first_project()
  var diary = Diary { screens: [screen_of(db)] }, is_own = false
  for step in steps {
    if step is :edit_as(is_reader) {
      is_own = is_reader
      continue
    }

    if step is :mark(screens_ago, pick) {
      screen = max(0, diary.screens.size - 1 - screens_ago)
      listed = diary.screens[screen].entries.map(it => it.id)
      mark_and_check(edit diary, edit db, screen, listed.filter(id => pick.has(ids, id)))
    } else {
      try_edit(edit db, ids, step, is_own)
    }

    earlier = copy diary.screens[diary.screens.size - 1].db
    diary.screens.push(screen_of(db))
    var own_edit: OwnEdit? = none
    if step.subject() is some(i) {
      diary.check_bystanders(ids[i], is_own)
      if is_own and db.revision > earlier.revision {
        was = outline.details(bo(), earlier, ids[i]).snapshot.item
        own_edit = OwnEdit { id: ids[i], screen: diary.screens.size - 1, was }
      }
    }

    if own_edit is some(made) { diary.own_edits.push(made) }

    (own, own_switch) = (access.own_choices(db, bo()), access.own_switch(db, bo()))
    near = choices_near(own, diary.now(), ids[..5]).map(it => (it, own_switch))
    for (chosen, is_on) in near + [(own, not own_switch)] {
      diary.is_on = is_on
      entries = entries_under(copy db, chosen, is_on)
      if own_edit is some(made) {
        diary.check_own_edit(made, chosen, entries_under(copy earlier, chosen, is_on), entries)
      }

      if entries.first_where(it => it.authors != ["Cy"]) is some(entry) {
        fail Complaint.told_of_own_edit(entry)
      }

      if entries.first_where(it => not diary.has_no_lost_name(it)) is some(entry) {
        fail Complaint.lost_name(entry)
      }

      expect entries == entries.sorted_by(it => not it.is_yours)
      for id in ids[1..] {
        entry = entries.first_where(it => it.id == id)
        if not diary.is_fair(id, chosen, entry) { fail Complaint.wrong_entry(id, chosen, entry) }
      }
    }
  }
}

fn complaint_in(steps: [Step]) -> Complaint? {
  judge_run(steps) catch Complaint(found) { return found }
  none
}

// A long run is hard to read, so a complaint comes with just the steps that it needs.
fn shortest_complaint(take steps: List<Step>) -> (List<Step>, Complaint)? {
  var found = try complaint_in(steps)
  for size in [32, 8, 1, 1, 1] {
    for i in reverse 0..steps.size / size {
      shorter = steps[..i * size] + steps[(i + 1) * size..]
      found = complaint_in(shorter) else continue
      steps = shorter
    }
  }

  (steps, found)
}

test "reports are fair in generated steps" (steps: Steps) {
  set_time_limit(5m)
  expect complaint_in(steps) == none
}

test "reports are fair in a long, busy run" {
  set_time_limit(5m)
  expect shortest_complaint(busy_run(each(1..=20))) == none
}

test "reports are fair among many moves that are marked one at a time" {
  set_time_limit(5m)
  expect shortest_complaint(restless_run(each(1..=200))) == none
}

test "reports are fair among tasks that change hands" {
  set_time_limit(5m)
  expect shortest_complaint(assigning_run(each(1..=100))) == none
}

test "reports are fair when the reader makes half of the edits" {
  set_time_limit(5m)
  expect shortest_complaint(shared_run(each(1..=90))) == none
}

test "reports are fair when the reader restores what a colleague has deleted" {
  set_time_limit(5m)
  expect shortest_complaint(restoring_run(each(1..=30))) == none
}

test "reports are fair when the reader moves a folder inside one whose marked move was undone" {
  steps: List<Step> = [:move(1, 2), :mark(0, :all), :move(1, 0), :edit_as(true), :move(4, 1)]
  expect complaint_in(steps) == none
}

test "reports are fair when the reader brings in a listed task that was never called new" {
  for steps in never_called_new {
    expect complaint_in([Step.delete_or_restore(8)] + steps) == none
  }
}

const never_called_new: List<List<Step>> = [
  [
    :edit_as(true), :assign(8, :colleague), :edit_as(false), :move(1, 2), :edit_as(true),
    :assign(8, :reader),
  ],
  [
    :choose(1, :ignore), :mark(0, :all), :choose(1, none), :assign(8, :reader), :edit_as(true),
    :move(3, 2), :move(8, 1),
  ],
]

test "reports are fair among folders that take each other's names" {
  set_time_limit(5m)
  expect shortest_complaint(namesake_run(each(1..=40))) == none
}

test "reports are fair when the reader gives folders each other's names" {
  set_time_limit(5m)
  seed = each(1..=40)
  expect shortest_complaint(shared(namesake_run(seed), seed)) == none
}

// A random run seldom takes back just the move that was left unmarked.
test "reports are fair when a move inside a folder is undone, after the folder's was marked" {
  set_time_limit(5m)
  (folder, ignored, detour) = (each(1, 3), each(0..=4), each(0..=4))
  for (inner, home) in [(3, 1), (4, 3), (5, 2), (6, 3), (7, 4)] {
    steps: List<Step> = [
      :choose(ignored, :ignore),
      :move(inner, detour),
      :move(folder, 2),
      :mark(0, :only(folder)),
      :move(inner, home),
      :mark(3, :all),
    ]

    expect shortest_complaint(steps) == none
  }
}
