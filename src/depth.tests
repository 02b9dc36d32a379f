import calls { Edit, Seen }
import error
import random
import tasks
import server/scenarios
import ../share/item { Item, Name, root_id }
import ./drawn/project { Project, trail_in }
import ./helpers/edits { add_folder, add_task, current, move_to, nest, remove, restore, too_deep }
import ./helpers/office { Annex, Office, office_and_annex }
import ./helpers/reports { report_for }
import ./helpers/transactions { tx_of }
import ./items
import ./main { play }
import ./state { State }

test "a folder at level 20 takes a task, but no folder" with scenarios {
  play(() => {
    (Office { ann, logo, .. }, Annex { archive, .. }) = office_and_annex()
    levels = nest(ann)
    _ = add_task(ann, "Deep", levels[20])
    move_to(ann, logo, levels[20])
    expect add_folder(ann, "L21", levels[20]) fails e and e.message == too_deep
    expect move_to(ann, archive, levels[20]) fails e and e.message == too_deep
  })
}

test "a move is refused if a folder inside would go too deep" with scenarios {
  play(() => {
    (Office { ann, maya, sprint, .. }, _) = office_and_annex()
    (levels, report) = (nest(ann), report_for(maya))
    expect move_to(ann, sprint, levels[19]) fails e and e.message == too_deep
    expect report_for(maya) == report and not report.entries.any(it => it.id == sprint)
    move_to(ann, sprint, levels[18])
    expect current(ann, sprint).folder_id == levels[18]
  })
}

test "a folder isn't restored while its place is too deep" with scenarios {
  play(() => {
    (Office { ann, .. }, Annex { archive, .. }) = office_and_annex()
    levels = nest(ann)
    remove(ann, levels[20])
    move_to(ann, levels[1], archive)
    expect restore(ann, levels[20]) fails e and e.message == too_deep
    move_to(ann, levels[1], root_id)
    restore(ann, levels[20])
    expect current(ann, levels[20]).folder_id == levels[19]
  })
}

test "of a move and an addition that together would go too deep, just one succeeds" with scenarios {
  set_time_limit(2m)
  play(() => {
    (Office { ann, tom, website, sprint, .. }, Annex { extras, .. }) = office_and_annex()
    levels = nest(ann)
    simulate(only: [], () => {
      replies = tasks.map_index(2, i => if i == 0 {
        ann.post_call(Server.items.move(sprint, Seen.of(website), levels[18]))
      } else {
        tom.post_call(Server.items.add(extras, :folder, "Fonts"))
      })

      expect replies.count(reply => reply.status() == 200) == 1
      expect replies.count(reply => reply.contains(too_deep)) == 1
    })
  })
}

// ## An older project, which is too deep already

// It has chains of 25, 19, 3 and 1 folders, with a task at the bottom of each.
fn older_project() -> State {
  var db = State {}
  for length in [25, 19, 3, 1] {
    var folder_id = Text(root_id)
    for level in 1..=length + 1 {
      name = Name.of("{level} of {length}") else never
      added = Item { name, folder_id, kind: if level > length { :task(:to_do) } else { :folder } }
      db.save(tx_of("ann"), name, added)
      folder_id = name
    }
  }

  db
}

fn project_in(db: State) -> Project { db.items.all().to_map() }

// Tries an edit that asks for `id` to be `wanted`. It has to work unless a folder would sink.
fn check_edit(
  edit db: State,
  id: Str,
  wanted: Item,
  make: fn(edit State) fails calls.CallError | error.Error,
) {
  (before, revision) = (project_in(db), db.revision)
  var after = copy before
  after[id] = wanted
  would_sink = after.any((other, it) => {
    (was, now) = (trail_in(before, other).size - 1, trail_in(after, other).size - 1)
    it.is_folder() and now > max(was, 20)
  })

  if would_sink {
    expect make(edit db) fails calls.CallError(e) and e.message == too_deep
    expect db.revision == revision
  } else {
    make(edit db)
    expect project_in(db).values().has(wanted)
  }
}

test "an edit is refused just when it would take a folder down below level 20" {
  set_time_limit(2m)
  var rng = random.new(u64(each(1..=20))), db = older_project(), tx = tx_of("ann")
  var deleted = List<(Text, Item)>()
  for step in 0..150 {
    project = project_in(db)
    ids = project.keys()
    (id, other) = (ids[rng.below(ids.size)], ids[rng.below(ids.size)])
    (saved, name) = (project.get(id) else never, Name.of("Step {step}") else never)
    folder_id: Text = if db.has_folder(other) { other } else { root_id }
    match rng.below(6) {
      0 | 1 if not trail_in(project, folder_id).has(id) => {
        check_edit(edit db, id, Item { ..saved, folder_id }, it => {
          items.move(edit it, edit tx, id, Seen.of(saved.folder_id), folder_id)
        })
      }
      2 => check_edit(edit db, "new", Item { ..saved, name, folder_id }, it => {
        _ = items.add(edit it, edit tx, folder_id, saved.kind, name)
      })
      3 => check_edit(edit db, id, Item { ..saved, name }, it => {
        _ = items.rename(edit it, edit tx, id, Edit.of(saved.name, name))
      })
      4 if deleted.pop() is some((gone, was)) => {
        home: Text = if db.has_folder(was.folder_id) { was.folder_id } else { root_id }
        check_edit(edit db, gone, Item { ..was, folder_id: home }, it => {
          items.restore(edit it, edit tx, gone)
        })
      }
      else => if not project.any((_, it) => it.folder_id == id) {
        items.delete(edit db, edit tx, id, Seen.of(saved))
        deleted.push((id, saved))
      }
    }
  }
}
