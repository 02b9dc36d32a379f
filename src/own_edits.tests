// What an editor is told about their own edits, and about colleagues' edits beside them.
import calls { Edit, Seen }
import tasks
import server/backend
import server/scenarios { kill, start }
import ../share/item { Status, root_id }
import ./catch_up
import ./helpers/edits {
  add_folder, add_task, give_to, move_to, remove, rename_to, restore, set_to,
}
import ./helpers/office { Office, office }
import ./helpers/reports { mark_one, news_for, report_for, told }
import ./helpers/transactions { tx_of }
import ./items
import ./main { play }
import ./outline
import ./state

with scenarios

test "your edits are reported to everyone but you, and that outlasts a restart" {
  is_restarted = each(false, true)
  play(() => {
    Office { ann, maya, tom_id, logo, sprint, .. } = office()
    rename_to(ann, logo, "Brand")
    set_to(ann, logo, :done)
    give_to(ann, logo, tom_id)
    move_to(ann, logo, sprint)
    if is_restarted {
      kill()
      start([])
    }

    expect report_for(ann).total == 0 and report_for(ann).caught_up_at is none
    expect told(maya) == [
      "changed Brand, Logo > Brand, To do > Done, Nobody > Tom, Website > Website / Sprint, by Ann",
    ]
    expect ann.send(Server.outline.details(logo)).events.map(it => it.author)
      == ["Ann", "Ann", "Ann", "Ann", "Admin"]
  })
}

test "adding, deleting and restoring count as seen, for an admin too" {
  play(() => {
    Office { admin, ann, tom, website, menu, .. } = office()
    _ = add_task(ann, "Poster", add_folder(ann, "Launch", website))
    remove(ann, menu)
    expect told(ann) == [] and news_for(tom) == ["added Launch", "added Poster", "deleted Menu"]
    restore(ann, menu)
    expect told(ann) == [] and news_for(tom) == ["added Launch", "added Poster"]
    expect news_for(admin) == news_for(tom)
  })
}

test "a colleague's later change starts from what you set" {
  play(() => {
    Office { ann, tom, maya, logo, .. } = office()
    set_to(ann, logo, :done)
    mark_one(tom, logo)
    set_to(tom, logo, :blocked)
    expect told(ann) == ["changed Logo, Done > Blocked, by Tom"] and told(tom) == []
    set_to(tom, logo, :to_do)
    expect told(ann) == ["changed Logo, Done > To do, by Tom"] and told(maya) == []
  })
}

test "a colleague's change to what you added or deleted starts from how you left it" {
  play(() => {
    Office { ann, tom, website, backlog, .. } = office()
    poster = add_task(ann, "Poster", website)
    move_to(tom, poster, backlog)
    expect told(ann) == ["left Poster, Website > Backlog, by Tom"]
    move_to(ann, poster, website)
    remove(tom, poster)
    expect told(ann) == ["deleted Poster, by Tom"]
    restore(ann, poster)
    remove(ann, poster)
    restore(tom, poster)
    expect told(ann) == ["added Poster, by Tom"]
  })
}

test "a task that you assign to yourself is reported once a colleague changes it" {
  play(() => {
    Office { ann, tom, ann_id, tom_id, idea, .. } = office()
    give_to(ann, idea, ann_id)
    expect told(ann) == []
    mark_one(tom, idea)
    set_to(tom, idea, :blocked)
    expect told(ann) == ["changed Idea, To do > Blocked, by Tom"]
    give_to(tom, idea, tom_id)
    expect told(ann) == ["changed Idea, To do > Blocked, you > Tom, by Tom"]
  })
}

test "your edit hides no colleague's change to another value, nor their move of its folder" {
  play(() => {
    Office { ann, tom, backlog, sprint, menu, .. } = office()
    set_to(tom, menu, :blocked)
    rename_to(ann, menu, "Navigation")
    expect told(ann) == ["changed Navigation, To do > Blocked, by Tom"]
    set_to(ann, menu, :done)
    expect told(ann) == []
    move_to(tom, sprint, backlog)
    rename_to(ann, menu, "Links")
    rename_to(ann, sprint, "Sprint 1")
    expect told(ann) == [
      "left Sprint 1, Website > Backlog, by Tom",
      "left Links, Website / Sprint 1 > Backlog / Sprint 1, by Tom",
    ]
  })
}

test "marking an older screen doesn't bring your edit back" {
  play(() => {
    Office { ann, tom, logo, .. } = office()
    set_to(tom, logo, :blocked)
    screen = report_for(ann)
    rename_to(tom, logo, "Brand")
    set_to(ann, logo, :done)
    ann.send(Server.catch_up.mark_seen(screen.revision, [logo]))
    expect told(ann) == ["changed Brand, Logo > Brand, by Tom"]
  })
}

test "restoring a task hides none of a colleague's changes, even if it comes late" {
  play(() => {
    Office { ann, tom, logo, menu, .. } = office()
    set_to(tom, menu, :blocked)
    remove(ann, menu)
    expect told(ann) == []
    restore(ann, menu)
    expect told(ann) == ["changed Menu, To do > Blocked, by Tom"]
    mark_one(ann, menu)

    remove(ann, menu)
    remove(tom, logo)
    mark_one(ann, logo)
    for id in [logo, menu] {
      restore(tom, id)
      set_to(tom, id, :done)
      remove(tom, id)
      restore(ann, id)
    }

    expect told(ann)
      == ["changed Logo, To do > Done, by Tom", "changed Menu, Blocked > Done, by Tom"]
  })
}

test "you aren't told of a move when what you restore goes to the top" {
  play(() => {
    Office { ann, tom, sprint, menu, .. } = office()
    for id in [copy menu, sprint] { remove(tom, id) }
    restore(ann, menu)
    expect told(ann) == ["deleted Sprint, by Tom"]
  })
}

test "an edit that's refused, or that changes nothing, covers nothing" {
  play(() => {
    Office { ann, tom, logo, .. } = office()
    set_to(tom, logo, :blocked)
    expect ann.send(Server.items.set_status(logo, Seen.of(Status.to_do), :done)) fails _
    set_to(ann, logo, :blocked)
    restore(ann, logo)
    expect told(ann) == ["changed Logo, To do > Blocked, by Tom"]
  })
}

test "two editors who change one task at once are each told of just the other's edit" {
  play(() => {
    Office { ann, tom, logo, .. } = office()
    simulate(only: [], () => {
      _ = tasks.map_index(2, i => if i == 0 {
        rename_to(ann, logo, "Brand")
      } else {
        set_to(tom, logo, :blocked)
      })
    })

    expect told(ann) == ["changed Brand, To do > Blocked, by Tom"]
    expect told(tom) == ["changed Brand, Logo > Brand, by Ann"]
  })
}

// No call can make such an edit, so this uses the State.
test "an edit that an earlier build saved is still reported to its author" {
  var db = State {}, tx = tx_of("ann")
  for name in ["Logo", "Menu"] {
    db.save(tx, name, Item { name, folder_id: root_id, kind: :task(:to_do) })
  }

  db.set_name("ann", "Ann")
  items.set_status(edit db, edit tx, "Logo", Seen.of(Status.to_do), :done)
  for key in db.changes.all().keys() {
    _ = db.changes.update(key, change => { change.is_seen_by_author = false })
  }

  ann = backend.fake_user("ann")
  entries = catch_up.report(ann, db).entries
  expect entries.map(it => (it.id, it.differences, it.authors))
    == [("Logo", [:status(:to_do, :done)], ["you"])]
  _ = items.rename(edit db, edit tx, "Menu", Edit.of("Menu", "Navigation"))
  expect catch_up.report(ann, db).entries == entries
}

// ## What a colleague added

test "a colleague's new task stays new when you edit it, and later changes start from yours" {
  play(() => {
    Office { ann, tom, website, sprint, .. } = office()
    poster = add_task(tom, "Poster", website)
    rename_to(ann, poster, "Flyer")
    set_to(ann, poster, :done)
    move_to(ann, poster, sprint)
    expect told(ann) == ["added Flyer, by Tom"]
    remove(ann, poster)
    expect told(ann) == []
    restore(ann, poster)
    expect told(ann) == ["added Flyer, by Tom"]
    set_to(tom, poster, :blocked)
    expect told(ann) == ["added Flyer, Done > Blocked, by Tom"]
    remove(tom, poster)
    expect told(ann) == ["deleted Flyer, by Tom"]
  })
}

test "you're told if a colleague takes back a new task that you'd assigned to yourself" {
  play(() => {
    Office { ann, tom, ann_id, tom_id, backlog, .. } = office()
    fonts = add_task(tom, "Fonts", backlog)
    give_to(ann, fonts, ann_id)
    expect told(ann) == ["added Fonts, by Tom"]
    give_to(tom, fonts, tom_id)
    expect told(ann) == ["changed Fonts, you > Tom, by Tom"]
  })
}

test "what was out of sight when you caught up isn't new for being brought in, then or later" {
  way_in = each("assigned", "moved", "carried")
  play(() => {
    Office { ann, tom, ann_id, website, backlog, logo, .. } = office()
    later = add_folder(tom, "Later", backlog)
    fonts = add_task(tom, "Fonts", later)
    set_to(tom, logo, :done)
    mark_one(ann, logo)
    match way_in {
      "assigned" => give_to(ann, fonts, ann_id)
      "moved" => move_to(ann, fonts, website)
      else => move_to(ann, later, website)
    }

    expect told(ann) == []
    set_to(tom, logo, :blocked)
    mark_one(ann, logo)
    expect told(ann) == []
    set_to(tom, fonts, :blocked)
    expect told(ann) == ["changed Fonts, To do > Blocked, by Tom"]
  })
}

test "a task that's listed as new stays so, if you mark a screen from before you brought it in" {
  play(() => {
    Office { ann, tom, website, backlog, logo, .. } = office()
    fonts = add_task(tom, "Fonts", backlog)
    set_to(tom, logo, :done)
    screen = report_for(ann)
    move_to(ann, fonts, website)
    ann.send(Server.catch_up.mark_seen(screen.revision, [logo]))
    rename_to(ann, fonts, "Type")
    expect told(ann) == ["added Type, by Tom"]
  })
}

test "restoring what a colleague both added and deleted gives no entry" {
  play(() => {
    Office { ann, tom, website, .. } = office()
    poster = add_task(tom, "Poster", website)
    remove(tom, poster)
    restore(ann, poster)
    expect told(ann) == []
  })
}
