import tasks
import server/scenarios { anonymous, kill, start }
import ./account { joined }
import ./helpers/edits { add_folder, add_task, current, editor, move_to, remove, rename_to, set_to }
import ./main { play }
import ./outline

with scenarios

test "an editor adds a task, renames it, moves it, finishes it and deletes it" {
  play(() => {
    ann = editor("ann")
    (design, logo) = (add_folder(ann, "Design"), add_task(ann, "Logo"))
    rename_to(ann, logo, " New logo ")
    move_to(ann, logo, design)
    set_to(ann, logo, :done)
    expect current(ann, logo) == Item { name: "New logo", folder_id: design, kind: :task(:done) }
    remove(ann, logo)
    expect ann.send(Server.outline.list()).map(it => it.id) == [design]
  })
}

test "a restored task goes back to its folder, or to the top if that has gone" {
  play(() => {
    ann = editor("ann")
    design = add_folder(ann, "Design")
    logo = add_task(ann, "Logo", design)
    remove(ann, logo)
    ann.send(Server.items.restore(logo))
    expect current(ann, logo).folder_id == design

    remove(ann, logo)
    remove(ann, design)
    ann.send(Server.items.restore(logo))
    expect current(ann, logo).folder_id == root_id
  })
}

test "a member or a visitor can't change anything" {
  play(() => {
    ann = editor("ann")
    (design, logo) = (add_folder(ann, "Design"), add_task(ann, "Logo"))
    shown = current(ann, logo)
    for (caller, status) in [(joined("bo"), 403), (anonymous(), 401)] {
      replies = [
        caller.post_call(Server.items.add(root_id, :folder, "Mine")),
        caller.post_call(Server.items.rename(logo, Edit.of(shown.name, "Mine"))),
        caller.post_call(Server.items.move(logo, Seen.of(shown.folder_id), design)),
        caller.post_call(Server.items.set_status(logo, Seen.of(Status.to_do), :done)),
        caller.post_call(Server.items.assign(logo, Seen.of(shown.assignee), none)),
        caller.post_call(Server.items.delete(logo, Seen.of(shown))),
        caller.post_call(Server.items.restore(logo)),
      ]
      expect replies.all(reply => reply.status() == status)
    }
  })
}

test "each mistake is refused with its reason" {
  play(() => {
    ann = editor("ann")
    design = add_folder(ann, "Design")
    (icons, logo) = (add_folder(ann, "Icons", design), add_task(ann, "Logo"))
    for inside in [copy design, add_folder(ann, "Small", icons)] {
      expect move_to(ann, design, inside) fails e and e.message.contains("inside itself")
    }

    expect add_task(ann, "Sketch", logo) fails e and e.message.contains("no longer exists")
    expect add_folder(ann, "DESIGN") fails e and e.message.contains("already a folder")
    expect remove(ann, design) fails e and e.message.contains("isn't empty")
    expect set_to(ann, design, :done) fails e and e.message.contains("has no status")
    expect ann.send(Server.items.restore(root_id)) fails e and e.kind is :not_found
    blank_name = `{"folder_id":"project","kind":"folder","name":" \u2003"}`
    expect ann.post("/_calls/items/add", blank_name).contains("Enter a name")
    rename_to(ann, design, "DESIGN")
    rename_to(ann, icons, "Design")
  })
}

test "an edit from a screen that's behind is refused only if that value has changed" {
  play(() => {
    (ann, bo) = (editor("ann"), editor("bo"))
    (design, logo) = (add_folder(ann, "Design"), add_task(ann, "Logo"))
    shown = current(bo, logo)
    set_to(ann, logo, :blocked)
    move_to(ann, logo, design)

    expect bo.send(Server.items.set_status(logo, Seen.of(Status.to_do), :done)) fails e
      and e.message == "Someone has just set that task to “Blocked”."
    expect bo.send(Server.items.move(logo, Seen.of(shown.folder_id), root_id)) fails e
      and e.code == "changed_elsewhere"
    expect bo.send(Server.items.delete(logo, Seen.of(shown))) fails e
      and e.code == "changed_elsewhere"
    _ = bo.send(Server.items.rename(logo, Edit.of(shown.name, "Mark")))
    expect ann.send(Server.items.rename(logo, Edit.of(shown.name, "Badge"))) fails e
      and e.code == "changed_elsewhere"
    expect current(bo, logo) == Item { name: "Mark", folder_id: design, kind: :task(:blocked) }
  })
}

test "restoring a task that a colleague has restored leaves their later edits alone" {
  play(() => {
    (ann, bo) = (editor("ann"), editor("bo"))
    logo = add_task(ann, "Logo")
    remove(ann, logo)
    ann.send(Server.items.restore(logo))
    set_to(ann, logo, :done)
    bo.send(Server.items.restore(logo))
    expect current(bo, logo).kind == :task(:done)
  })
}

test "a late Restore brings a task back as it was last deleted" {
  play(() => {
    (ann, bo) = (editor("ann"), editor("bo"))
    (design, logo) = (add_folder(ann, "Design"), add_task(ann, "Logo"))
    remove(bo, logo)
    ann.send(Server.items.restore(logo))
    set_to(ann, logo, :done)
    move_to(ann, logo, design)
    remove(ann, logo)
    bo.send(Server.items.restore(logo))
    expect current(bo, logo) == Item { name: "Logo", folder_id: design, kind: :task(:done) }
  })
}

test "of three editors who set one task's status at once, just one succeeds, and that lasts" {
  set_time_limit(2m)
  play(() => {
    editors = [editor("ann"), editor("bo"), editor("cy")]
    (logo, wanted) = (add_task(editors[0], "Logo"), [Status.in_progress, :blocked, :done])
    simulate(only: [], () => {
      replies = tasks.map_index(3, i => {
        editors[i].post_call(Server.items.set_status(logo, Seen.of(Status.to_do), wanted[i]))
      })

      expect replies.count(reply => reply.contains("changed_elsewhere")) == 2
      expect replies.find_where(reply => reply.status() == 200) is some(winner)
        and current(editors[0], logo).kind == :task(wanted[winner])
    })
  })
}

test "of two editors who move two folders into each other at once, just one succeeds" {
  play(() => {
    (ann, bo) = (editor("ann"), editor("bo"))
    (folders, editors) = ([add_folder(ann, "A"), add_folder(ann, "B")], [ann, bo])
    simulate(only: [], () => {
      replies = tasks.map_index(2, i => {
        editors[i].post_call(Server.items.move(folders[i], Seen.of(Text(root_id)), folders[1 - i]))
      })

      expect replies.count(reply => reply.status() == 200) == 1
      expect replies.count(reply => reply.contains("inside itself")) == 1
    })
  })
}

test "a task is added once, even if it's sent again after the server is killed" {
  play(() => {
    same_call = editor("ann").with_header("idempotency-key", "first")
    id = add_task(same_call, "Logo")
    kill()
    start([])
    expect add_task(same_call, "Logo") == id
    expect joined("bo").send(Server.outline.list()).size == 1
  })
}
