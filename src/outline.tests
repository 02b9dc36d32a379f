import server/scenarios { anonymous }
import ./account { joined }
import ./helpers/edits { add_folder, add_task, editor, move_to, remove, rename_to, restore, set_to }
import ./main { play }

test "a new project is empty, and a visitor can't read it" with scenarios {
  play(() => {
    expect joined("ann").send(Server.outline.list()).is_empty()
    expect anonymous().send(Server.outline.list()) fails e and e.kind is :signed_out
  })
}

test "a history has each edit and its author, with folders as they were named then" with scenarios {
  play(() => {
    (ann, bo) = (editor("ann"), editor("bo"))
    (design, logo) = (add_folder(ann, "Design"), add_task(ann, "Logo"))
    move_to(bo, logo, design)
    rename_to(ann, design, "Art")
    set_to(ann, logo, :done)
    set_to(bo, logo, :done)  // This changes nothing, so it isn't recorded.
    remove(bo, logo)
    deleted = ann.send(Server.outline.details(logo))
    expect deleted.is_deleted and snapshot.path_text(deleted.snapshot.path) == "Art"

    restore(ann, logo)
    events = joined("cy").send(Server.outline.details(logo)).events
    expect events.map(it => it.author) == ["ann", "bo", "ann", "bo", "ann"]
    expect events.map(it => it.action) == [
      :restored,
      :deleted,
      :edited([:status(:to_do, :done)]),
      :edited([:folder("Top level", "Design")]),
      :added,
    ]
  })
}
