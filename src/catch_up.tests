import tasks
import server/scenarios { TestClient, anonymous }
import ../share/item { root_id }
import ./account { joined }
import ./helpers/edits { add_folder, add_task, editor, move_to, remove, rename_to, restore, set_to }
import ./helpers/reports {
  mark_all, mark_everything, mark_one, news_for, places_for, report_for, set_choice,
}
import ./main { play }
import ./outline
import ./sample { Office, office }

with scenarios

// Ann is an editor. Bo joined after she'd added the rest, and ignores Legal.
pub data Team {
  ann: TestClient,
  bo: TestClient,
  design: Text,
  legal: Text,
  logo: Text,   // a task in Design
  terms: Text,  // a task in Legal
}

pub fn team() -> Team {
  ann = editor("ann")
  (design, legal) = (add_folder(ann, "Design"), add_folder(ann, "Legal"))
  (logo, terms) = (add_task(ann, "Logo", design), add_task(ann, "Terms", legal))
  bo = joined("bo")
  set_choice(bo, legal, :ignore)
  Team { ann, bo, design, legal, logo, terms }
}

test "many edits to a task make one entry, from its first values to its last" {
  play(() => {
    Team { ann, bo, logo, .. } = team()
    expect news_for(bo).is_empty()
    rename_to(ann, logo, "Mark")
    rename_to(ann, logo, "Badge")
    set_to(ann, logo, :blocked)
    set_to(ann, logo, :done)
    move_to(ann, logo, root_id)
    expect news_for(bo) == ["changed Badge, Logo > Badge, To do > Done, Design > Top level"]
    mark_everything(bo)
    expect news_for(bo).is_empty()
  })
}

test "what's changed and changed back makes no entry, even beside a change that lasts" {
  play(() => {
    Team { ann, bo, design, legal, logo, .. } = team()
    rename_to(ann, logo, "Mark")
    set_to(ann, logo, :done)
    move_to(ann, logo, legal)
    remove(ann, logo)
    restore(ann, logo)
    move_to(ann, logo, design)
    rename_to(ann, logo, "Logo")
    remove(ann, add_task(ann, "A mistake"))
    expect news_for(bo) == ["changed Logo, To do > Done"]
    set_to(ann, logo, :to_do)
    expect news_for(bo).is_empty()
  })
}

test "an edit that's made while the list is on the screen appears next time" {
  play(() => {
    Team { ann, bo, logo, .. } = team()
    set_to(ann, logo, :in_progress)
    screen = report_for(bo)
    set_to(ann, logo, :done)
    _ = add_task(ann, "Poster")
    mark_all(bo, screen)
    expect news_for(bo) == ["added Poster", "changed Logo, In progress > Done"]
  })
}

test "a change that's undone after it was shown is reported as going back" {
  play(() => {
    Team { ann, bo, logo, .. } = team()
    set_to(ann, logo, :done)
    screen = report_for(bo)
    set_to(ann, logo, :to_do)
    mark_all(bo, screen)
    expect news_for(bo) == ["changed Logo, Done > To do"]
  })
}

test "an edit and a catch-up that race never hide the edit" {
  play(() => {
    Team { ann, bo, logo, .. } = team()
    set_to(ann, logo, :blocked)
    screen = report_for(bo)
    simulate(only: [], () => {
      _ = tasks.map_index(2, i => if i == 0 {
        mark_all(bo, screen)
      } else {
        set_to(ann, logo, :done)
      })
    })

    expect news_for(bo) == ["changed Logo, Blocked > Done"]
  })
}

test "marking an old screen after a newer one brings nothing back" {
  play(() => {
    Team { ann, bo, logo, .. } = team()
    set_to(ann, logo, :blocked)
    old_screen = report_for(bo)
    set_to(ann, logo, :done)
    mark_everything(bo)
    mark_all(bo, old_screen)
    expect news_for(bo).is_empty()
  })
}

test "a watched folder inside an ignored one is reported, and the rest waits until it's watched" {
  play(() => {
    Team { ann, bo, legal, terms, .. } = team()
    urgent = add_folder(ann, "Urgent", legal)
    set_choice(bo, urgent, :watch)
    _ = add_task(ann, "Sign", add_folder(ann, "Lease", urgent))
    set_to(ann, terms, :done)
    expect news_for(bo) == ["added Urgent", "added Lease", "added Sign"]

    mark_everything(bo)
    set_choice(bo, legal, none)
    expect news_for(bo) == ["changed Terms, To do > Done"]
  })
}

test "tasks enter and leave when they're moved" {
  play(() => {
    Team { ann, bo, design, legal, logo, terms } = team()
    move_to(ann, logo, legal)
    move_to(ann, terms, design)
    expect news_for(bo) == ["left Logo, Design > Legal", "entered Terms, Legal > Design"]
    expect report_for(bo).entries.all(entry => snapshot.path_text(entry.listed_in) == "Design")
  })
}

test "tasks enter and leave when a folder above them is moved, but not when it's renamed" {
  play(() => {
    Team { ann, bo, design, legal, .. } = team()
    rename_to(ann, design, "Art")
    expect news_for(bo) == ["changed Art, Design > Art"]
    move_to(ann, design, legal)
    expect news_for(bo)
      == ["left Art, Design > Art, Top level > Legal", "left Logo, Design > Legal / Art"]
    mark_everything(bo)
    move_to(ann, design, root_id)
    expect news_for(bo) == ["entered Art, Legal > Top level", "entered Logo, Legal / Art > Art"]
  })
}

test "a task that enters is compared with how it was at the last catch-up" {
  play(() => {
    Team { ann, bo, design, legal, logo, .. } = team()
    lease = add_task(ann, "Draft", legal)
    rename_to(ann, lease, "Lease")
    set_to(ann, logo, :done)
    mark_everything(bo)
    move_to(ann, lease, design)
    set_to(ann, logo, :blocked)

    // Marking another entry mustn't change this one.
    mark_one(bo, logo)
    expect news_for(bo) == ["entered Lease, Legal > Design"]
  })
}

test "a deleted folder's choice still decides for what was in it" {
  play(() => {
    Team { ann, bo, design, legal, logo, terms } = team()
    for id in [logo, terms, design, legal] { remove(ann, id) }
    expect news_for(bo) == ["deleted Design", "deleted Logo"]
  })
}

test "entries that don't fit on the screen follow once the rest are seen" {
  play(() => {
    Team { ann, bo, .. } = team()
    for number in 1..=202 { _ = add_task(ann, "Task {number.zero_pad(3)}") }
    screen = report_for(bo)
    expect screen.entries.size == 200 and screen.total == 202
    mark_all(bo, screen)
    expect news_for(bo) == ["added Task 201", "added Task 202"]
    expect report_for(bo).caught_up_at is none
  })
}

test "nobody can mark the future or a made-up task, and a visitor gets no report" {
  play(() => {
    Team { bo, logo, .. } = team()
    latest = report_for(bo).revision
    expect bo.send(Server.catch_up.mark_seen(latest + 1, [logo])) fails e and e.kind is :invalid
    expect bo.send(Server.catch_up.mark_seen(latest, ["made-up"])) fails e and e.kind is :invalid
    expect report_for(anonymous()) fails e and e.kind is :signed_out
  })
}

test "a catch-up that's sent again after a crash covers no more than it did" {
  set_time_limit(2m)
  play(() => {
    Team { ann, bo, logo, .. } = team()
    set_to(ann, logo, :blocked)
    marking = Server.catch_up.mark_seen(report_for(bo).revision, [copy logo])
    _ = simulate(() => bo.post_call(marking))
    set_to(ann, logo, :done)
    bo.send(marking)
    expect news_for(bo) == ["changed Logo, Blocked > Done"]
  })
}

test "entries go by folder, and within one the folders come first, by name whatever its capitals" {
  play(() => {
    Office { tom, maya, website, menu, .. } = office()
    set_to(tom, menu, :done)
    for name in ["Cart", "banner"] { _ = add_task(tom, name, website) }
    _ = add_folder(tom, "Zoo", website)
    _ = add_task(tom, "Venue")
    expect places_for(maya) == [
      "Top level: Venue",
      "Website: Zoo",
      "Website: banner",
      "Website: Cart",
      "Website / Sprint: Menu",
    ]
  })
}

test "spaces at a name's ends aren't a change, but its capitals are" {
  play(() => {
    Office { tom, maya, logo, .. } = office()
    rename_to(tom, logo, "  Logo ")
    expect news_for(maya) == []
    expect maya.send(Server.outline.details(logo)).events.map(it => it.action) == [:added]
    rename_to(tom, logo, "LOGO")
    expect news_for(maya) == ["changed LOGO, Logo > LOGO"]
  })
}

test "asking for some items' entries gives just those that are in the report, for up to 200" {
  play(() => {
    Office { tom, maya, logo, menu, idea, .. } = office()
    for id in [copy logo, copy idea] { set_to(tom, id, :done) }
    entries = maya.send(Server.catch_up.entries_for([copy logo, menu, idea, "made-up"]))
    expect entries.map(it => it.id) == [copy logo] and entries == report_for(maya).entries
    expect maya.send(Server.catch_up.entries_for(List.filled(201, logo))) fails e
      and e.message == "A screen doesn't have that many entries."
  })
}
