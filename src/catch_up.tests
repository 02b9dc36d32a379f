import tasks
import server/scenarios { anonymous }
import ../share/item { root_id }
import ./helpers/edits { add_folder, add_task, move_to, remove, rename_to, restore, set_to }
import ./helpers/office { Office, office }
import ./helpers/reports {
  mark_all, mark_everything, mark_one, news_for, places_for, report_for, set_choice,
}
import ./main { play }
import ./outline

with scenarios

test "many edits to a task make one entry, from its first values to its last" {
  play(() => {
    Office { ann, maya, logo, .. } = office()
    expect news_for(maya).is_empty()
    rename_to(ann, logo, "Mark")
    rename_to(ann, logo, "Badge")
    set_to(ann, logo, :blocked)
    set_to(ann, logo, :done)
    move_to(ann, logo, root_id)
    expect news_for(maya) == ["changed Badge, Logo > Badge, To do > Done, Website > Top level"]
    mark_everything(maya)
    expect news_for(maya).is_empty()
  })
}

test "what's changed and changed back makes no entry, even beside a change that lasts" {
  play(() => {
    Office { ann, maya, website, backlog, logo, .. } = office()
    rename_to(ann, logo, "Mark")
    set_to(ann, logo, :done)
    move_to(ann, logo, backlog)
    remove(ann, logo)
    restore(ann, logo)
    move_to(ann, logo, website)
    rename_to(ann, logo, "Logo")
    remove(ann, add_task(ann, "A mistake"))
    expect news_for(maya) == ["changed Logo, To do > Done"]
    set_to(ann, logo, :to_do)
    expect news_for(maya).is_empty()
  })
}

test "an edit that's made while the list is on the screen appears next time" {
  play(() => {
    Office { ann, maya, logo, .. } = office()
    set_to(ann, logo, :in_progress)
    screen = report_for(maya)
    set_to(ann, logo, :done)
    _ = add_task(ann, "Poster")
    mark_all(maya, screen)
    expect news_for(maya) == ["added Poster", "changed Logo, In progress > Done"]
  })
}

test "a change that's undone after it was shown is reported as going back" {
  play(() => {
    Office { ann, maya, logo, .. } = office()
    set_to(ann, logo, :done)
    screen = report_for(maya)
    set_to(ann, logo, :to_do)
    mark_all(maya, screen)
    expect news_for(maya) == ["changed Logo, Done > To do"]
  })
}

test "an edit and a catch-up that race never hide the edit" {
  marking_task = each(0, 1)
  play(() => {
    Office { ann, maya, logo, .. } = office()
    set_to(ann, logo, :blocked)
    screen = report_for(maya)
    simulate(only: [], () => {
      _ = tasks.map_index(2, i => if i == marking_task {
        mark_all(maya, screen)
      } else {
        set_to(ann, logo, :done)
      })
    })

    expect news_for(maya) == ["changed Logo, Blocked > Done"]
  })
}

test "marking an old screen after a newer one brings nothing back" {
  play(() => {
    Office { ann, maya, logo, .. } = office()
    set_to(ann, logo, :blocked)
    old_screen = report_for(maya)
    set_to(ann, logo, :done)
    mark_everything(maya)
    mark_all(maya, old_screen)
    expect news_for(maya).is_empty()
  })
}

test "a watched folder inside an ignored one is reported, and the rest waits until it's watched" {
  play(() => {
    Office { ann, maya, backlog, idea, .. } = office()
    urgent = add_folder(ann, "Urgent", backlog)
    set_choice(maya, urgent, :watch)
    _ = add_task(ann, "Sign", add_folder(ann, "Lease", urgent))
    set_to(ann, idea, :done)
    expect news_for(maya) == ["added Urgent", "added Lease", "added Sign"]

    mark_everything(maya)
    set_choice(maya, backlog, none)
    expect news_for(maya) == ["changed Idea, To do > Done"]
  })
}

test "tasks enter and leave when they're moved" {
  play(() => {
    Office { ann, maya, website, backlog, logo, idea, .. } = office()
    move_to(ann, logo, backlog)
    move_to(ann, idea, website)
    expect news_for(maya) == ["entered Idea, Backlog > Website", "left Logo, Website > Backlog"]
    expect report_for(maya).entries.all(entry => snapshot.path_text(entry.listed_in) == "Website")
  })
}

test "tasks enter and leave when a folder above them is moved, but not when it's renamed" {
  play(() => {
    Office { ann, maya, website, backlog, .. } = office()
    rename_to(ann, website, "Art")
    expect news_for(maya) == ["changed Art, Website > Art"]
    move_to(ann, website, backlog)
    expect news_for(maya) == [
      "left Art, Website > Art, Top level > Backlog",
      "left Sprint, Website > Backlog / Art",
      "left Logo, Website > Backlog / Art",
      "left Menu, Website / Sprint > Backlog / Art / Sprint",
    ]
    mark_everything(maya)
    move_to(ann, website, root_id)
    expect news_for(maya) == [
      "entered Art, Backlog > Top level",
      "entered Sprint, Backlog / Art > Art",
      "entered Logo, Backlog / Art > Art",
      "entered Menu, Backlog / Art / Sprint > Art / Sprint",
    ]
  })
}

test "a task that enters is compared with how it was at the last catch-up" {
  play(() => {
    Office { ann, maya, website, backlog, logo, .. } = office()
    lease = add_task(ann, "Draft", backlog)
    rename_to(ann, lease, "Lease")
    set_to(ann, logo, :done)
    mark_everything(maya)
    move_to(ann, lease, website)
    set_to(ann, logo, :blocked)

    // Marking another entry mustn't change this one.
    mark_one(maya, logo)
    expect news_for(maya) == ["entered Lease, Backlog > Website"]
  })
}

test "a deleted folder's choice still decides for what was in it" {
  play(() => {
    Office { ann, maya, website, backlog, logo, sprint, menu, idea, .. } = office()
    for id in [logo, menu, idea, sprint, website, backlog] { remove(ann, id) }
    expect news_for(maya) == ["deleted Website", "deleted Sprint", "deleted Logo", "deleted Menu"]
  })
}

test "entries that don't fit on the screen follow once the rest are seen" {
  play(() => {
    Office { ann, maya, .. } = office()
    for number in 1..=202 { _ = add_task(ann, "Task {number.zero_pad(3)}") }
    screen = report_for(maya)
    expect screen.entries.size == 200 and screen.total == 202
    mark_all(maya, screen)
    expect news_for(maya) == ["added Task 201", "added Task 202"]
    expect report_for(maya).caught_up_at is none
  })
}

test "nobody can mark the future or a made-up task, and a visitor gets no report" {
  play(() => {
    Office { maya, logo, .. } = office()
    latest = report_for(maya).revision
    expect maya.send(Server.catch_up.mark_seen(latest + 1, [logo])) fails e and e.kind is :invalid
    expect maya.send(Server.catch_up.mark_seen(latest, ["made-up"])) fails e and e.kind is :invalid
    expect report_for(anonymous()) fails e and e.kind is :signed_out
  })
}

test "a catch-up that's sent again after a crash covers no more than it did" {
  set_time_limit(2m)
  play(() => {
    Office { ann, maya, logo, .. } = office()
    set_to(ann, logo, :blocked)
    marking = Server.catch_up.mark_seen(report_for(maya).revision, [copy logo])
    _ = simulate(() => maya.post_call(marking))
    set_to(ann, logo, :done)
    maya.send(marking)
    expect news_for(maya) == ["changed Logo, Blocked > Done"]
  })
}

test "entries go by folder, and within one the folders come first, by name whatever its capitals" {
  play(() => {
    Office { tom, maya, website, menu, .. } = office()
    set_to(tom, menu, :done)
    for name in ["Cart", "banner"] { _ = add_task(tom, name, website) }
    _ = add_folder(tom, "Zoo", website)
    _ = add_task(tom, "Venue")
    expect places_for(maya) == [
      "Top level: Venue",
      "Website: Zoo",
      "Website: banner",
      "Website: Cart",
      "Website / Sprint: Menu",
    ]
  })
}

test "spaces at a name's ends aren't a change, but its capitals are" {
  play(() => {
    Office { tom, maya, logo, .. } = office()
    rename_to(tom, logo, "  Logo ")
    expect news_for(maya) == []
    expect maya.send(Server.outline.details(logo)).events.map(it => it.action) == [:added]
    rename_to(tom, logo, "LOGO")
    expect news_for(maya) == ["changed LOGO, Logo > LOGO"]
  })
}

test "asking for some items' entries gives just those that are in the report, for up to 200" {
  play(() => {
    Office { tom, maya, logo, menu, idea, .. } = office()
    for id in [copy logo, copy idea] { set_to(tom, id, :done) }
    entries = maya.send(Server.catch_up.entries_for([copy logo, menu, idea, "made-up"]))
    expect entries.map(it => it.id) == [copy logo] and entries == report_for(maya).entries
    expect maya.send(Server.catch_up.entries_for(List.filled(201, logo))) fails e
      and e.message == "A screen doesn't have that many entries."
  })
}
