import server/scenarios { TestClient }
import ../share/item { root_id }
import ./account { joined }
import ./items { add_folder, add_task, editor, move_to, remove, rename_to, set_to }
import ./main { play }
import ./watching { set_choice }

with scenarios

// Ann is an editor. Bo joined after she'd added the rest, and ignores Legal.
pub data Team {
  ann: TestClient,
  bo: TestClient,
  design: Text,
  legal: Text,
  logo: Text,   // a task in Design
  terms: Text,  // a task in Legal
}

pub fn team() -> Team {
  ann = editor("ann")
  (design, legal) = (add_folder(ann, "Design"), add_folder(ann, "Legal"))
  (logo, terms) = (add_task(ann, "Logo", design), add_task(ann, "Terms", legal))
  bo = joined("bo")
  set_choice(bo, legal, :ignore)
  Team { ann, bo, design, legal, logo, terms }
}

pub fn report_for(member: TestClient) -> Report { member.send(Server.catch_up.report()) }

pub fn mark_all(member: TestClient, screen: Report) {
  member.send(Server.catch_up.mark_seen(screen.revision, screen.entries.map(it => it.id)))
}

pub fn news_for(member: TestClient) -> List<Text> {
  report_for(member).entries.map(entry => {
    values = entry.differences.map(difference => match difference {
      :name(was, now) | :folder(was, now) => ", {was} > {now}"
      :status(was, now) => ", {was.label} > {now.label}"
    })

    "{entry.effect.name} {entry.subject.name}{values.join("")}"
  })
}

test "many edits to a task make one entry, from its first values to its last" {
  play(() => {
    Team { ann, bo, logo, .. } = team()
    expect news_for(bo).is_empty()
    rename_to(ann, logo, "Mark")
    rename_to(ann, logo, "Badge")
    set_to(ann, logo, :blocked)
    set_to(ann, logo, :done)
    move_to(ann, logo, root_id)
    expect news_for(bo) == ["changed Badge, Logo > Badge, To do > Done, Design > Top level"]
    mark_all(bo, report_for(bo))
    expect news_for(bo).is_empty()
  })
}

test "what's changed and changed back makes no entry, even beside a change that lasts" {
  play(() => {
    Team { ann, bo, design, legal, logo, .. } = team()
    rename_to(ann, logo, "Mark")
    set_to(ann, logo, :done)
    move_to(ann, logo, legal)
    remove(ann, logo)
    ann.send(Server.items.restore(logo))
    move_to(ann, logo, design)
    rename_to(ann, logo, "Logo")
    remove(ann, add_task(ann, "A mistake"))
    expect news_for(bo) == ["changed Logo, To do > Done"]
    set_to(ann, logo, :to_do)
    expect news_for(bo).is_empty()
  })
}

test "an edit that's made while the list is on the screen appears next time" {
  play(() => {
    Team { ann, bo, logo, .. } = team()
    set_to(ann, logo, :in_progress)
    screen = report_for(bo)
    set_to(ann, logo, :done)
    _ = add_task(ann, "Poster")
    mark_all(bo, screen)
    expect news_for(bo) == ["added Poster", "changed Logo, In progress > Done"]
  })
}
