// What a member is told about tasks and folders that move, once they've marked some as seen.
import server/scenarios { TestClient }
import ../share/item { root_id }
import ./account { joined }
import ./helpers/edits { add_folder, add_task, editor, move_to, remove, rename_to, restore, set_to }
import ./helpers/reports { mark_all, mark_everything, mark_one, news_for, report_for, set_choice }
import ./main { play }
import ./outline
import ./sample { Crew, crew }

with scenarios

// Ann is an editor. Maya joined after she'd added the rest, and has made no choices.
pub data Studio {
  ann: TestClient,
  maya: TestClient,
  website: Text,
  archive: Text,
  backlog: Text,
  logo: Text,    // a task in Website
  sprint: Text,  // a folder in Website
  menu: Text,    // a task in Sprint 1
  extras: Text,  // a folder in Sprint 1
  icons: Text,   // a task in Extras
}

pub fn studio() -> Studio {
  ann = editor("ann")
  (website, archive) = (add_folder(ann, "Website"), add_folder(ann, "Archive"))
  (logo, sprint) = (add_task(ann, "Logo", website), add_folder(ann, "Sprint 1", website))
  (menu, extras) = (add_task(ann, "Menu", sprint), add_folder(ann, "Extras", sprint))
  (icons, backlog) = (add_task(ann, "Icons", extras), add_folder(ann, "Backlog"))
  Studio { ann, maya: joined("maya"), website, archive, backlog, logo, sprint, menu, extras, icons }
}

// ## Coming back into sight

test "a task that comes back is compared with the last entry for it that was marked" {
  is_undone = each(false, true)
  play(() => {
    Studio { ann, maya, website, backlog, logo, menu, .. } = studio()
    set_choice(maya, backlog, :ignore)
    move_to(ann, logo, backlog)
    mark_everything(maya)
    rename_to(ann, logo, "Brand")
    set_to(ann, logo, :blocked)
    set_to(ann, menu, :done)
    mark_everything(maya)
    if is_undone {
      rename_to(ann, logo, "Logo")
      set_to(ann, logo, :to_do)
    }

    move_to(ann, logo, website)
    if is_undone {
      expect news_for(maya) == ["entered Logo, Backlog > Website"]
    } else {
      expect news_for(maya) == ["entered Brand, Logo > Brand, To do > Blocked, Backlog > Website"]
    }
  })
}

test "what enters and was never marked is compared with how it was when they joined" {
  play(() => {
    Studio { ann, maya, website, logo, sprint, extras, icons, .. } = studio()
    set_choice(maya, sprint, :ignore)
    rename_to(ann, extras, "Spares")
    set_to(ann, icons, :done)
    remove(ann, icons)
    set_to(ann, logo, :done)
    mark_everything(maya)
    restore(ann, icons)
    move_to(ann, extras, website)
    expect news_for(maya) == [
      "entered Spares, Extras > Spares, Website / Sprint 1 > Website",
      "entered Icons, To do > Done, Website / Sprint 1 / Spares > Website / Spares",
    ]
  })
}

test "a task that was added out of sight is compared with how it was at the last catch-up" {
  play(() => {
    Studio { ann, maya, website, backlog, menu, .. } = studio()
    set_choice(maya, backlog, :ignore)
    lease = add_task(ann, "Draft", backlog)
    rename_to(ann, lease, "Lease")
    set_to(ann, menu, :done)
    mark_everything(maya)
    move_to(ann, lease, website)
    expect news_for(maya) == ["entered Lease, Backlog > Website"]
  })
}

test "the folder that a task left has the name that it had at the last catch-up" {
  play(() => {
    Studio { ann, maya, website, backlog, logo, .. } = studio()
    set_choice(maya, backlog, :ignore)
    rename_to(ann, website, "Site")
    mark_everything(maya)
    move_to(ann, logo, backlog)
    expect news_for(maya) == ["left Logo, Site > Backlog"]
  })
}

// ## Marking a folder's move

const sprint_left: List<Text> = [
  "left Sprint 1, Website > Archive",
  "left Extras, Website / Sprint 1 > Archive / Sprint 1",
  "left Menu, Website / Sprint 1 > Archive / Sprint 1",
  "left Icons, Website / Sprint 1 / Extras > Archive / Sprint 1 / Extras",
]

test "a move that was marked doesn't come back when either end is ignored" {
  play(() => {
    Studio { ann, maya, website, archive, sprint, .. } = studio()
    move_to(ann, sprint, archive)
    mark_everything(maya)
    set_choice(maya, archive, :ignore)
    expect news_for(maya) == []
    set_choice(maya, archive, none)
    set_choice(maya, website, :ignore)
    expect news_for(maya) == []
  })
}

test "nor does one that was marked alone" {
  play(() => {
    Studio { ann, maya, archive, logo, sprint, .. } = studio()
    move_to(ann, sprint, archive)
    set_to(ann, logo, :done)
    mark_one(maya, sprint)
    set_choice(maya, archive, :ignore)
    expect news_for(maya) == ["changed Logo, To do > Done"]
  })
}

test "an edit inside the folder that wasn't shown still waits" {
  play(() => {
    Studio { ann, maya, website, archive, sprint, extras, icons, .. } = studio()
    set_choice(maya, extras, :ignore)
    set_to(ann, icons, :done)
    move_to(ann, sprint, archive)
    mark_everything(maya)
    set_choice(maya, website, :ignore)
    set_choice(maya, extras, none)
    expect news_for(maya) == ["changed Icons, To do > Done"]
  })
}

test "entries inside the folder that weren't marked stay" {
  play(() => {
    Studio { ann, maya, archive, sprint, .. } = studio()
    set_choice(maya, archive, :ignore)
    move_to(ann, sprint, archive)
    expect news_for(maya) == sprint_left
    mark_one(maya, sprint)
    expect news_for(maya) == sprint_left[1..]
  })
}

test "a move that's made while the list is on the screen isn't covered" {
  play(() => {
    Studio { ann, maya, archive, logo, sprint, .. } = studio()
    set_to(ann, logo, :done)
    screen = report_for(maya)
    move_to(ann, sprint, archive)
    mark_all(maya, screen)
    set_choice(maya, archive, :ignore)
    expect news_for(maya) == sprint_left
  })
}

test "a later move starts where the marked one ended, and names only its own author" {
  play(() => {
    (Studio { ann, maya, website, archive, sprint, .. }, cy) = (studio(), editor("cy"))
    move_to(ann, sprint, archive)
    screen = report_for(maya)
    move_to(cy, sprint, website)
    mark_all(maya, screen)
    set_choice(maya, archive, :ignore)
    expect news_for(maya).has("entered Menu, Archive / Sprint 1 > Website / Sprint 1")
    expect report_for(maya).entries.flat_map(it => it.authors) == ["cy", "cy", "cy", "cy"]
  })
}

test "a move is covered even if its folder was ignored after the list was shown" {
  play(() => {
    Studio { ann, maya, archive, sprint, .. } = studio()
    move_to(ann, sprint, archive)
    screen = report_for(maya)
    set_choice(maya, sprint, :ignore)
    mark_all(maya, screen)
    set_choice(maya, sprint, none)
    set_choice(maya, archive, :ignore)
    expect news_for(maya) == []
  })
}

test "marking a folder's new name doesn't cover the move of a folder above it" {
  play(() => {
    Studio { ann, maya, archive, sprint, extras, icons, .. } = studio()
    move_to(ann, sprint, archive)
    rename_to(ann, extras, "Spares")
    mark_one(maya, extras)
    set_choice(maya, archive, :ignore)
    expect report_for(maya).entries.any(it => it.id == icons and it.effect is :left)
  })
}

test "an unmarked edit waits while the folder's new place is ignored" {
  play(() => {
    Crew { ann, maya, archive, sprint, menu, .. } = crew()
    set_to(ann, menu, :done)
    move_to(ann, sprint, archive)
    mark_one(maya, sprint)
    set_choice(maya, archive, :ignore)
    expect news_for(maya) == []
    set_choice(maya, archive, none)
    expect news_for(maya) == ["changed Menu, To do > Done"]
  })
}

test "an unmarked edit's entry stays, and never repeats the move" {
  play(() => {
    Studio { ann, maya, website, archive, sprint, menu, .. } = studio()
    move_to(ann, sprint, archive)
    set_to(ann, menu, :done)
    mark_one(maya, sprint)
    set_choice(maya, website, :ignore)
    expect news_for(maya) == ["changed Menu, To do > Done"]
    set_choice(maya, archive, :ignore)
    expect news_for(maya) == []
    set_choice(maya, archive, none)
    expect news_for(maya) == ["changed Menu, To do > Done"]
    set_choice(maya, archive, :ignore)
    set_to(ann, menu, :to_do)
    expect news_for(maya) == []
  })
}

test "nor does a later edit, once an unmarked change has been undone" {
  was_moved = each(false, true)
  play(() => {
    Studio { ann, maya, archive, sprint, menu, extras, .. } = studio()
    if was_moved { move_to(ann, menu, extras) } else { set_to(ann, menu, :done) }
    move_to(ann, sprint, archive)
    mark_one(maya, sprint)
    if was_moved { move_to(ann, menu, sprint) } else { set_to(ann, menu, :to_do) }
    set_choice(maya, archive, :ignore)
    rename_to(ann, menu, "Navigation")
    expect news_for(maya) == []
  })
}

test "a task that had gone from the folder unseen isn't covered unless it's put back" {
  play(() => {
    Studio { ann, maya, archive, sprint, extras, icons, .. } = studio()
    set_choice(maya, extras, :ignore)
    remove(ann, icons)
    move_to(ann, sprint, archive)
    mark_everything(maya)
    set_choice(maya, extras, none)
    set_choice(maya, archive, :ignore)
    expect news_for(maya) == ["deleted Icons"]
    restore(ann, icons)
    expect news_for(maya) == []
  })
}

test "a task's unseen move within the folder waits, and doesn't make it enter or leave" {
  play(() => {
    Studio { ann, maya, website, archive, sprint, menu, extras, .. } = studio()
    set_choice(maya, website, :ignore)
    set_choice(maya, extras, :ignore)
    move_to(ann, menu, extras)
    move_to(ann, sprint, archive)
    mark_everything(maya)
    expect news_for(maya) == []
    set_choice(maya, extras, none)
    expect news_for(maya) == ["changed Menu, Archive / Sprint 1 > Archive / Sprint 1 / Extras"]
  })
}

test "a task that was added inside the folder unseen is still new" {
  play(() => {
    Studio { ann, maya, website, archive, logo, sprint, extras, .. } = studio()
    set_choice(maya, extras, :ignore)
    _ = add_task(ann, "Fonts", extras)
    mark_everything(maya)
    move_to(ann, sprint, archive)
    set_to(ann, logo, :done)
    mark_one(maya, sprint)
    set_choice(maya, website, :ignore)
    set_choice(maya, extras, none)
    expect news_for(maya) == ["added Fonts"]
  })
}

test "folders that swap places and swap back don't leave one inside itself" {
  play(() => {
    Studio { ann, maya, archive, sprint, extras, .. } = studio()
    move_to(ann, extras, root_id)
    move_to(ann, sprint, extras)
    for id in [copy sprint, copy extras] { mark_one(maya, id) }
    move_to(ann, sprint, archive)
    move_to(ann, extras, sprint)
    set_choice(maya, sprint, :ignore)
    expect news_for(maya).has("left Icons, Extras > Archive / Sprint 1 / Extras")
  })
}

// ## An unmarked entry that entered or left

test "one that left for another reason doesn't bring back the marked move" {
  play(() => {
    Studio { ann, maya, archive, sprint, extras, .. } = studio()
    dropped = add_folder(ann, "Dropped", sprint)
    set_choice(maya, dropped, :ignore)
    move_to(ann, extras, dropped)
    move_to(ann, sprint, archive)
    mark_one(maya, sprint)
    move_to(ann, extras, sprint)
    expect news_for(maya) == []
    set_choice(maya, archive, :ignore)
    expect news_for(maya) == []
  })
}

test "one that left with the folder stays, even if its own move is undone" {
  play(() => {
    Studio { ann, maya, archive, sprint, menu, extras, .. } = studio()
    set_choice(maya, archive, :ignore)
    move_to(ann, menu, extras)
    move_to(ann, sprint, archive)
    mark_one(maya, sprint)
    move_to(ann, menu, sprint)
    expect news_for(maya) == sprint_left[1..]
  })
}

test "or if its own move is marked on a screen from before it left" {
  play(() => {
    Studio { ann, maya, archive, logo, sprint, .. } = studio()
    set_choice(maya, archive, :ignore)
    move_to(ann, logo, sprint)
    old_screen = report_for(maya)
    move_to(ann, sprint, archive)
    mark_one(maya, sprint)
    mark_all(maya, old_screen)
    expect news_for(maya).has("left Logo, Website / Sprint 1 > Archive / Sprint 1")
  })
}

// ## A task that was elsewhere when its folder entered or left

test "a task that follows its folder into sight is reported, though that move was marked" {
  detour = each(0, 1, 2)
  play(() => {
    Studio { ann, maya, website, archive, sprint, menu, extras, .. } = studio()
    set_choice(maya, website, :ignore)
    set_choice(maya, extras, :ignore)
    hiding_place = [copy website, copy extras].get(detour)
    if hiding_place is some(folder_id) { move_to(ann, menu, folder_id) } else { remove(ann, menu) }
    move_to(ann, sprint, archive)
    expect news_for(maya) == ["entered Sprint 1, Website > Archive"]

    mark_everything(maya)
    restore(ann, menu)
    move_to(ann, menu, sprint)
    expect news_for(maya) == ["entered Menu, Website / Sprint 1 > Archive / Sprint 1"]
  })
}

test "and so is one that follows it out of sight" {
  play(() => {
    Studio { ann, maya, website, archive, sprint, menu, extras, icons, .. } = studio()
    set_choice(maya, archive, :ignore)
    move_to(ann, menu, website)
    move_to(ann, sprint, archive)
    for id in [copy sprint, extras, icons] { mark_one(maya, id) }
    move_to(ann, menu, sprint)
    expect news_for(maya) == ["left Menu, Website / Sprint 1 > Archive / Sprint 1"]
  })
}

// ## A move between folders with the same names

test "a task that's carried over to a new Sprint says what the old one is now" {
  play(() => {
    Crew { ann, maya, website, sprint, menu, .. } = crew()
    rename_to(ann, sprint, "Sprint 1")
    move_to(ann, menu, add_folder(ann, "Sprint", website))
    expect news_for(maya) == [
      "added Sprint",
      "changed Sprint 1, Sprint > Sprint 1",
      "changed Menu, Website / Sprint (now Website / Sprint 1) > Website / Sprint",
    ]
    expect maya.send(Server.outline.details(menu)).events[0].action
      == :edited([:folder("Website / Sprint 1", "Website / Sprint")])
  })
}

test "a task that leaves or enters with its folder has the note on the folder that differs" {
  has_left = each(true, false)
  play(() => {
    Crew { ann, maya, website, archive, sprint, extras, .. } = crew()
    move_to(ann, sprint, archive)
    new_sprint = add_folder(ann, "Sprint", website)
    move_to(ann, extras, new_sprint)
    set_choice(maya, if has_left { new_sprint } else { sprint }, :ignore)
    (effect, news) = (if has_left { "left" } else { "entered" }, news_for(maya))
    noted = "Website / Sprint (now Archive / Sprint)"
    expect news.has("{effect} Extras, {noted} > Website / Sprint")
    expect news.has("{effect} Icons, {noted} / Extras > Website / Sprint / Extras")
    expect news.size == 3
      and news[0] == if has_left { "changed Sprint, Website > Archive" } else { "added Sprint" }
  })
}

test "an old folder that has gone is called deleted" {
  play(() => {
    Crew { ann, maya, sprint, extras, icons, .. } = crew()
    next = add_folder(ann, "Next", sprint)
    move_to(ann, icons, next)
    remove(ann, extras)
    rename_to(ann, next, "Extras")
    expect news_for(maya)
      .has("changed Icons, Website / Sprint / Extras (deleted) > Website / Sprint / Extras")
  })
}

test "only the first folder that differs gets a note, and only while every name is the same" {
  play(() => {
    Crew { ann, maya, website, menu, .. } = crew()
    rename_to(ann, website, "Old site")
    new_sprint = add_folder(ann, "Sprint", add_folder(ann, "Website"))
    move_to(ann, menu, new_sprint)
    expect news_for(maya).has("changed Menu, Website (now Old site) / Sprint > Website / Sprint")
    rename_to(ann, new_sprint, "SPRINT")
    expect news_for(maya).has("changed Menu, Website / Sprint > Website / SPRINT")
  })
}
