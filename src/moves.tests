// What a member is told about tasks and folders that move, once they've marked some as seen.
import server/scenarios
import ../share/item { root_id }
import ./helpers/edits { add_folder, add_task, move_to, remove, rename_to, restore, set_to }
import ./helpers/office { Annex, Office, office, office_and_annex }
import ./helpers/reports { mark_all, mark_everything, mark_one, news_for, report_for, set_choice }
import ./main { play }
import ./outline

with scenarios

// ## Coming back into sight

test "a task that comes back is compared with the last entry for it that was marked" {
  is_undone = each(false, true)
  play(() => {
    Office { ann, maya, website, backlog, logo, menu, .. } = office()
    move_to(ann, logo, backlog)
    mark_everything(maya)
    rename_to(ann, logo, "Brand")
    set_to(ann, logo, :blocked)
    set_to(ann, menu, :done)
    mark_everything(maya)
    if is_undone {
      rename_to(ann, logo, "Logo")
      set_to(ann, logo, :to_do)
    }

    move_to(ann, logo, website)
    if is_undone {
      expect news_for(maya) == ["entered Logo, Backlog > Website"]
    } else {
      expect news_for(maya) == ["entered Brand, Logo > Brand, To do > Blocked, Backlog > Website"]
    }
  })
}

test "what enters and was never marked is compared with how it was when they joined" {
  play(() => {
    (Office { ann, maya, website, logo, sprint, .. }, Annex { extras, icons, .. }) =
      office_and_annex()
    set_choice(maya, sprint, :ignore)
    rename_to(ann, extras, "Spares")
    set_to(ann, icons, :done)
    remove(ann, icons)
    set_to(ann, logo, :done)
    mark_everything(maya)
    restore(ann, icons)
    move_to(ann, extras, website)
    expect news_for(maya) == [
      "entered Spares, Extras > Spares, Website / Sprint > Website",
      "entered Icons, To do > Done, Website / Sprint / Spares > Website / Spares",
    ]
  })
}

test "a task that was added out of sight is compared with how it was at the last catch-up" {
  play(() => {
    Office { ann, maya, website, backlog, menu, .. } = office()
    lease = add_task(ann, "Draft", backlog)
    rename_to(ann, lease, "Lease")
    set_to(ann, menu, :done)
    mark_everything(maya)
    move_to(ann, lease, website)
    expect news_for(maya) == ["entered Lease, Backlog > Website"]
  })
}

test "the folder that a task left has the name that it had at the last catch-up" {
  play(() => {
    Office { ann, maya, website, backlog, logo, .. } = office()
    rename_to(ann, website, "Site")
    mark_everything(maya)
    move_to(ann, logo, backlog)
    expect news_for(maya) == ["left Logo, Site > Backlog"]
  })
}

// ## Marking a folder's move

const sprint_left: List<Text> = [
  "left Sprint, Website > Archive",
  "left Extras, Website / Sprint > Archive / Sprint",
  "left Menu, Website / Sprint > Archive / Sprint",
  "left Icons, Website / Sprint / Extras > Archive / Sprint / Extras",
]

test "a move that was marked doesn't come back when either end is ignored" {
  play(() => {
    (Office { ann, maya, website, sprint, .. }, Annex { archive, .. }) = office_and_annex()
    move_to(ann, sprint, archive)
    mark_everything(maya)
    set_choice(maya, archive, :ignore)
    expect news_for(maya) == []
    set_choice(maya, archive, none)
    set_choice(maya, website, :ignore)
    expect news_for(maya) == []
  })
}

test "a move that was marked alone doesn't come back when its new place is ignored" {
  play(() => {
    (Office { ann, maya, logo, sprint, .. }, Annex { archive, .. }) = office_and_annex()
    move_to(ann, sprint, archive)
    set_to(ann, logo, :done)
    mark_one(maya, sprint)
    set_choice(maya, archive, :ignore)
    expect news_for(maya) == ["changed Logo, To do > Done"]
  })
}

test "an edit that wasn't shown still waits after its folder's move is marked" {
  play(() => {
    (Office { ann, maya, website, sprint, .. }, Annex { archive, extras, icons }) =
      office_and_annex()
    set_choice(maya, extras, :ignore)
    set_to(ann, icons, :done)
    move_to(ann, sprint, archive)
    mark_everything(maya)
    set_choice(maya, website, :ignore)
    set_choice(maya, extras, none)
    expect news_for(maya) == ["changed Icons, To do > Done"]
  })
}

test "unmarked entries inside a folder stay when its move is marked" {
  play(() => {
    (Office { ann, maya, sprint, .. }, Annex { archive, .. }) = office_and_annex()
    set_choice(maya, archive, :ignore)
    move_to(ann, sprint, archive)
    expect news_for(maya) == sprint_left
    mark_one(maya, sprint)
    expect news_for(maya) == sprint_left[1..]
  })
}

test "a move that's made while the list is on the screen isn't covered" {
  play(() => {
    (Office { ann, maya, logo, sprint, .. }, Annex { archive, .. }) = office_and_annex()
    set_to(ann, logo, :done)
    screen = report_for(maya)
    move_to(ann, sprint, archive)
    mark_all(maya, screen)
    set_choice(maya, archive, :ignore)
    expect news_for(maya) == sprint_left
  })
}

test "a later move starts where the marked one ended, and names only its own author" {
  play(() => {
    (Office { ann, tom, maya, website, sprint, .. }, Annex { archive, .. }) = office_and_annex()
    move_to(ann, sprint, archive)
    screen = report_for(maya)
    move_to(tom, sprint, website)
    mark_all(maya, screen)
    set_choice(maya, archive, :ignore)
    expect news_for(maya).has("entered Menu, Archive / Sprint > Website / Sprint")
    expect report_for(maya).entries.flat_map(it => it.authors) == ["Tom", "Tom", "Tom", "Tom"]
  })
}

test "a move is covered even if its folder was ignored after the list was shown" {
  play(() => {
    (Office { ann, maya, sprint, .. }, Annex { archive, .. }) = office_and_annex()
    move_to(ann, sprint, archive)
    screen = report_for(maya)
    set_choice(maya, sprint, :ignore)
    mark_all(maya, screen)
    set_choice(maya, sprint, none)
    set_choice(maya, archive, :ignore)
    expect news_for(maya) == []
  })
}

test "marking a folder's new name doesn't cover the move of a folder above it" {
  play(() => {
    (Office { ann, maya, sprint, .. }, Annex { archive, extras, icons }) = office_and_annex()
    move_to(ann, sprint, archive)
    rename_to(ann, extras, "Spares")
    mark_one(maya, extras)
    set_choice(maya, archive, :ignore)
    expect report_for(maya).entries.any(it => it.id == icons and it.effect is :left)
  })
}

test "an unmarked edit waits while the folder's new place is ignored" {
  play(() => {
    (Office { ann, maya, sprint, menu, .. }, Annex { archive, .. }) = office_and_annex()
    set_to(ann, menu, :done)
    move_to(ann, sprint, archive)
    mark_one(maya, sprint)
    set_choice(maya, archive, :ignore)
    expect news_for(maya) == []
    set_choice(maya, archive, none)
    expect news_for(maya) == ["changed Menu, To do > Done"]
  })
}

test "an unmarked edit's entry stays, and never repeats the move" {
  play(() => {
    (Office { ann, maya, website, sprint, menu, .. }, Annex { archive, .. }) = office_and_annex()
    move_to(ann, sprint, archive)
    set_to(ann, menu, :done)
    mark_one(maya, sprint)
    set_choice(maya, website, :ignore)
    expect news_for(maya) == ["changed Menu, To do > Done"]
    set_choice(maya, archive, :ignore)
    expect news_for(maya) == []
    set_choice(maya, archive, none)
    expect news_for(maya) == ["changed Menu, To do > Done"]
    set_choice(maya, archive, :ignore)
    set_to(ann, menu, :to_do)
    expect news_for(maya) == []
  })
}

test "a later edit doesn't bring back a marked move, once an unmarked change has been undone" {
  was_moved = each(false, true)
  play(() => {
    (Office { ann, maya, sprint, menu, .. }, Annex { archive, extras, .. }) = office_and_annex()
    if was_moved { move_to(ann, menu, extras) } else { set_to(ann, menu, :done) }
    move_to(ann, sprint, archive)
    mark_one(maya, sprint)
    if was_moved { move_to(ann, menu, sprint) } else { set_to(ann, menu, :to_do) }
    set_choice(maya, archive, :ignore)
    rename_to(ann, menu, "Navigation")
    expect news_for(maya) == []
  })
}

test "a task that had gone from the folder unseen isn't covered unless it's put back" {
  play(() => {
    (Office { ann, maya, sprint, .. }, Annex { archive, extras, icons }) = office_and_annex()
    set_choice(maya, extras, :ignore)
    remove(ann, icons)
    move_to(ann, sprint, archive)
    mark_everything(maya)
    set_choice(maya, extras, none)
    set_choice(maya, archive, :ignore)
    expect news_for(maya) == ["deleted Icons"]
    restore(ann, icons)
    expect news_for(maya) == []
  })
}

test "a task's unseen move within the folder waits, and doesn't make it enter or leave" {
  play(() => {
    (Office { ann, maya, website, sprint, menu, .. }, Annex { archive, extras, .. }) =
      office_and_annex()
    set_choice(maya, website, :ignore)
    set_choice(maya, extras, :ignore)
    move_to(ann, menu, extras)
    move_to(ann, sprint, archive)
    mark_everything(maya)
    expect news_for(maya) == []
    set_choice(maya, extras, none)
    expect news_for(maya) == ["changed Menu, Archive / Sprint > Archive / Sprint / Extras"]
  })
}

test "a task that was added inside the folder unseen is still new" {
  play(() => {
    (Office { ann, maya, website, logo, sprint, .. }, Annex { archive, extras, .. }) =
      office_and_annex()
    set_choice(maya, extras, :ignore)
    _ = add_task(ann, "Fonts", extras)
    mark_everything(maya)
    move_to(ann, sprint, archive)
    set_to(ann, logo, :done)
    mark_one(maya, sprint)
    set_choice(maya, website, :ignore)
    set_choice(maya, extras, none)
    expect news_for(maya) == ["added Fonts"]
  })
}

test "folders that swap places and swap back don't leave one inside itself" {
  play(() => {
    (Office { ann, maya, sprint, .. }, Annex { archive, extras, .. }) = office_and_annex()
    move_to(ann, extras, root_id)
    move_to(ann, sprint, extras)
    for id in [copy sprint, copy extras] { mark_one(maya, id) }
    move_to(ann, sprint, archive)
    move_to(ann, extras, sprint)
    set_choice(maya, sprint, :ignore)
    expect news_for(maya).has("left Icons, Extras > Archive / Sprint / Extras")
  })
}

// ## An unmarked entry that entered or left

test "an unmarked entry that left for another reason doesn't bring back its folder's marked move" {
  play(() => {
    (Office { ann, maya, sprint, .. }, Annex { archive, extras, .. }) = office_and_annex()
    dropped = add_folder(ann, "Dropped", sprint)
    set_choice(maya, dropped, :ignore)
    move_to(ann, extras, dropped)
    move_to(ann, sprint, archive)
    mark_one(maya, sprint)
    move_to(ann, extras, sprint)
    expect news_for(maya) == []
    set_choice(maya, archive, :ignore)
    expect news_for(maya) == []
  })
}

test "an unmarked entry that left with a marked folder stays, even if its own move is undone" {
  play(() => {
    (Office { ann, maya, sprint, menu, .. }, Annex { archive, extras, .. }) = office_and_annex()
    set_choice(maya, archive, :ignore)
    move_to(ann, menu, extras)
    move_to(ann, sprint, archive)
    mark_one(maya, sprint)
    move_to(ann, menu, sprint)
    expect news_for(maya) == sprint_left[1..]
  })
}

test "an entry that left with a marked folder stays, if its own move is marked on an older screen" {
  play(() => {
    (Office { ann, maya, logo, sprint, .. }, Annex { archive, .. }) = office_and_annex()
    set_choice(maya, archive, :ignore)
    move_to(ann, logo, sprint)
    old_screen = report_for(maya)
    move_to(ann, sprint, archive)
    mark_one(maya, sprint)
    mark_all(maya, old_screen)
    expect news_for(maya).has("left Logo, Website / Sprint > Archive / Sprint")
  })
}

// ## A task that was elsewhere when its folder entered or left

test "a task that follows its folder into sight is reported, though that move was marked" {
  detour = each(0, 1, 2)
  play(() => {
    (Office { ann, maya, website, sprint, menu, .. }, Annex { archive, extras, .. }) =
      office_and_annex()
    set_choice(maya, website, :ignore)
    set_choice(maya, extras, :ignore)
    hiding_place = [copy website, copy extras].get(detour)
    if hiding_place is some(folder_id) { move_to(ann, menu, folder_id) } else { remove(ann, menu) }
    move_to(ann, sprint, archive)
    expect news_for(maya) == ["entered Sprint, Website > Archive"]

    mark_everything(maya)
    restore(ann, menu)
    move_to(ann, menu, sprint)
    expect news_for(maya) == ["entered Menu, Website / Sprint > Archive / Sprint"]
  })
}

test "a task that follows its folder out of sight is reported, though that move was marked" {
  play(() => {
    (Office { ann, maya, website, sprint, menu, .. }, Annex { archive, extras, icons }) =
      office_and_annex()
    set_choice(maya, archive, :ignore)
    move_to(ann, menu, website)
    move_to(ann, sprint, archive)
    for id in [copy sprint, extras, icons] { mark_one(maya, id) }
    move_to(ann, menu, sprint)
    expect news_for(maya) == ["left Menu, Website / Sprint > Archive / Sprint"]
  })
}

// ## A move between folders with the same names

test "a task that's carried over to a new Sprint says what the old one is now" {
  play(() => {
    Office { ann, maya, website, sprint, menu, .. } = office()
    rename_to(ann, sprint, "Sprint 1")
    move_to(ann, menu, add_folder(ann, "Sprint", website))
    expect news_for(maya) == [
      "added Sprint",
      "changed Sprint 1, Sprint > Sprint 1",
      "changed Menu, Website / Sprint (now Website / Sprint 1) > Website / Sprint",
    ]
    expect maya.send(Server.outline.details(menu)).events[0].action
      == :edited([:folder("Website / Sprint 1", "Website / Sprint")])
  })
}

test "a task that leaves or enters with its folder has the note on the folder that differs" {
  has_left = each(true, false)
  play(() => {
    (Office { ann, maya, website, sprint, .. }, Annex { archive, extras, .. }) = office_and_annex()
    move_to(ann, sprint, archive)
    new_sprint = add_folder(ann, "Sprint", website)
    move_to(ann, extras, new_sprint)
    set_choice(maya, if has_left { new_sprint } else { sprint }, :ignore)
    (effect, news) = (if has_left { "left" } else { "entered" }, news_for(maya))
    noted = "Website / Sprint (now Archive / Sprint)"
    expect news.has("{effect} Extras, {noted} > Website / Sprint")
    expect news.has("{effect} Icons, {noted} / Extras > Website / Sprint / Extras")
    expect news.size == 3
      and news[0] == if has_left { "changed Sprint, Website > Archive" } else { "added Sprint" }
  })
}

test "an old folder that has gone is called deleted" {
  play(() => {
    (Office { ann, maya, sprint, .. }, Annex { extras, icons, .. }) = office_and_annex()
    next = add_folder(ann, "Next", sprint)
    move_to(ann, icons, next)
    remove(ann, extras)
    rename_to(ann, next, "Extras")
    expect news_for(maya)
      .has("changed Icons, Website / Sprint / Extras (deleted) > Website / Sprint / Extras")
  })
}

test "only the first folder that differs gets a note, and only while every name is the same" {
  play(() => {
    Office { ann, maya, website, menu, .. } = office()
    rename_to(ann, website, "Old site")
    new_sprint = add_folder(ann, "Sprint", add_folder(ann, "Website"))
    move_to(ann, menu, new_sprint)
    expect news_for(maya).has("changed Menu, Website (now Old site) / Sprint > Website / Sprint")
    rename_to(ann, new_sprint, "SPRINT")
    expect news_for(maya).has("changed Menu, Website / Sprint > Website / SPRINT")
  })
}
