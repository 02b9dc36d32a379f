// What an entry calls a folder that has been renamed, when a new one has taken its old name.
import server/scenarios
import ./helpers/edits { add_folder, add_task, give_to, move_to, remove, rename_to, set_to }
import ./helpers/office { Office, office }
import ./helpers/reports { mark_everything, mark_one, news_for, places_for, set_choice }
import ./main { play }

with scenarios

test "a task enters from a folder under the name that it had when you marked everything" {
  play(() => {
    Office { tom, maya, website, sprint, menu, .. } = office()
    set_choice(maya, sprint, :ignore)
    rename_to(tom, website, "Shop")
    _ = add_folder(tom, "Website")
    mark_everything(maya)
    move_to(tom, menu, website)
    expect news_for(maya) == ["entered Menu, Shop / Sprint > Shop"]
  })
}

test "an old side has the name that you gave a folder, and a heading has its present one" {
  play(() => {
    Office { ann, tom, maya, website, sprint, menu, .. } = office()
    rename_to(ann, sprint, "Past")
    new_sprint = add_folder(ann, "Sprint", website)
    move_to(tom, menu, website)
    expect news_for(ann) == ["changed Menu, Website / Past > Website"]
    expect news_for(maya).has("changed Menu, Website / Sprint > Website")

    _ = add_task(tom, "Fresh", new_sprint)
    remove(tom, menu)
    expect news_for(ann) == ["deleted Menu", "added Fresh"]
    expect places_for(ann) == ["Website / Past: Menu", "Website / Sprint: Fresh"]
    expect places_for(maya) == ["Website: Past", "Website: Sprint"] + places_for(ann)
  })
}

test "marking just the rename changes the old side, which then needs no note" {
  play(() => {
    Office { tom, maya, website, sprint, menu, .. } = office()
    rename_to(tom, sprint, "Past")
    move_to(tom, menu, add_folder(tom, "Sprint", website))
    expect news_for(maya)
      .has("changed Menu, Website / Sprint (now Website / Past) > Website / Sprint")
    mark_one(maya, sprint)
    expect news_for(maya) == ["added Sprint", "changed Menu, Website / Past > Website / Sprint"]
  })
}

test "your name for a folder stands, even if a colleague has gone back to the old one" {
  play(() => {
    Office { ann, tom, website, logo, sprint, menu, .. } = office()
    rename_to(ann, sprint, "Past")
    rename_to(tom, sprint, "Sprint")
    set_to(ann, logo, :done)
    move_to(tom, menu, website)
    expect news_for(ann)
      == ["changed Sprint, Past > Sprint", "changed Menu, Website / Past > Website"]
  })
}

test "your name for a folder gives way to a later one that you've seen or put the task under" {
  way = each("marked", "marked move", "moved")
  play(() => {
    Office { ann, tom, website, backlog, logo, sprint, menu, .. } = office()
    rename_to(ann, website, "Site")
    rename_to(tom, website, "Shop")
    if way == "marked" {
      set_to(tom, menu, :done)
      mark_one(ann, menu)
    } else if way == "marked move" {
      move_to(tom, sprint, add_folder(ann, "Old", website))
      mark_one(ann, sprint)
    } else {
      for id in [copy backlog, sprint] { move_to(ann, menu, id) }
    }

    move_to(tom, menu, backlog)
    expect news_for(ann).any(it => it.starts_with("left Menu, Shop / "))
  })
}

test "a deleted folder has its last name in a heading, and beside your task" {
  play(() => {
    Office { ann, tom, maya, maya_id, backlog, sprint, menu, .. } = office()
    fonts = add_task(ann, "Fonts", sprint)
    give_to(ann, fonts, maya_id)
    mark_everything(maya)
    rename_to(tom, sprint, "Past")
    move_to(tom, menu, backlog)
    for id in [fonts, copy sprint] { remove(tom, id) }
    expect places_for(maya) == ["Website / Past: Fonts", "Website: Sprint", "Website / Past: Menu"]

    // Its Deleted entry doesn't show the rename.
    mark_one(maya, sprint)
    expect news_for(maya) == ["deleted Fonts", "left Menu, Website / Sprint > Backlog"]
  })
}
