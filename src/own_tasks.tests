// What a member is told about their own tasks, in folders that they ignore.
import server/scenarios
import ../share/item { Status }
import ./helpers/edits {
  add_folder, add_task, give_to, move_to, remove, rename_to, restore, set_to,
}
import ./helpers/office { Office, office }
import ./helpers/reports {
  authors_for, mark_all, mark_everything, mark_one, news_for, report_for, set_choice, set_switch,
}
import ./main { play }

with scenarios

test "a task is reported from when it's given to you until you've seen it taken away" {
  play(() => {
    Office { ann, tom, maya, tom_id, maya_id, idea, .. } = office()
    set_to(tom, idea, :blocked)
    expect news_for(maya).is_empty()
    give_to(ann, idea, maya_id)
    expect news_for(maya) == ["changed Idea, To do > Blocked, Nobody > you"]
    expect authors_for(maya) == ["Tom Ann"]
    mark_everything(maya)
    give_to(ann, idea, tom_id)
    expect news_for(maya) == ["changed Idea, you > Tom"]
    mark_everything(maya)
    set_to(tom, idea, :done)
    expect news_for(maya).is_empty()
  })
}

test "a task that was yours only in between is reported just if you marked it then" {
  is_marked = each(false, true)
  play(() => {
    Office { ann, maya, tom_id, maya_id, idea, .. } = office()
    give_to(ann, idea, maya_id)
    screen = report_for(maya)
    give_to(ann, idea, tom_id)
    if is_marked {
      mark_all(maya, screen)
      expect news_for(maya) == ["changed Idea, you > Tom"]
    } else {
      expect news_for(maya).is_empty()
    }
  })
}

test "your task leaves with its folder, and is still reported afterward" {
  play(() => {
    Office { ann, tom, maya, maya_id, backlog, sprint, menu, .. } = office()
    give_to(ann, menu, maya_id)
    mark_everything(maya)
    move_to(ann, sprint, backlog)
    expect news_for(maya)
      == ["left Menu, Website / Sprint > Backlog / Sprint", "left Sprint, Website > Backlog"]
    mark_everything(maya)
    set_to(tom, menu, :done)
    expect news_for(maya) == ["changed Menu, To do > Done"]
    mark_everything(maya)
    remove(ann, menu)
    expect news_for(maya) == ["deleted Menu"]
    restore(ann, menu)
    expect news_for(maya).is_empty()
  })
}

test "out of sight, your task's own move is reported, but its folder's isn't" {
  play(() => {
    Office { ann, maya, maya_id, backlog, idea, .. } = office()
    (later, never_mind) = (add_folder(ann, "Later", backlog), add_folder(ann, "Never", backlog))
    give_to(ann, idea, maya_id)
    mark_everything(maya)
    move_to(ann, idea, later)
    expect news_for(maya) == ["changed Idea, Backlog > Backlog / Later"]
    mark_everything(maya)
    move_to(ann, later, never_mind)
    rename_to(ann, backlog, "Someday")
    expect news_for(maya).is_empty()
  })
}

test "a task that's given to you is new only if it was added since you caught up" {
  play(() => {
    Office { ann, maya, maya_id, backlog, logo, .. } = office()
    fonts = add_task(ann, "Fonts", backlog)
    set_to(ann, logo, :done)
    expect news_for(maya) == ["changed Logo, To do > Done"]
    mark_everything(maya)
    for id in [fonts, add_task(ann, "Icons", backlog)] { give_to(ann, id, maya_id) }
    expect news_for(maya) == ["changed Fonts, Nobody > you", "added Icons"]
  })
}

test "a task that was yours when you caught up is still new if the switch hid it" {
  status = each(Status.to_do, :done)
  play(() => {
    Office { ann, maya, maya_id, backlog, logo, .. } = office()
    set_switch(maya, false)
    fonts = add_task(ann, "Fonts", backlog)
    give_to(ann, fonts, maya_id)
    set_to(ann, logo, :done)
    mark_everything(maya)
    set_to(ann, fonts, status)
    expect news_for(maya).is_empty()
    set_switch(maya, true)
    expect news_for(maya) == ["added Fonts"]
  })
}

test "marking a folder's move covers that move, and not an assignment inside it" {
  play(() => {
    Office { ann, maya, maya_id, sprint, menu, .. } = office()
    archive = add_folder(ann, "Archive")
    mark_everything(maya)
    move_to(ann, sprint, archive)
    give_to(ann, menu, maya_id)
    mark_one(maya, sprint)
    set_choice(maya, archive, :ignore)
    expect news_for(maya) == ["changed Menu, Nobody > you"]
    set_switch(maya, false)
    expect news_for(maya).is_empty()
  })
}
