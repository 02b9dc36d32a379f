// What people are told of something that's been deleted and restored.
import server/scenarios { kill, start }
import ./helpers/edits {
  add_folder, add_task, give_to, move_to, remove, rename_to, restore, set_to,
}
import ./helpers/office { Office, office }
import ./helpers/reports {
  mark_all, mark_everything, mark_one, news_for, places_for, report_for, set_choice, told,
}
import ./main { play }

with scenarios

test "restoring a task tells you what a colleague did before deleting it, and to others it's new" {
  play(() => {
    Office { ann, tom, maya, ann_id, logo, .. } = office()
    rename_to(tom, logo, "Brand")
    set_to(tom, logo, :blocked)
    give_to(tom, logo, ann_id)
    remove(tom, logo)
    for member in [copy ann, copy maya] {
      expect told(member) == ["deleted Logo, by Tom"]
      mark_one(member, logo)
    }

    restore(ann, logo)
    edits: List<Text> = ["changed Brand, Logo > Brand, To do > Blocked, Nobody > you, by Tom"]
    expect told(ann) == edits and report_for(ann).entries[0].is_yours
    kill()
    start([])
    expect told(ann) == edits
    mark_one(ann, logo)
    expect told(ann) == [] and told(maya) == ["added Brand, by Ann"]
  })
}

test "restoring a task tells of a colleague's move, and of nothing if they only deleted it" {
  play(() => {
    Office { ann, tom, website, logo, menu, .. } = office()
    remove(tom, logo)
    move_to(tom, menu, website)
    remove(tom, menu)
    mark_everything(ann)
    for id in [logo, menu] { restore(ann, id) }
    expect told(ann) == ["changed Menu, Website / Sprint > Website, by Tom"]
  })
}

test "restoring a folder tells of a colleague's unseen edits, in whichever order you'd marked" {
  is_late = each(false, true)
  play(() => {
    Office { ann, tom, website, .. } = office()
    drafts = add_folder(ann, "Drafts")
    rename_to(tom, drafts, "Sketches")
    screen = report_for(ann)
    if not is_late { mark_all(ann, screen) }
    move_to(tom, drafts, website)
    remove(tom, drafts)
    mark_one(ann, drafts)
    if is_late { mark_all(ann, screen) }
    restore(ann, drafts)
    expect told(ann) == ["changed Sketches, Top level > Website, by Tom"]
  })
}

test "a colleague's edits still wait after a task is deleted, marked and restored a second time" {
  play(() => {
    Office { ann, tom, logo, .. } = office()
    set_to(tom, logo, :blocked)
    for _ in 0..2 {
      remove(tom, logo)
      expect told(ann) == ["deleted Logo, by Tom"]
      mark_one(ann, logo)
      restore(ann, logo)
      expect told(ann) == ["changed Logo, To do > Blocked, by Tom"]
    }
  })
}

test "a folder whose name has been taken can't be restored, so its task comes back at the top" {
  play(() => {
    Office { ann, tom, maya, website, sprint, menu, .. } = office()
    for id in [copy menu, copy sprint] { remove(tom, id) }
    _ = add_folder(tom, "sprint", website)
    expect restore(ann, sprint) fails e
      and e.message == "There's already a folder called “sprint” there."
    restore(ann, menu)
    expect told(maya).has("changed Menu, Website / Sprint > Top level, by Ann")
  })
}

test "a folder that you ignore is still ignored once it's restored" {
  play(() => {
    Office { tom, maya, sprint, menu, .. } = office()
    set_choice(maya, sprint, :ignore)
    for id in [menu, copy sprint] { remove(tom, id) }
    restore(tom, sprint)
    _ = add_task(tom, "Fresh", sprint)
    expect news_for(maya) == []
    set_choice(maya, sprint, none)
    expect news_for(maya) == ["added Fresh", "deleted Menu"]
    expect places_for(maya) == ["Website / Sprint: Fresh", "Website / Sprint: Menu"]
  })
}
