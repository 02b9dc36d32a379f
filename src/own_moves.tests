// What an editor is told about the items inside a folder that they've moved.
import server/scenarios
import ../share/item { root_id }
import ./catch_up
import ./helpers/edits {
  add_folder, add_task, give_to, move_to, remove, rename_to, restore, set_to,
}
import ./helpers/office { Annex, Office, office, office_and_annex }
import ./helpers/reports { mark_one, set_choice, told }
import ./main { play }

with scenarios

test "what leaves with a folder that you move isn't reported, whatever you later watch" {
  play(() => {
    Office { ann, tom, maya, website, backlog, sprint, menu, .. } = office()
    move_to(ann, sprint, backlog)
    expect told(ann) == []
    expect told(maya) == [
      "left Sprint, Website > Backlog, by Ann",
      "left Menu, Website / Sprint > Backlog / Sprint, by Ann",
    ]
    set_choice(ann, backlog, :watch)
    expect told(ann) == []
    set_choice(ann, website, :ignore)
    expect told(ann) == []

    set_choice(ann, website, none)
    set_choice(ann, backlog, :ignore)
    set_to(tom, menu, :blocked)
    expect told(ann) == []
    move_to(ann, sprint, website)
    expect told(ann) == ["changed Menu, To do > Blocked, by Tom"]
  })
}

test "a colleague's later move of that folder starts from where you put it" {
  play(() => {
    Office { ann, tom, website, backlog, sprint, .. } = office()
    move_to(ann, sprint, backlog)
    move_to(tom, sprint, website)
    expect told(ann) == [
      "entered Sprint, Backlog > Website, by Tom",
      "entered Menu, Backlog / Sprint > Website / Sprint, by Tom",
    ]
  })
}

test "your move overwrites a colleague's move of the same folder, for what's inside too" {
  play(() => {
    Office { ann, tom, website, backlog, sprint, .. } = office()
    move_to(tom, sprint, backlog)
    move_to(ann, sprint, add_folder(ann, "Later", backlog))
    expect told(ann) == []
    move_to(tom, sprint, website)
    expect told(ann).has("entered Menu, Backlog / Later / Sprint > Website / Sprint, by Tom")
  })
}

test "your move of a folder doesn't cover a colleague's move of one above it, until that's undone" {
  play(() => {
    (Office { ann, tom, website, sprint, .. }, Annex { archive, extras, .. }) = office_and_annex()
    dropped = add_folder(ann, "Dropped", website)
    for id in [copy archive, copy dropped] { set_choice(ann, id, :ignore) }
    move_to(tom, website, archive)
    move_to(ann, extras, dropped)
    expect told(ann)
      .has("left Icons, Website / Sprint / Extras > Archive / Website / Dropped / Extras, by Tom")
    move_to(tom, website, root_id)
    expect told(ann) == []
  })
}

test "what a colleague had put in the folder leaves with it, and just their move is reported" {
  play(() => {
    (Office { ann, tom, website, .. }, Annex { archive, extras, .. }) = office_and_annex()
    set_choice(ann, archive, :ignore)
    done = add_folder(ann, "Done", website)
    move_to(tom, extras, done)
    move_to(ann, done, archive)
    expect told(ann) == ["left Extras, Website / Sprint > Archive / Done, by Tom"]
  })
}

test "what a colleague had taken out of the folder keeps its entry, until they put it back" {
  is_deleted = each(false, true)
  play(() => {
    Office { ann, tom, website, backlog, sprint, menu, .. } = office()
    if is_deleted { remove(tom, menu) } else { move_to(tom, menu, website) }
    listed = told(ann)
    move_to(ann, sprint, backlog)
    expect listed.size == 1 and told(ann) == listed
    if is_deleted { restore(tom, menu) } else { move_to(tom, menu, sprint) }
    expect told(ann) == []
  })
}

test "a task that's put back in a folder that you moved is reported if a colleague takes it away" {
  play(() => {
    Office { ann, tom, backlog, sprint, menu, .. } = office()
    done = add_folder(ann, "Done")
    remove(tom, menu)
    move_to(ann, sprint, done)
    restore(tom, menu)
    move_to(tom, done, backlog)
    expect told(ann).has("left Menu, Done / Sprint > Backlog / Done / Sprint, by Tom")
  })
}

test "a move that you've marked covers what you'd added to the folder" {
  play(() => {
    (Office { ann, tom, sprint, .. }, Annex { archive, .. }) = office_and_annex()
    _ = add_task(ann, "Poster", sprint)
    move_to(tom, sprint, archive)
    mark_one(ann, sprint)
    set_choice(ann, archive, :ignore)
    expect told(ann) == []
  })
}

// ## Taking a colleague's change out of sight

test "a colleague's change stays listed when you move its task out of sight, until you mark it" {
  is_carried = each(false, true)
  play(() => {
    Office { ann, tom, backlog, sprint, menu, .. } = office()
    set_to(tom, menu, :blocked)
    move_to(ann, if is_carried { sprint } else { menu }, backlog)
    expect told(ann) == ["changed Menu, To do > Blocked, by Tom"]
    expect ann.send(Server.catch_up.reporting(menu)) is :until_marked
    mark_one(ann, menu)
    set_to(tom, menu, :done)
    expect told(ann) == []
  })
}

test "a colleague's change stays listed when you give its task away" {
  play(() => {
    Office { ann, tom, ann_id, tom_id, idea, .. } = office()
    give_to(ann, idea, ann_id)
    set_to(tom, idea, :blocked)
    give_to(ann, idea, tom_id)
    expect told(ann) == ["changed Idea, To do > Blocked, by Tom"]
    remove(tom, idea)
    expect told(ann) == ["deleted Idea, by Tom"]
  })
}

test "a later change out of sight goes if the first is undone, but not if you overwrite that" {
  is_undone = each(false, true)
  play(() => {
    Office { ann, tom, backlog, menu, .. } = office()
    set_to(tom, menu, :blocked)
    move_to(ann, menu, backlog)
    rename_to(tom, menu, "Links")
    expect told(ann) == ["changed Links, Menu > Links, To do > Blocked, by Tom"]
    if is_undone {
      set_to(tom, menu, :to_do)
      expect told(ann) == []
    } else {
      set_to(ann, menu, :done)
      expect told(ann) == ["changed Links, Menu > Links, by Tom"]
    }
  })
}

test "a change that was out of sight already isn't listed because you edit its task" {
  play(() => {
    Office { ann, tom, backlog, idea, .. } = office()
    set_to(tom, idea, :blocked)
    move_to(ann, idea, add_folder(ann, "Later", backlog))
    expect told(ann) == []
  })
}
