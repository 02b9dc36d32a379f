// What an open catch-up says is waiting, while its list holds still.
import test_tabs { BrowserTab, css }
import server/scenarios { wait }
import ../../share/item { root_id }
import ../account { joined }
import ../catch_up { Entry }
import ../drawn/on_server { make_edit, project_for, set_up }
import ../drawn/project { Project, values_changed }
import ../drawn/steps { busy_run }
import ../helpers/edits {
  add_folder, add_task, editor, give_to, move_to, remove, rename_to, restore, set_to, take_name,
}
import ../helpers/office { Office, office }
import ../helpers/reports { report_for, set_choice }
import ../helpers/tabs { headings, values }
import ../main { play }

with scenarios, test_tabs

// This first gives the page time to hear of the last edit.
fn notice(tab: BrowserTab) -> Text {
  wait(15s)
  tab.texts(css(".more p")).join("")
}

const one_more = "1 more change is waiting."
const some_gone = "Some of these no longer apply."

test "a new name for a person or a folder, or that folder's move, isn't news of the tasks" {
  play(() => {
    Office { tom, maya, sprint, .. } = office()
    tasks = ["A", "B", "C", "D", "E"].map(name => add_task(tom, name, sprint))
    tab = maya.open_tab("/")
    take_name(tom, "Thomas")
    expect notice(tab) == "" and not tab.is_visible("Update the list")
    rename_to(tom, sprint, "Past")
    expect notice(tab) == one_more
    move_to(tom, sprint, root_id)
    expect notice(tab) == one_more
    set_to(tom, tasks[2], :done)
    expect notice(tab) == "2 more changes are waiting."
    expect headings(tab) == ["Website / Sprint"]
  })
}

test "a change that's made again isn't waiting, and one that's undone has only gone" {
  play(() => {
    Office { ann, tom, maya, logo, .. } = office()
    set_to(tom, logo, :blocked)
    rename_to(tom, logo, "Brand")
    tab = maya.open_tab("/")
    set_to(ann, logo, :done)
    expect notice(tab) == one_more
    set_to(ann, logo, :blocked)
    expect notice(tab) == ""
    rename_to(ann, logo, "Logo")
    expect notice(tab) == some_gone
  })
}

test "a move to a namesake is news, and so is leaving with a folder" {
  play(() => {
    Office { tom, maya, website, backlog, logo, sprint, menu, .. } = office()
    move_to(tom, logo, sprint)
    set_to(tom, menu, :done)
    tab = maya.open_tab("/")
    rename_to(tom, sprint, "Past")
    move_to(tom, logo, add_folder(tom, "Sprint", website))
    expect notice(tab) == "3 more changes are waiting."
    move_to(tom, sprint, backlog)
    expect notice(tab) == "4 more changes are waiting."
  })
}

test "your edit of a new task isn't news, even if a colleague changes it and changes it back" {
  play(() => {
    Office { ann, tom, tom_id, website, .. } = office()
    poster = add_task(tom, "Poster", website)
    give_to(tom, poster, tom_id)
    tab = ann.open_tab("/")
    rename_to(ann, poster, "Flyer")
    set_to(tom, poster, :done)
    set_to(tom, poster, :to_do)
    expect notice(tab) == ""
    give_to(tom, poster, none)
    expect notice(tab) == one_more
  })
}

test "your taking an entry out of sight isn't news, but what your restore brings back is" {
  play(() => {
    Office { ann, tom, backlog, logo, sprint, menu, .. } = office()
    move_to(tom, logo, sprint)
    set_to(tom, menu, :done)
    remove(tom, menu)
    tab = ann.open_tab("/")
    move_to(ann, sprint, backlog)
    expect notice(tab) == some_gone
    restore(ann, menu)
    expect notice(tab) == one_more
  })
}

test "an entry on a full screen isn't counted for losing its place among the first 200" {
  set_time_limit(2m)
  play(() => {
    Office { tom, maya, website, .. } = office()
    tasks = List.filled_by(200, i => add_task(tom, "Task {i.zero_pad(3)}", website))
    tab = maya.open_tab("/")
    _ = add_task(tom, "First", website)
    expect notice(tab) == one_more
    set_to(tom, tasks[199], :done)
    expect notice(tab) == "2 more changes are waiting."
  })
}

// ## Drawn edits

// Whether `entry` tells of something that `other` doesn't. This goes by how the item really
// differs between the two projects that they were made from.
fn tells_more(entry: Entry, project: Project, other: Entry?, other_project: Project) -> Bool {
  rival = other else return true
  has_moved = entry.differences.any(it => it is :folder(_, _))
  if entry.effect != rival.effect and (entry.effect is not :changed or has_moved) { return true }

  now = project.get(entry.id) else return false
  differing = values_changed(other_project.get(entry.id) else return true, now)
  if entry.effect is :added { return not differing.is_empty() }

  entry.differences.any(it => match it {
    :name(_, _) => differing.has("name")
    :status(_, _) => differing.has("status")
    :assignee(_, _) => differing.has("assignee")
    :folder(_, _) => differing.has("folder")
  })
}

test "the notice counts just the entries that tell of something that the screen doesn't" {
  set_time_limit(5m)
  seed = each(1..=12)
  steps = busy_run(seed).filter(it => it.subject() is not none)[..24]
  play(() => {
    tom = editor("Tom")
    (ids, maya) = (set_up(tom), joined("Maya"))
    set_choice(maya, ids[1 + seed % 4], :ignore)
    first = project_for(tom)
    tab = maya.open_tab("/")
    var shown = List<Entry>(), then = copy first
    for i, step in steps {
      if i % 6 == 0 {
        tab.reload()
        (shown, then) = (report_for(maya).entries, project_for(tom))
      }

      if i % 6 == 1 { take_name(tom, "Tom {i}") }
      make_edit(tom, first, project_for(tom), ids, step) catch refusal {
        expect refusal.kind is :invalid
      }

      (listed, now) = (report_for(maya).entries, project_for(tom))
      more =
        listed.count(it => tells_more(it, now, shown.first_where(was => was.id == it.id), then))
      has_gone =
        shown.any(it => tells_more(it, then, listed.first_where(later => later.id == it.id), now))
      expect notice(tab)
        == if more > 0 {
          "{more.with_noun("more change is", "more changes are")} waiting."
        } else if has_gone {
          some_gone
        } else {
          ""
        }
    }
  })
}

// ## Names on a list that holds still

test "an open list stops using a folder's old name once you've marked its rename" {
  play(() => {
    Office { tom, maya, website, sprint, menu, .. } = office()
    rename_to(tom, sprint, "Past")
    move_to(tom, menu, website)
    tab = maya.open_tab("/")
    _ = add_task(tom, "Poster")
    tab.click("Mark Past as seen")
    expect values(tab) == ["Website / Past → Website"] and notice(tab) == one_more
  })
}

test "an open list takes your new name for a folder, but not a colleague's later change" {
  play(() => {
    Office { ann, tom, website, logo, sprint, menu, .. } = office()
    move_to(tom, menu, website)
    _ = add_task(tom, "Fresh", sprint)
    tab = ann.open_tab("/")
    rename_to(ann, sprint, "Past")
    expect notice(tab) == "" and headings(tab) == ["Website", "Website / Past"]
    expect values(tab) == ["Website / Past → Website", "To do"]

    set_to(tom, menu, :done)
    set_to(ann, logo, :done)
    expect notice(tab) == one_more
    expect values(tab) == ["Website / Past → Website", "To do"]
  })
}
