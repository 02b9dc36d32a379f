import test_tabs
import server/scenarios { wait }
import ./catch_up { Team, team }
import ./helpers/edits { add_task, editor, move_to, remove, rename_to, restore, set_to }
import ./helpers/reports { authors_for, report_for, set_choice }
import ./main { play }
import ./moves { Studio, studio }

with scenarios

test "an entry names only those whose edits lasted, and has the time of the last" {
  play(() => {
    (Team { ann, bo, logo, .. }, cy, di) = (team(), editor("cy"), editor("di"))
    set_to(di, logo, :blocked)
    set_to(cy, logo, :done)
    wait(1h)
    rename_to(ann, logo, "Mark")
    renamed = Clock.now()
    wait(1h)
    remove(di, logo)
    restore(di, logo)
    expect authors_for(bo) == ["cy ann"]
    expect renamed - 1m < report_for(bo).entries[0].at < renamed + 1m
    expect authors_for(cy) == ["ann"]
    remove(di, logo)
    expect authors_for(bo) == ["di"]
  })
}

test "a task that left with its folder names whoever moved the folder" {
  play(() => {
    (Team { ann, bo, design, legal, logo, .. }, cy) = (team(), editor("cy"))
    rename_to(ann, logo, "Mark")
    rename_to(ann, logo, "Logo")
    move_to(cy, design, legal)
    expect authors_for(bo) == ["cy", "cy"]
  })
}

test "someone who changes their name is credited by the new one, and keeps their place"
    with test_tabs {
  play(() => {
    Team { ann, bo, logo, .. } = team()
    set_to(ann, logo, :done)
    _ = add_task(editor("cy"), "Poster")
    tab = ann.open_tab("/account")
    tab.type("The name shown beside your edits", "Annika")
    tab.click("Save name")
    expect authors_for(bo) == ["cy", "Annika"] and authors_for(ann) == ["cy"]
  })
}

test "nobody is named for moving a folder that the task is no longer in" {
  play(() => {
    (Studio { ann, maya, website, archive, backlog, sprint, menu, .. }, cy) =
      (studio(), editor("cy"))
    set_choice(maya, archive, :ignore)
    move_to(ann, sprint, archive)
    wait(1h)
    move_to(cy, website, backlog)
    entry = report_for(maya).entries.first_where(it => it.id == menu) else panic("Menu has left")
    expect entry.authors == ["ann"] and entry.at < Clock.now() - 59m
  })
}
