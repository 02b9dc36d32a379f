import test_tabs
import server/scenarios { wait }
import ./helpers/edits { add_task, editor, move_to, remove, rename_to, restore, set_to }
import ./helpers/office { Annex, Office, office, office_and_annex }
import ./helpers/reports { authors_for, report_for, set_choice }
import ./main { play }

with scenarios

test "an entry names only those whose edits lasted, and has the time of the last" {
  play(() => {
    (Office { ann, tom, maya, logo, .. }, di) = (office(), editor("Di"))
    set_to(di, logo, :blocked)
    set_to(tom, logo, :done)
    wait(1h)
    rename_to(ann, logo, "Mark")
    renamed = Clock.now()
    wait(1h)
    remove(di, logo)
    restore(di, logo)
    expect authors_for(maya) == ["Tom Ann"]
    expect renamed - 1m < report_for(maya).entries[0].at < renamed + 1m
    expect authors_for(tom) == ["Ann"]
    remove(di, logo)
    expect authors_for(maya) == ["Di"]
  })
}

test "a task that left with its folder names whoever moved the folder" {
  play(() => {
    Office { ann, tom, maya, website, backlog, logo, .. } = office()
    rename_to(ann, logo, "Mark")
    rename_to(ann, logo, "Logo")
    move_to(tom, website, backlog)
    expect authors_for(maya) == ["Tom", "Tom", "Tom", "Tom"]
  })
}

test "someone who changes their name is credited by the new one, and keeps their place"
    with test_tabs {
  play(() => {
    Office { ann, tom, maya, logo, .. } = office()
    set_to(ann, logo, :done)
    _ = add_task(tom, "Poster")
    tab = ann.open_tab("/account")
    tab.type("The name shown beside your edits", "Annika")
    tab.click("Save name")
    expect authors_for(maya) == ["Tom", "Annika"] and authors_for(ann) == ["Tom"]
  })
}

test "nobody is named for moving a folder that the task is no longer in" {
  play(() => {
    (Office { ann, tom, maya, website, backlog, sprint, menu, .. }, Annex { archive, .. }) =
      office_and_annex()
    set_choice(maya, archive, :ignore)
    move_to(ann, sprint, archive)
    wait(1h)
    move_to(tom, website, backlog)
    entry = report_for(maya).entries.first_where(it => it.id == menu) else panic("Menu has left")
    expect entry.authors == ["Ann"] and entry.at < Clock.now() - 59m
  })
}
