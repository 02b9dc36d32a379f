import test_tabs { css }
import server/scenarios
import ../helpers/edits { add_folder, add_task, give_to, move_to, remove, set_to }
import ../helpers/office { Office, office }
import ../helpers/reports { mark_everything, report_for, set_switch }
import ../helpers/tabs { headings, listed, values }
import ../main { play }

with scenarios, test_tabs

test "an entry is under “Your tasks” for its assignee, with the switch on or off" {
  is_on = each(true, false)
  play(() => {
    Office { ann, tom, maya, tom_id, maya_id, logo, .. } = office()
    set_switch(maya, is_on)
    give_to(ann, logo, tom_id)
    give_to(ann, logo, maya_id)
    (tab, toms) = (maya.open_tab("/"), tom.open_tab("/"))
    expect headings(tab) == ["Your tasks"] and values(tab) == ["Nobody → you", "To do"]
    expect tab.texts(css(".place")) == ["Website"] and tab.has_text(css(".entry"), "By Ann")
    expect headings(toms) == ["Website"] and values(toms) == ["Nobody → Maya"]
    expect toms.texts(css(".filter button")) == ["All 1", "Changed 1"]

    tab.click("Mark Logo as seen")
    give_to(ann, logo, tom_id)
    tab.reload()
    expect headings(tab) == ["Your tasks"] and values(tab) == ["you → Tom", "To do"]
  })
}

test "a task that leaves or is deleted gives its status and its assignee" {
  play(() => {
    Office { ann, tom, maya, maya_id, backlog, sprint, menu, .. } = office()
    give_to(ann, menu, maya_id)
    for member in [copy maya, copy tom] { mark_everything(member) }
    move_to(ann, sprint, backlog)
    tab = maya.open_tab("/")
    expect headings(tab) == ["Your tasks", "Website"] and listed(tab) == ["Menu", "Sprint"]
    expect values(tab)
      == ["Website / Sprint → Backlog / Sprint", "To do", "you", "Website → Backlog"]
    expect tab.texts(css(".place")) == ["Backlog / Sprint"]

    tab.click("Mark all as seen")
    set_to(ann, menu, :done)
    tab.reload()
    expect values(tab) == ["To do → Done", "you"]
    expect values(tom.open_tab("/")) == ["Website → Backlog", "To do → Done"]

    tab.click("Mark all as seen")
    remove(ann, menu)
    tab.reload()
    expect tab.texts(css(".yours .effect")) == ["Deleted task"] and values(tab) == ["Done", "you"]
    expect values(tom.open_tab("/")) == ["Website → Backlog", "To do", "Maya"]
  })
}

test "a new task gives both too, and a folder called “Your tasks” has its own heading" {
  play(() => {
    Office { ann, maya, tom_id, maya_id, backlog, .. } = office()
    give_to(ann, add_task(ann, "Icons", backlog), maya_id)
    give_to(ann, add_task(ann, "Fonts", add_folder(ann, "Your tasks")), tom_id)
    tab = maya.open_tab("/")
    expect headings(tab) == ["Your tasks", "Top level", "Your tasks"]
    expect tab.texts(css(".yours a")) == ["Icons"]
      and values(tab) == ["To do", "you", "To do", "Tom"]
    expect tab.texts(css(".filter button")) == ["All 3", "Yours 1", "New 3"]
  })
}

test "your entries take the first places, and can be marked by themselves" {
  set_time_limit(2m)
  play(() => {
    Office { ann, maya, maya_id, website, menu, .. } = office()
    for number in 0..220 { _ = add_task(ann, "Task {number}", website) }
    give_to(ann, menu, maya_id)
    tab = maya.open_tab("/")
    expect report_for(maya).total == 221 and listed(tab).size == 200 and listed(tab)[0] == "Menu"
    tab.click("Yours 1")
    expect listed(tab) == ["Menu"]
    tab.click("Mark the 1 shown as seen")
    expect report_for(maya).total == 220 and headings(tab) == ["Website"]
  })
}
