import test_tabs { css }
import server/scenarios { becomes_true }
import ../helpers/edits { add_task, give_to, remove, set_to }
import ../helpers/office { Office, office }
import ../helpers/reports { report_for, set_switch }
import ../main { play }

with scenarios, test_tabs

test "a member's unfinished tasks are listed by folder and then name, and nothing is marked" {
  play(() => {
    Office { ann, maya, tom_id, maya_id, website, logo, menu, idea, .. } = office()
    set_switch(maya, each(true, false))
    [banner, done, gone, toms] =
      ["banner", "Done", "Gone", "Tom's"].map(it => add_task(ann, it, website)) else never
    for id in [menu, logo, idea, copy banner, copy done, copy gone] { give_to(ann, id, maya_id) }
    give_to(ann, toms, tom_id)
    set_to(ann, banner, :blocked)
    set_to(ann, done, :done)
    remove(ann, gone)

    (report, tab) = (report_for(maya), maya.open_tab("/my-tasks"))
    expect tab.texts(css("tbody td")) == [
      "Idea", "To do", "Backlog",
      "banner", "Blocked", "Website",
      "Logo", "To do", "Website",
      "Menu", "To do", "Website / Sprint",
    ]
    tab.click("Idea")
    expect tab.texts(css("h1")) == ["Idea"] and report_for(maya) == report
  })
}

test "the list follows a colleague's edits, and says when it's empty" {
  play(() => {
    Office { ann, maya, maya_id, menu, .. } = office()
    (tab, empty) = (maya.open_tab("/my-tasks"), "You have no unfinished tasks.")
    expect tab.is_visible(empty)
    give_to(ann, menu, maya_id)
    expect becomes_true(15s, () => tab.texts(css("tbody a")) == ["Menu"])
    set_to(ann, menu, :done)
    expect becomes_true(15s, () => tab.is_visible(empty))
  })
}
