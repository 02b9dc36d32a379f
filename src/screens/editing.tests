import test_tabs { css }
import server/scenarios { becomes_true, wait }
import ../catch_up { news_for }
import ../items { current, editor, set_to }
import ../main { play }
import ../sample { busy_week }

with scenarios, test_tabs

test "an editor fills an empty project, and a lost reply adds nothing twice" {
  play(() => {
    tab = editor("ann").open_tab("/tasks")
    tab.click("Add a folder")
    for name in ["Design", "design"] {
      tab.type("New folder", name)
      tab.click("Add")
    }

    expect tab.is_visible("There's already a folder called “Design” there.")
    tab.click("Open Design")
    tab.type("New task", "Logo")
    tab.set_network(:lost_reply(1))
    tab.click("Add")
    wait(45s)
    expect tab.texts(css("tbody td")) == ["Logo", "To do", "Design"] and tab.value("New task") == ""
  })
}

test "an editor sets a status from the table, or from the task" {
  play(() => {
    week = busy_week()
    tab = week.tom.open_tab("/tasks")
    tab.click("Status of Email receipts: To do")
    tab.click(css("[role=menuitemradio]", text: "Blocked"))
    expect news_for(week.maya).has("changed Email receipts, To do > Blocked")
    tab.click(css("tbody a", text: "Email receipts"))
    tab.click("Done")
    expect tab.texts(css("[aria-pressed=true]")) == ["Done"]
    expect news_for(week.maya).has("changed Email receipts, To do > Done")
  })
}

test "the slower of two editors is told what the other set" {
  play(() => {
    week = busy_week()
    id = week.id("Dark mode")
    tab = week.tom.open_tab("/tasks?id={id}")
    tab.set_network(:late_request(2s))
    tab.click("Done")
    set_to(week.ines, id, :blocked)
    expect becomes_true(
      10s,
      () => tab.has_text(css("body"), "Someone has just set that task to “Blocked”."),
    )
    expect current(week.tom, id).kind is :task(:blocked)
  })
}
