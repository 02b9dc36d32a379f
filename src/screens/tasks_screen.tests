import test_tabs { css }
import server/scenarios { TestClient, becomes_true }
import ../account { joined }
import ../helpers/busy_week { busy_week }
import ../helpers/edits { add_task, give_to, move_to, nest, rename_to }
import ../helpers/office { Office, office }
import ../helpers/reports { mark_everything, set_switch }
import ../main { play }

with scenarios, test_tabs

test "a member browses the folders, and sees how far along each is" {
  play(() => {
    tab = busy_week().maya.open_tab("/tasks")
    expect tab.texts(css("[role=treeitem]"))[..8] == [
      "Whole project",
      "Backlog",
      "Coupon codes",
      "Dark mode",
      "Operations",
      "Legal",
      "Review the privacy policy",
      "Book the launch venue",
    ]
    expect tab.texts(css(".subfolders small")) == ["0 of 2 done", "1 of 2 done", "1 of 6 done"]
    bar = css(".subfolders li:last-child progress")
    expect tab.attribute(bar, "value") == "1" and tab.attribute(bar, "max") == "6"
    expect tab.count(css("tbody tr")) == 10

    tab.click("Open Operations")
    expect tab.is_visible("Not reported in your catch-up")
    expect tab.texts(css("tbody td")) == [
      "Book the launch venue", "Done", "Nobody", "Operations",
      "Review the privacy policy", "Blocked", "Nobody", "Operations / Legal",
    ]
  })
}

test "a task's history has the edits that canceled out" {
  play(() => {
    tab = busy_week().maya.open_tab("/tasks")
    tab.click(css("[role=treeitem]", text: "Email receipts"))
    expect tab.texts(css("article nav a")) == ["Whole project", "Website", "Checkout"]
    expect tab.texts(css(".current-status")) == ["To do"]
      and tab.is_visible("Reported in your catch-up")
    expect tab.texts(css(".history p")) == [
      "Tom changed this 2 hours ago",
      "Tom changed this 5 hours ago",
      "Ines added this 5 hours ago",
    ]
    expect tab.texts(css(".history dd")) == ["Blocked → To do", "To do → Blocked"]
  })
}

test "a task's page says truly whether it's reported" {
  set_time_limit(2m)
  play(() => {
    Office { ann, maya, tom_id, maya_id, backlog, logo, idea, .. } = office()
    (no, for_now) =
      ("Not reported in your catch-up", "Reported in your catch-up until you mark it as seen")
    expect reporting_on(maya, idea) == no
    give_to(ann, idea, maya_id)
    expect reporting_on(maya, idea) == "Reported in your catch-up, since it's yours"
    set_switch(maya, false)
    give_to(ann, logo, maya_id)
    expect reporting_on(maya, idea) == no
      and reporting_on(maya, logo) == "Reported in your catch-up"

    set_switch(maya, true)
    mark_everything(maya)
    for id in [copy idea, copy logo] { give_to(ann, id, tom_id) }
    move_to(ann, logo, backlog)
    expect reporting_on(maya, idea) == for_now and reporting_on(maya, logo) == for_now
    mark_everything(maya)
    expect reporting_on(maya, idea) == no and reporting_on(maya, logo) == no
  })
}

fn reporting_on(member: TestClient, id: Str) -> Text {
  member.open_tab("/tasks?id={id}").texts(css(".reported")).join("")
}

test "an entry leads to its task, even a deleted one" {
  play(() => {
    tab = busy_week().maya.open_tab("/")
    tab.click("Translate the blog")
    expect tab.texts(css("h1")) == ["Translate the blog"]
      and tab.is_visible("This has been deleted.")
  })
}

// The whole project's row is at aria-level 1.
fn name_at(level: Int) -> Text {
  css("[aria-level='{level + 1}'] > :nth-child(2) > :last-child")
}

test "the tree has room for a name at every level, and scrolls for a long one" {
  set_time_limit(2m)
  is_editor = each(true, false)
  play(() => {
    Office { ann, maya, .. } = office()
    levels = nest(ann)
    for level in 1..=20 { rename_to(ann, levels[level], "Folder at level {level}") }
    _ = add_task(ann, "The deepest task", levels[20])
    tab = (if is_editor { copy ann } else { maya }).open_tab("/tasks")
    tab.resize(1000, 1200)
    tree = tab.bounding_box(css("[role=tree]"))
    names = tab.bounding_boxes(css("[role=treeitem] > :nth-child(2) > :last-child"))
    expect names.size == 28
      and names.all(it => it.width > 20.0 and it.x + it.width < tree.x + tree.width)
    expect not tab.overflows_horizontally(css("[role=tree]"))
    for level in 12..=21 { expect not tab.overflows_horizontally(name_at(level)) }

    rename_to(ann, levels[20], "A name that is much too long for the room that the tree has")
    expect becomes_true(15s, () => tab.overflows_horizontally(css("[role=tree]")))
    expect not tab.overflows_horizontally(name_at(20))
  })
}

test "an empty project and a wrong address each say so" {
  play(() => {
    tab = joined("ann").open_tab("/tasks")
    expect tab.is_visible("There are no tasks here yet.")
    tab.visit("/tasks?id=made-up")
    expect tab.is_visible("There's no such task or folder.")
  })
}
