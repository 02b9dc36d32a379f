import test_tabs { css }
import server/scenarios
import ../account { joined }
import ../main { play }
import ../sample { busy_week }

with scenarios, test_tabs

test "a member browses the folders, and sees how far along each is" {
  play(() => {
    tab = busy_week().maya.open_tab("/tasks")
    expect tab.texts(css("[role=treeitem]"))[..8] == [
      "Whole project",
      "Backlog",
      "Coupon codes",
      "Dark mode",
      "Operations",
      "Legal",
      "Review the privacy policy",
      "Book the launch venue",
    ]
    expect tab.texts(css(".subfolders small")) == ["0 of 2 done", "1 of 2 done", "1 of 6 done"]
    bar = css(".subfolders li:last-child progress")
    expect tab.attribute(bar, "value") == "1" and tab.attribute(bar, "max") == "6"
    expect tab.count(css("tbody tr")) == 10

    tab.click("Open Operations")
    expect tab.is_visible("Not reported in your catch-up")
    expect tab.texts(css("tbody td")) == [
      "Book the launch venue", "Done", "Nobody", "Operations",
      "Review the privacy policy", "Blocked", "Nobody", "Operations / Legal",
    ]
  })
}

test "a task's history has the edits that canceled out" {
  play(() => {
    tab = busy_week().maya.open_tab("/tasks")
    tab.click(css("[role=treeitem]", text: "Email receipts"))
    expect tab.texts(css("article nav a")) == ["Whole project", "Website", "Checkout"]
    expect tab.texts(css(".current-status")) == ["To do"]
      and tab.is_visible("Reported in your catch-up")
    expect tab.texts(css(".history p")) == [
      "Tom changed this 2 hours ago",
      "Tom changed this 5 hours ago",
      "Ines added this 5 hours ago",
    ]
    expect tab.texts(css(".history dd")) == ["Blocked → To do", "To do → Blocked"]
  })
}

test "an entry leads to its task, even a deleted one" {
  play(() => {
    tab = busy_week().maya.open_tab("/")
    tab.click("Translate the blog")
    expect tab.texts(css("h1")) == ["Translate the blog"]
      and tab.is_visible("This has been deleted.")
  })
}

test "an empty project and a wrong address each say so" {
  play(() => {
    tab = joined("ann").open_tab("/tasks")
    expect tab.is_visible("There are no tasks here yet.")
    tab.visit("/tasks?id=made-up")
    expect tab.is_visible("There's no such task or folder.")
  })
}
