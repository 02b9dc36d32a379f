import test_tabs { BrowserTab, css }
import server/scenarios { becomes_true, wait }
import ../helpers/busy_week { busy_week }
import ../helpers/edits { current, editor, move_to, nest, remove, rename_to, set_to, too_deep }
import ../helpers/office { Annex, Office, office_and_annex }
import ../helpers/reports { news_for }
import ../main { play }

with scenarios, test_tabs

test "an editor fills an empty project, and a lost reply adds nothing twice" {
  play(() => {
    tab = editor("ann").open_tab("/tasks")
    tab.click("Add a folder")
    for name in ["Design", "design"] {
      tab.type("New folder", name)
      tab.click("Add")
    }

    expect tab.is_visible("There's already a folder called “Design” there.")
    tab.click("Open Design")
    tab.type("New task", "Logo")
    tab.set_network(:lost_reply(1))
    tab.click("Add")
    wait(45s)
    expect tab.texts(css("tbody td")) == ["Logo", "To do", "Nobody", "Design"]
      and tab.value("New task") == ""
  })
}

test "an editor sets a status from the table, or from the task" {
  play(() => {
    week = busy_week()
    tab = week.tom.open_tab("/tasks")
    tab.click("Status of Email receipts: To do")
    tab.click(css("[role=menuitemradio]", text: "Blocked"))
    expect news_for(week.maya).has("changed Email receipts, To do > Blocked")
    tab.click(css("tbody a", text: "Email receipts"))
    tab.click("Done")
    expect tab.texts(css("[aria-pressed=true]")) == ["Done"]
    expect news_for(week.maya).has("changed Email receipts, To do > Done")
  })
}

test "the slower of two editors is told what the other set" {
  play(() => {
    week = busy_week()
    id = week.id("Dark mode")
    tab = week.tom.open_tab("/tasks?id={id}")
    tab.set_network(:late_request(2s))
    tab.click("Done")
    set_to(week.ines, id, :blocked)
    expect becomes_true(
      10s,
      () => tab.has_text(css("body"), "Someone has just set that task to “Blocked”."),
    )
    expect current(week.tom, id).kind is :task(:blocked)
  })
}

test "a rename doesn't overwrite a colleague's until the editor says so" {
  play(() => {
    week = busy_week()
    id = week.id("Dark mode")
    tab = week.tom.open_tab("/tasks?id={id}")
    tab.click("Rename")
    tab.type("New name", "Night mode")
    rename_to(week.ines, id, "Dark theme")
    tab.click("Save")
    expect tab.has_text(css("dialog"), "This changed to “Dark theme” while you were editing")
    expect current(week.tom, id).name == "Dark theme"
    tab.click("Keep mine")
    tab.click("Save")
    expect tab.texts(css("h1")) == ["Night mode"] and tab.count(css("dialog")) == 0
  })
}

test "a folder can be moved anywhere but into itself" {
  play(() => {
    week = busy_week()
    tab = week.tom.open_tab("/tasks?id={week.id("Website")}")
    tab.click("Move")
    tab.press_in("To folder", "arrowdown")
    expect tab.texts(css("[role=option]")) == ["Backlog", "Operations", "Operations / Legal"]
    tab.type("To folder", "leg")
    expect tab.texts(css("[role=option]")) == ["Operations / Legal"]
    tab.click(css("[role=option]", text: "Operations / Legal"))
    tab.click("Move it")
    expect tab.texts(css("article nav a"))[..3] == ["Whole project", "Operations", "Legal"]
  })
}

test "dragging a task onto a folder moves it there" {
  play(() => {
    week = busy_week()
    tab = week.tom.open_tab("/tasks")
    tab.drag(css("[role=treeitem]", text: "Dark mode"), css("[role=treeitem]", text: "Content"))
    expect becomes_true(
      5s,
      () => news_for(week.maya).has("entered Dark mode, Backlog > Website / Content"),
    )
  })
}

fn tree_row(name: Str) -> Text { css("[role=treeitem]", text: name) }

test "a drop doesn't overwrite a colleague's move that was made during the drag" {
  play(() => {
    week = busy_week()
    tab = week.tom.open_tab("/tasks")
    tab.hover(tree_row("Dark mode"))
    tab.pointer_down()
    tab.hover(tree_row("Operations"))
    move_to(week.ines, week.id("Dark mode"), week.id("Legal"))
    wait(3s)
    tab.hover(tree_row("Checkout"))
    tab.pointer_up()
    wait(3s)
    expect current(week.tom, week.id("Dark mode")).folder_id == week.id("Legal")
    expect tab.screen().contains("Someone has just moved that")

    tab.drag(tree_row("Dark mode"), tree_row("Checkout"))
    expect becomes_true(
      5s,
      () => current(week.tom, week.id("Dark mode")).folder_id == week.id("Checkout"),
    )
  })
}

test "a drop that waits behind a slow one doesn't overwrite a colleague's move meanwhile" {
  play(() => {
    week = busy_week()
    tab = week.tom.open_tab("/tasks")
    tab.set_network(:late_request(10s), only: "items/move")
    tab.drag(tree_row("Gift cards"), tree_row("Checkout"))
    tab.drag(tree_row("Dark mode"), tree_row("Checkout"))
    move_to(week.ines, week.id("Dark mode"), week.id("Legal"))
    expect becomes_true(1m, () => tab.screen().contains("Someone has just moved that"))
    wait(1m)
    expect current(week.tom, week.id("Gift cards")).folder_id == week.id("Checkout")
    expect current(week.tom, week.id("Dark mode")).folder_id == week.id("Legal")
  })
}

test "a drop doesn't overwrite a colleague's move, even after a stray key or another pointer" {
  set_time_limit(3m)
  is_finger = each(false, true)
  play(() => {
    week = busy_week()
    (tab, id) = (week.tom.open_tab("/tasks"), week.id("Dark mode"))
    pick_up(tab, is_finger, "Dark mode")
    move_to(week.ines, id, week.id("Legal"))
    wait(3s)
    for key in ["alt+a", "ctrl+b", "alt+shift+a"] { tab.press(key) }
    tab.finger_down(tree_row("Website"), 80.0, 14.0, finger: 2)
    tab.finger_up(finger: 2)
    tab.hover(tree_row("Website"))
    put_down(tab, is_finger, "Checkout")
    expect current(week.tom, id).folder_id == week.id("Legal")
    expect tab.screen().contains("Someone has just moved that")

    pick_up(tab, is_finger, "Dark mode")
    put_down(tab, is_finger, "Checkout")
    expect current(week.tom, id).folder_id == week.id("Checkout")
  })
}

test "a drag goes by where the row is, and not where it was at an earlier press" {
  set_time_limit(3m)
  is_finger = each(false, true)
  play(() => {
    week = busy_week()
    (tab, id) = (week.tom.open_tab("/tasks"), week.id("Dark mode"))
    if is_finger {
      tab.finger_down(tree_row("Dark mode"), 80.0, 14.0)
      tab.finger_up()
    } else {
      tab.click(tree_row("Dark mode"))
    }

    move_to(week.ines, id, week.id("Legal"))
    wait(3s)
    pick_up(tab, is_finger, "Dark mode")
    put_down(tab, is_finger, "Checkout")
    expect current(week.tom, id).folder_id == week.id("Checkout")
  })
}

fn pick_up(tab: BrowserTab, is_finger: Bool, name: Str) {
  if is_finger {
    tab.finger_down(tree_row(name), 80.0, 14.0)
    wait(1s)
    tab.finger_move(tree_row("Operations"), 80.0, 14.0)
  } else {
    tab.hover(tree_row(name))
    tab.pointer_down()
    tab.hover(tree_row("Operations"))
  }
}

fn put_down(tab: BrowserTab, is_finger: Bool, folder: Str) {
  if is_finger {
    tab.finger_move(tree_row(folder), 80.0, 14.0)
    tab.finger_up()
  } else {
    tab.hover(tree_row(folder))
    tab.pointer_up()
  }

  wait(3s)
}

test "a move by the keys goes by where the row is, and not where it was clicked" {
  play(() => {
    week = busy_week()
    tab = week.tom.open_tab("/tasks")
    tab.click(tree_row("Email receipts"))
    for folder_id in [week.id("Website"), "project"] {
      tab.press("alt+shift+left")
      wait(3s)
      expect current(week.tom, week.id("Email receipts")).folder_id == folder_id
    }
  })
}

test "a task is deleted and restored, but a folder with tasks in it stays" {
  play(() => {
    week = busy_week()
    tab = week.tom.open_tab("/tasks?id={week.id("Email receipts")}")
    tab.click("Delete")
    expect news_for(week.maya).has("deleted Email receipts")
    tab.click("Restore")
    expect not news_for(week.maya).any(line => line.contains("Email receipts"))
    tab.click(css("article nav a", text: "Checkout"))
    tab.click("Delete")
    expect tab.has_text(css("body"), "That folder isn't empty.")
  })
}

test "an editor is told when a folder would go too deep, whichever way they try" {
  set_time_limit(3m)
  play(() => {
    (Office { ann, website, sprint, .. }, Annex { archive, .. }) = office_and_annex()
    levels = nest(ann)
    tab = ann.open_tab("/tasks?id={levels[20]}")
    tab.resize(1280, 1400)
    tab.click("Add a folder")
    tab.type("New folder", "L21")
    tab.click("Add")
    expect tab.is_visible(too_deep)

    tab.visit("/tasks?id={sprint}")
    expect not tab.screen().contains(too_deep)
    tab.drag(tree_row("Sprint"), tree_row("L19"))
    expect becomes_true(5s, () => tab.screen().contains(too_deep))
    expect tab.attribute(tree_row("Sprint"), "aria-level") == "3"
    tab.click("Move")
    tab.type("To folder", "L20")
    tab.click(css("[role=option]"))
    tab.click("Move it")
    expect tab.has_text(css("dialog"), too_deep) and current(ann, sprint).folder_id == website

    remove(ann, levels[20])
    move_to(ann, levels[1], archive)
    other_tab = ann.open_tab("/tasks?id={levels[20]}")
    other_tab.click("Restore")
    expect other_tab.screen().contains(too_deep) and other_tab.is_visible("This has been deleted.")
  })
}

// items.tests shows that the server refuses these calls too.
test "a member isn't offered any way to edit" {
  play(() => {
    week = busy_week()
    tab = week.maya.open_tab("/")
    for name in ["Checkout", "Gift cards", "Translate the blog"] {
      tab.visit("/tasks?id={week.id(name)}")
      expect tab.texts(css("h1")) == [name]
        and tab.count(css(".status-menu, .assignee-menu, .segmented")) == 0
      expect not ["Add", "Rename", "Move", "Delete", "Restore", "People"].any(
        it => tab.is_visible(it)
      )
    }
  })
}
