import test_tabs { css }
import server/scenarios { becomes_true, kill, start, wait }
import ../account { signed_in }
import ../helpers/busy_week { busy_week }
import ../helpers/edits { add_folder, add_task, move_to, rename_to, set_to }
import ../helpers/office { Annex, Office, office, office_and_annex }
import ../helpers/reports { mark_everything, news_for, set_choice }
import ../helpers/tabs { headings, listed, values }
import ../main { play }

with scenarios, test_tabs

test "a week's edits are shown as before and after values, by folder" {
  play(() => {
    tab = busy_week().maya.open_tab("/")
    expect headings(tab) == ["Operations / Legal", "Website / Checkout", "Website / Content"]
    expect listed(tab) == [
      "Review the privacy policy", "Accept card payments", "Coupon codes", "Gift cards",
      "Handle refunds", "Translate the blog", "Write the help center",
    ]
    expect values(tab) == [
      "To do → Blocked",
      "To do → Done",
      "Website / Checkout → Backlog",
      "To do",
      "Backlog → Website / Checkout",
      "To do",
      "To do",
      "To do",
      "Write the FAQ → Write the help center",
      "To do → In progress",
    ]
    expect tab.texts(css(".effect"))
      == ["Left your watched folders", "Entered your watched folders", "New task", "Deleted task"]
    expect tab.texts(css(".entry small"))[5..]
      == ["By Ines · 5 hours ago", "By Ines, Tom · 2 hours ago"]
    expect tab.texts(css(".filter button"))
      == ["All 7", "Changed 3", "New 1", "Entered 1", "Left 1", "Deleted 1"]
    expect tab.texts(css(".unseen-count")) == ["7"]
  })
}

test "marking all as seen clears the list, and that outlasts a restart" {
  play(() => {
    tab = busy_week().maya.open_tab("/")
    tab.click("Mark all as seen")
    expect tab.is_visible("You're all caught up") and tab.count(css(".unseen-count")) == 0
    kill()
    start([])
    wait(5m)
    tab.reload()
    expect tab.is_visible("You're all caught up")
    expect tab.has_text(css("hgroup"), "Last caught up: 5 minutes ago.")
  })
}

test "a colleague's edits wait off the screen, and aren't marked with the rest" {
  play(() => {
    week = busy_week()
    tab = week.maya.open_tab("/")
    set_to(week.tom, week.id("Accept card payments"), :blocked)
    _ = add_task(week.tom, "Call the bank")
    expect becomes_true(15s, () => tab.is_visible("2 more changes are waiting."))
    expect listed(tab).size == 7 and values(tab)[1] == "To do → Done"

    tab.click("Mark all as seen")
    expect tab.is_visible("There's more to see")
    tab.click("Update the list")
    expect listed(tab) == ["Call the bank", "Accept card payments"]
    expect values(tab) == ["To do", "Done → Blocked"]
  })
}

test "a catch-up that's late or sent twice doesn't cover an edit made meanwhile" {
  play(() => {
    week = busy_week()
    tab = week.maya.open_tab("/")
    tab.set_network(each(:late_request(5s), :lost_reply(1), :repeat(5s)))
    tab.click("Mark all as seen")
    set_to(week.tom, week.id("Accept card payments"), :blocked)
    wait(45s)
    expect news_for(week.maya) == ["changed Accept card payments, Done > Blocked"]
    expect tab.is_visible("1 more change is waiting.")
  })
}

test "if the server can't be reached, the list stays and the reader is told" {
  play(() => {
    tab = busy_week().maya.open_tab("/")
    tab.set_network(:offline)
    tab.click("Mark all as seen")
    wait(1m)
    expect listed(tab).size == 7 and tab.has_text(css("body"), "The server can't be reached")
  })
}

test "marking one entry, or a filtered list, leaves the others" {
  play(() => {
    tab = busy_week().maya.open_tab("/")
    tab.click("Mark Gift cards as seen")
    tab.click("Changed 3")
    expect listed(tab)
      == ["Review the privacy policy", "Accept card payments", "Write the help center"]
    tab.click("Mark the 3 shown as seen")
    left: List<Text> = ["Coupon codes", "Handle refunds", "Translate the blog"]
    expect listed(tab) == left and not tab.is_visible("Update the list")
    tab.reload()
    expect listed(tab) == left
  })
}

test "marking one entry doesn't cover a newer edit to that task" {
  play(() => {
    week = busy_week()
    tab = week.maya.open_tab("/")
    set_to(week.tom, week.id("Gift cards"), :done)
    expect becomes_true(15s, () => tab.is_visible("1 more change is waiting."))
    tab.click("Mark Gift cards as seen")
    expect news_for(week.maya).has("changed Gift cards, To do > Done")
  })
}

test "an archived sprint stays seen, and a task that comes back shows what happened to it" {
  play(() => {
    (Office { ann, maya, website, logo, sprint, menu, .. }, Annex { archive, .. }) =
      office_and_annex()
    move_to(ann, sprint, archive)
    set_to(ann, logo, :done)
    tab = maya.open_tab("/")
    tab.click("Mark Sprint as seen")
    set_choice(maya, archive, :ignore)
    rename_to(ann, menu, "Navigation")
    set_to(ann, menu, :blocked)
    tab.reload()
    expect listed(tab) == ["Logo"]

    tab.click("Mark all as seen")
    move_to(ann, menu, website)
    tab.reload()
    expect tab.texts(css(".effect")) == ["Entered your watched folders"]
    expect values(tab) == ["Menu → Navigation", "To do → Blocked", "Archive / Sprint → Website"]
  })
}

test "a note follows the old folder, and that never counts as another change" {
  play(() => {
    (Office { ann, maya, website, logo, sprint, menu, .. }, Annex { archive, .. }) =
      office_and_annex()
    rename_to(ann, sprint, "Sprint 1")
    move_to(ann, menu, add_folder(ann, "Sprint", website))
    set_choice(maya, sprint, :ignore)
    tab = maya.open_tab("/")
    move_to(ann, sprint, archive)
    set_to(ann, logo, :done)
    expect becomes_true(15s, () => tab.texts(css(".unseen-count")) == ["3"])
    expect tab.is_visible("1 more change is waiting.")
    expect values(tab) == ["Website / Sprint (now Website / Sprint 1) → Website / Sprint", "To do"]
    expect values(maya.open_tab("/"))
      == ["To do → Done", "Website / Sprint (now Archive / Sprint 1) → Website / Sprint", "To do"]

    tab.click("Mark all as seen")
    rename_to(ann, sprint, "Old sprint")
    expect news_for(maya) == ["changed Logo, To do > Done"]
  })
}

test "a note isn't struck through, though the old path on each side of it is" {
  play(() => {
    Office { ann, maya, website, menu, .. } = office()
    rename_to(ann, website, "Café (now open)")
    mark_everything(maya)
    rename_to(ann, website, "Old")
    move_to(ann, menu, add_folder(ann, "Sprint", add_folder(ann, "Café (now open)")))
    tab = maya.open_tab("/")
    expect tab.texts(css("dd:has(.note) del")) == ["Café (now open)", "/ Sprint"]
    expect tab.texts(css("dd > .note")) == ["(now Old)"]
  })
}

test "a list that has been seen on another device says so" {
  play(() => {
    maya = busy_week().maya
    tab = maya.open_tab("/")
    mark_everything(maya)
    expect becomes_true(15s, () => tab.is_visible("Some of these no longer apply."))
    tab.click("Update the list")
    expect tab.is_visible("You're all caught up")
  })
}

test "a member who signs in after two months away still gets every change" {
  set_time_limit(2m)
  play(() => {
    _ = busy_week()
    kill()
    wait(24h * 60)
    start([])
    expect listed(signed_in("Maya").open_tab("/")).size == 7
  })
}

test "a list that's too long says how many follow" {
  set_time_limit(2m)
  play(() => {
    week = busy_week()
    for number in 0..195 { _ = add_task(week.tom, "Task {number}") }
    tab = week.maya.open_tab("/")
    expect tab.is_visible("2 more will follow once you've seen these.")
    tab.click("Mark all as seen")
    tab.click("Update the list")
    expect listed(tab) == ["Translate the blog", "Write the help center"]
  })
}
