import test_tabs { css }
import server/scenarios
import ../account { joined }
import ../main { play }
import ../sample { busy_week }

with scenarios, test_tabs

test "each folder shows whether it's reported, and a choice changes the catch-up" {
  play(() => {
    tab = busy_week().maya.open_tab("/watching")
    expect tab.texts(css("li .name"))
      == ["Whole project", "Backlog", "Operations", "Legal", "Website", "Checkout", "Content"]
    expect tab.texts(css("li small"))[1..4]
      == ["Not reported · 2 tasks", "Not reported · 1 task", "Reported · 1 task"]
    expect tab.texts(css("[aria-pressed=true]"))
      == ["Watch", "Ignore", "Ignore", "Watch", "Inherit", "Inherit", "Inherit"]
    expect tab.is_visible("Watching 7 of 10 tasks")

    tab.click("Ignore: Whole project")
    tab.click("Watch: Content")
    tab.click("Inherit: Legal")
    expect tab.texts(css("li:not(.ignored) .name")) == ["Content"]
    expect tab.is_visible("Watching 2 of 10 tasks")
    tab.visit("/")
    expect tab.texts(css(".entry a")) == ["Translate the blog", "Write the help center"]
  })
}

test "a project with no folders says so" {
  play(() => {
    tab = joined("ann").open_tab("/watching")
    expect tab.is_visible("Folders will appear here once an editor has added some.")
  })
}
