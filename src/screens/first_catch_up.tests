// The example in README.md, step by step.
import test_tabs { css, open_tab }
import server/scenarios { checkpoint }
import ../account { mailed_code, sign_in_by_form }
import ../helpers/tabs { listed, values }
import ../main { play }

test "an empty server gets as far as a member's first catch-up" with scenarios, test_tabs {
  play(() => {
    (tab, since) = (open_tab("/"), checkpoint())
    sign_in_by_form(tab, "admin", "a-password")
    tasks_link = css("header nav a", text: "Tasks")
    tab.click(tasks_link)
    for name in ["Logo", "Menu"] {
      tab.type("New task", name)
      tab.click("Add")
    }

    tab.click("People")
    tab.type("Their name", "Maya")
    tab.type("Their email", "maya@example.com")
    tab.click("Invite")
    for (name, first, second) in [("Logo", "In progress", "Done"), ("Menu", "Blocked", "To do")] {
      for target in [tasks_link, css("tbody a", text: name), first, second] { tab.click(target) }
    }

    mayas = open_tab("/reset#{mailed_code("Maya", since)}", browser: "private")
    mayas.type("Password", "another-long-password")
    mayas.click("Set password")
    mayas.click("Sign in with it")
    sign_in_by_form(mayas, "maya", "another-long-password")
    expect listed(mayas) == ["Logo"] and values(mayas) == ["To do → Done"]
    expect mayas.has_text(css(".entry"), "By Admin")
    mayas.click("Mark all as seen")
    expect mayas.is_visible("You're all caught up")
  })
}
