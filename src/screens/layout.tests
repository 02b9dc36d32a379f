import test_tabs { css }
import server/scenarios
import ../account { signed_in }
import ../main { play }

test "each link in the header opens its screen, and is marked as current"
    with scenarios, test_tabs {
  play(() => {
    tab = signed_in("admin").open_tab("/account")
    for (label, address) in [
      ("Catch up", "/"), ("My tasks", "/my-tasks"), ("Tasks", "/tasks"), ("Watching", "/watching"),
      ("People", "/people"),
    ] {
      tab.click(css("header nav a", text: label))
      expect tab.address() == address and tab.texts(css("header [aria-current]")) == [label]
    }
  })
}
