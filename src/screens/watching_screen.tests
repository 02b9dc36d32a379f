import test_tabs { css }
import server/scenarios { kill, start }
import ../account { joined }
import ../helpers/busy_week { busy_week }
import ../helpers/edits { give_to }
import ../helpers/office { Office, office }
import ../helpers/reports { mark_everything, news_for }
import ../helpers/tabs { listed }
import ../main { play }

with scenarios, test_tabs

test "each folder shows whether it's reported, and a choice changes the catch-up" {
  play(() => {
    tab = busy_week().maya.open_tab("/watching")
    expect tab.texts(css("li .name"))
      == ["Whole project", "Backlog", "Operations", "Legal", "Website", "Checkout", "Content"]
    expect tab.texts(css("li small"))[1..4]
      == ["Not reported · 2 tasks", "Not reported · 1 task", "Reported · 1 task"]
    expect tab.texts(css("[aria-pressed=true]"))
      == ["Watch", "Ignore", "Ignore", "Watch", "Inherit", "Inherit", "Inherit"]
    expect tab.is_visible("Watching 7 of 10 tasks")

    tab.click("Ignore: Whole project")
    tab.click("Watch: Content")
    tab.click("Inherit: Legal")
    expect tab.texts(css("li:not(.ignored) .name")) == ["Content"]
    expect tab.is_visible("Watching 2 of 10 tasks")
    tab.visit("/")
    expect listed(tab) == ["Translate the blog", "Write the help center"]
  })
}

test "a project with no folders says so" {
  play(() => {
    tab = joined("ann").open_tab("/watching")
    expect tab.is_visible("Folders will appear here once an editor has added some.")
  })
}

test "the switch starts on, and turning it on again shows what's different in your tasks" {
  play(() => {
    Office { ann, tom, maya, maya_id, logo, idea, .. } = office()
    (tab, switch) = (maya.open_tab("/watching"), "Always report my tasks")
    expect tab.is_checked(switch)
    tab.click(switch)
    for id in [idea, logo] { give_to(ann, id, maya_id) }
    expect news_for(maya) == ["changed Logo, Nobody > you"]
    expect tom.open_tab("/watching").is_checked(switch)

    mark_everything(maya)
    tab.reload()
    expect not tab.is_checked(switch)
    tab.click(switch)
    expect news_for(maya) == ["changed Idea, Nobody > you"]
    kill()
    start([])
    expect news_for(maya) == ["changed Idea, Nobody > you"]
  })
}
