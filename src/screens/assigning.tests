import test_tabs { BrowserTab, css }
import server/scenarios { becomes_true }
import ../helpers/edits { current, give_to, take_name }
import ../helpers/office { Office, office }
import ../main { play }
import ../people { id_of }

with scenarios, test_tabs

fn menu_item(text: Str) -> Text { css("[role=menuitemradio]", text: text) }
fn rows(tab: BrowserTab) -> List<Text> { tab.texts(css("tbody a")) }
fn holders(tab: BrowserTab) -> List<Text> { tab.texts(css("tbody td:nth-child(3)")) }

test "an editor assigns a task from the table, or from the task" {
  play(() => {
    Office { admin, tom, maya, tom_id, maya_id, logo, idea, .. } = office()
    admin.send(Server.people.invite("Cy", "cy@example.com", :member))
    give_to(tom, idea, id_of(admin, "Ann"))
    admin.send(Server.people.set_disabled(id_of(admin, "Ann"), true))
    tab = tom.open_tab("/tasks")
    tab.click("Assignee of Logo: Nobody")
    expect tab.texts(css("[role=menuitemradio]")) == ["Nobody", "you", "Admin", "Cy", "Maya"]
    tab.click(menu_item("Maya"))
    expect current(tom, logo).assignee == maya_id
    expect holders(tab) == ["Ann (disabled)", "Maya", "Nobody"]

    reader = maya.open_tab("/tasks")
    expect holders(reader) == ["Ann (disabled)", "you", "Nobody"]
    reader.click(css("tbody a", text: "Logo"))
    expect reader.texts(css(".current-assignee")) == ["Assignee you"]

    tab.click(css("tbody a", text: "Logo"))
    tab.click("Assignee of Logo: Maya")
    tab.click(menu_item("you"))
    expect current(tom, logo).assignee == tom_id
    tab.click("Assignee of Logo: you")
    tab.click(menu_item("Nobody"))
    expect current(tom, logo).assignee is none
  })
}

test "the slower of two editors is told that the task was reassigned" {
  play(() => {
    Office { ann, tom, maya_id, logo, .. } = office()
    tab = tom.open_tab("/tasks?id={logo}")
    tab.set_network(:late_request(2s))
    tab.click("Assignee of Logo: Nobody")
    tab.click(menu_item("you"))
    give_to(ann, logo, maya_id)
    expect becomes_true(10s, () => tab.screen().contains("Someone has just reassigned that task."))
    expect current(tom, logo).assignee == maya_id
  })
}

test "the table's filter follows a person, even one who takes the name Nobody" {
  play(() => {
    Office { ann, tom, maya, tom_id, maya_id, logo, idea, .. } = office()
    give_to(ann, logo, tom_id)
    give_to(ann, idea, maya_id)
    tab = maya.open_tab("/tasks")
    tab.type("Search", "tom")
    expect becomes_true(2s, () => rows(tab) == ["Logo"])
    tab.reload()
    tab.type("Search", "")
    tab.click(css("button", text: "Assignee"))
    tab.click(css("label", showing: "Tom"))
    expect rows(tab) == ["Logo"]

    take_name(tom, "Nobody")
    expect becomes_true(15s, () => holders(tab) == ["“Nobody” (a person)"])
    tab.click(css("label", showing: "(a person)"))
    tab.click(css("label:first-of-type", showing: "Nobody"))
    expect rows(tab) == ["Menu"] and holders(tab) == ["Nobody"]
  })
}
