// Giving tasks to people.
import calls { Seen }
import tasks
import test_tabs { css }
import server/scenarios { TestClient, becomes_true }
import ../share/item { Item, Status }
import ./helpers/edits {
  add_task, current, give_to, move_to, remove, rename_to, restore, set_to, take_name,
}
import ./helpers/office { Office, office }
import ./helpers/reports { authors_for, mark_everything, news_for, report_for }
import ./items
import ./main { play }
import ./people { id_of }

with scenarios

const nobody: Text? = none

test "an assignee is a value like any other, and people are compared by who they are"
    with test_tabs {
  play(() => {
    Office { ann, tom, maya, tom_id, maya_id, logo, sprint, .. } = office()
    give_to(ann, logo, tom_id)
    give_to(ann, logo, maya_id)
    expect news_for(maya) == ["changed Logo, Nobody > you"] and authors_for(maya) == ["Ann"]
    expect news_for(tom) == ["changed Logo, Nobody > Maya"]
    expect tom.open_tab("/tasks?id={logo}").texts(css(".history dd"))
      == ["you → Maya", "Nobody → you"]

    mark_everything(maya)
    give_to(ann, logo, tom_id)
    give_to(ann, logo, maya_id)
    take_name(maya, "May")
    expect news_for(maya).is_empty() and news_for(tom) == ["changed Logo, Nobody > May"]
    expect give_to(maya, logo, tom_id) fails e and e.kind is :forbidden
    expect give_to(ann, sprint, tom_id) fails e and e.message == "A folder has no assignee."
  })
}

test "an assignment from a screen that's behind is refused, but another edit isn't" {
  play(() => {
    Office { ann, tom, tom_id, maya_id, logo, .. } = office()
    shown = current(tom, logo)
    give_to(ann, logo, maya_id)
    expect tom.send(Server.items.assign(logo, Seen.of(nobody), tom_id)) fails e
      and e.message == "Someone has just reassigned that task."
    expect tom.send(Server.items.delete(logo, Seen.of(shown))) fails e
      and e.code == "changed_elsewhere"
    set_to(tom, logo, :done)
    expect current(tom, logo) == Item { ..shown, kind: :task(:done), assignee: maya_id }
  })
}

test "of three editors who assign one task at once, just one succeeds" {
  set_time_limit(2m)
  play(() => {
    Office { admin, ann, tom, tom_id, maya_id, logo, .. } = office()
    (wanted, editors) = ([id_of(admin, "Ann"), tom_id, maya_id], [ann, tom, copy admin])
    simulate(only: [], () => {
      replies = tasks.map_index(3, i => {
        editors[i].post_call(Server.items.assign(logo, Seen.of(nobody), wanted[i]))
      })

      expect replies.count(reply => reply.contains("just reassigned")) == 2
      expect replies.find_where(reply => reply.status() == 200) is some(winner)
        and current(admin, logo).assignee == wanted[winner]
    })
  })
}

test "someone who's disabled keeps their tasks, but can't be given more" with test_tabs {
  play(() => {
    Office { admin, ann, tom, maya_id, logo, idea, .. } = office()
    give_to(ann, logo, maya_id)
    (tab, report) = (tom.open_tab("/"), report_for(tom))
    admin.send(Server.people.set_disabled(maya_id, true))
    expect becomes_true(15s, () => tab.texts(css(".entry dd")) == ["Nobody → Maya (disabled)"])
    expect report_for(tom) == report and not tab.is_visible("Update the list")

    remove(ann, logo)
    restore(ann, logo)
    expect current(ann, logo).assignee == maya_id
    for user_id in [copy maya_id, "", "made-up", "maya@example.com"] {
      expect give_to(ann, idea, user_id) fails e
        and e.message == "That person can't be given tasks."
    }

    admin.send(Server.people.set_disabled(maya_id, false))
    give_to(ann, idea, maya_id)
  })
}

test "whoever added a task isn't named for its having nobody" {
  play(() => {
    Office { admin, ann, tom, maya, tom_id, website, .. } = office()
    fonts = add_task(ann, "Fonts")
    rename_to(tom, fonts, "Type")
    move_to(tom, fonts, website)
    set_to(tom, fonts, :done)
    expect authors_for(maya) == ["Tom"]
    give_to(admin, fonts, tom_id)
    expect authors_for(maya) == ["Tom Admin"]
    give_to(admin, fonts, none)
    expect authors_for(maya) == ["Tom"]
  })
}

fn names_for(member: TestClient) -> List<Text> {
  member.send(Server.assignees.list()).values().map(it => it.name).sorted()
}

test "an editor is told who can be chosen, and a member only who has had a task" {
  play(() => {
    Office { admin, ann, tom, maya, tom_id, maya_id, logo, .. } = office()
    admin.send(Server.people.invite("Cy", "cy@example.com", :member))
    give_to(ann, logo, tom_id)
    give_to(ann, logo, none)
    take_name(tom, "Nobody")
    expect names_for(maya) == ["“Nobody” (a person)"]
    admin.send(Server.people.set_disabled(maya_id, true))
    expect names_for(ann) == ["Admin", "Cy", "you", "“Nobody” (a person)"]
  })
}

// Returns the id of Cy, who doesn't accept.
fn invite_cy(admin: TestClient) -> Text {
  admin.send(Server.people.invite("Cy", "cy@example.com", :member))
  id_of(admin, "Cy")
}

test "an invitation can be withdrawn only once its tasks have gone" with test_tabs {
  play(() => {
    Office { admin, ann, tom, maya, menu, .. } = office()
    give_to(ann, menu, invite_cy(admin))
    set_to(ann, menu, each(Status.to_do, :done))
    mark_everything(tom)
    tab = admin.open_tab("/people")
    tab.click("Change cy@example.com")
    tab.click("Withdraw the invitation")
    expect tab.screen().contains("Reassign their tasks first.")

    cy_id = id_of(admin, "Cy")
    remove(ann, menu)
    admin.send(Server.people.withdraw(cy_id))
    expect invite_cy(admin) != cy_id
    restore(ann, menu)
    expect current(ann, menu).assignee is none
    expect news_for(tom) == ["changed Menu, withdrawn > Nobody"] and authors_for(tom) == ["Ann"]
    expect give_to(ann, menu, cy_id) fails e and e.message == "That person can't be given tasks."

    set_to(ann, menu, :to_do)
    expect news_for(maya).is_empty()
    tab.visit("/tasks?id={menu}")
    expect tab.texts(css(".history dd")).last() == "Nobody → a withdrawn invitee"
  })
}

test "of an assignment and a withdrawal that race, just one succeeds" {
  set_time_limit(2m)
  play(() => {
    Office { admin, ann, menu, .. } = office()
    cy_id = invite_cy(admin)
    simulate(only: [], () => {
      replies = tasks.map_index(2, i => if i == 0 {
        ann.post_call(Server.items.assign(menu, Seen.of(nobody), cy_id))
      } else {
        admin.post_call(Server.people.withdraw(cy_id))
      })

      expect if current(ann, menu).assignee is none {
        replies[0].contains("be given tasks") and replies[1].status() == 200
      } else {
        replies[0].status() == 200 and replies[1].contains("Reassign their tasks first.")
      }
    })
  })
}
