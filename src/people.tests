import calls { Edit }
import tasks
import test_tabs { css, open_tab }
import server/scenarios { TestClient, anonymous, checkpoint, start, wait }
import ./account { mailed_code, signed_in }
import ./helpers/edits { add_task, set_to, take_name }
import ./helpers/office { Office, office }
import ./helpers/reports { mark_one, news_for, told }
import ./main { play }
import ./people
import ./reset
import ./roles { Role }

// Returns someone whom the admin has invited, and their account's id.
pub fn invited(name: Str, role: Role = :member) -> (TestClient, Text) {
  (admin, since) = (signed_in("admin"), checkpoint())
  admin.send(Server.people.invite(name, "{name.lower_ascii()}@example.com", role))
  anonymous().send(Server.reset.set_password(mailed_code(name, since), "a-password"))
  (signed_in(name), id_of(admin, name))
}

pub fn id_of(staff: TestClient, name: Str) -> Text {
  everyone = staff.send(Server.people.list())
  copy (everyone.first_where(it => it.email == "{name.lower_ascii()}@example.com")
    else panic("not listed")).id
}

test "an admin invites someone as an admin, demotes them, and disables them"
    with scenarios, test_tabs {
  play(() => {
    (tab, since) = (signed_in("admin").open_tab("/account"), checkpoint())
    tab.click("People")
    tab.type("Their name", "ann")
    tab.type("Their email", "ann@example.com")
    tab.type("Their role", "admin")
    tab.click("Invite")
    anonymous().send(Server.reset.set_password(mailed_code("ann", since), "a-password"))

    ann = signed_in("ann")
    expect ann.send(Server.people.list()).size == 2
    tab.click("Change ann@example.com")
    tab.click("Make member")
    expect ann.send(Server.people.list()) fails e and e.kind is :forbidden
    tab.click("Change ann@example.com")
    tab.click("Disable")
    expect tab.texts(css("tbody .badge")) == ["admin", "member"]
    expect tab.texts(css("tbody .status")) == ["Active", "Disabled"]
    expect ann.send(Server.people.list()) fails e and e.kind is :signed_out
  })
}

test "an editor can't invite or disable anyone, or give a role" with scenarios {
  play(() => {
    ((ann, _), _) = (invited("ann", :editor), invited("bo", :editor))
    inviting = Server.people.invite("cy", "cy@example.com", :editor)
    expect ann.send(inviting) fails e and e.kind is :forbidden
    for person in signed_in("admin").send(Server.people.list()) {
      expect ann.send(Server.people.set_role(person.id, :admin)) fails e and e.kind is :forbidden
      expect ann.send(Server.people.set_disabled(person.id, true)) fails e and e.kind is :forbidden
    }
  })
}

test "an admin can disable another, even the first, but not themselves" with scenarios {
  play(() => {
    ((ann, ann_id), first) = (invited("ann", :admin), signed_in("admin"))
    ann.send(Server.people.set_disabled(id_of(ann, "admin"), true))
    expect first.send(Server.people.list()) fails e and e.kind is :signed_out
    expect ann.send(Server.people.set_disabled(ann_id, true)) fails e and e.kind is :forbidden
  })
}

test "sending an invitation again hides nothing that has changed since the first" with scenarios {
  play(() => {
    admin = signed_in("admin")
    admin.send(Server.people.invite("Bob", "bo@example.com", :member))
    _ = add_task(admin, "Logo")
    wait(10m)
    (bo, _) = invited("Bo")
    expect news_for(bo) == ["added Logo"] and bo.send(Server.account.my_name()) == "Bo"
  })
}

test "inviting someone again after a withdrawal starts their catch-up afresh" with scenarios {
  play(() => {
    Office { admin, tom, logo, menu, .. } = office()
    admin.send(Server.people.invite("Cy", "cy@example.com", :member))
    set_to(tom, logo, :done)
    admin.send(Server.people.withdraw(id_of(admin, "Cy")))
    (cy, _) = invited("Cy")
    set_to(tom, menu, :done)
    expect news_for(cy) == ["changed Menu, To do > Done"]
  })
}

test "an editor's edits still count as seen once they're made a member" with scenarios {
  play(() => {
    Office { admin, ann, tom, ann_id, logo, .. } = office()
    set_to(ann, logo, :blocked)
    admin.send(Server.people.set_role(ann_id, :member))
    expect told(ann) == []
    set_to(tom, logo, :done)
    expect told(ann) == ["changed Logo, Blocked > Done, by Tom"]
  })
}

test "someone who's disabled and enabled again keeps their marks and choices" with scenarios {
  play(() => {
    Office { admin, tom, maya, maya_id, logo, idea, .. } = office()
    set_to(tom, logo, :blocked)
    mark_one(maya, logo)
    admin.send(Server.people.set_disabled(maya_id, true))
    for id in [logo, idea] { set_to(tom, id, :done) }
    admin.send(Server.people.set_disabled(maya_id, false))
    expect told(signed_in("Maya")) == ["changed Logo, Blocked > Done, by Tom"]
  })
}

const taken = "Someone already has that name."

test "people who are disabled or invited keep their names" with scenarios, test_tabs {
  play(() => {
    Office { admin, ann, .. } = office()
    admin.send(Server.people.set_disabled(id_of(admin, "Tom"), true))
    (tab, since) = (admin.open_tab("/people"), checkpoint())
    tab.type("Their email", "cy@example.com")
    for (name, refusal) in [("Tom", taken), (" you", "Choose another name.")] {
      tab.type("Their name", name)
      tab.click("Invite")
      expect tab.is_visible(refusal)
    }

    wait(1m)
    expect admin.send(Server.people.list()).size == 4 and since.outgoing_calls("MAIL").is_empty()
    for sent in 1..=2 {
      admin.send(Server.people.invite("Cy", "cy@example.com", :member))
      wait(1m)
      expect since.outgoing_calls("MAIL").size == sent
    }

    expect take_name(ann, "Cy") fails e and e.message == taken
    admin.send(Server.people.withdraw(id_of(admin, "Cy")))
    take_name(ann, "Cy")
    take_name(admin, "Ann")
  })
}

test "an invitation that's sent again under a colleague's name changes nothing" with scenarios {
  play(() => {
    (admin, since) = (signed_in("admin"), checkpoint())
    admin.send(Server.people.invite("Cy", "cy@example.com", :member))
    (code, everyone) = (mailed_code("Cy", since), admin.send(Server.people.list()))
    expect admin.send(Server.people.invite("Admin", "cy@example.com", :editor)) fails e
      and e.message == taken
    expect admin.send(Server.people.list()) == everyone
    anonymous().send(Server.reset.set_password(code, "a-password"))
  })
}

test "of three people who reach for one name at once, just one gets it" with scenarios {
  set_time_limit(2m)
  play(() => {
    Office { admin, ann, tom, .. } = office()
    simulate(only: [], () => {
      replies = tasks.map_index(3, i => match i {
        0 => ann.post_call(Server.account.rename(Edit.of("Ann", "Cy")))
        1 => tom.post_call(Server.account.rename(Edit.of("Tom", "CY")))
        else => admin.post_call(Server.people.invite("cy", "cy@example.com", :member))
      })

      expect replies.count(reply => reply.contains(taken)) == 2
      expect admin.send(Server.people.list()).count(it => it.name.lower_ascii() == "cy") == 1
    })
  })
}

test "an admin who's added at a start takes the first free name" with scenarios {
  play(() => {
    ann = office().ann
    expect name_of_new_admin("second") == "Admin 2"
    take_name(ann, " ADMIN 3")
    expect name_of_new_admin("third") == "Admin 4"
    take_name(signed_in("admin"), "Ada")
    expect name_of_new_admin("fourth") == "Admin"
    expect name_of_new_admin("second") == "Admin 2"
  })
}

fn name_of_new_admin(login: Str) -> Text {
  start(["ADMIN_EMAIL={login}@example.com"])
  signed_in(login).send(Server.account.my_name())
}
