import calls { Seen }
import server/access_test { Customer }
import server/scenarios { TestClient, anonymous }
import server/two_worlds
import ../share/item { root_id }
import ./account { joined, signed_in }
import ./catch_up
import ./helpers/edits {
  add_folder, add_task, editor, give_to, move_to, remove, rename_to, restore, set_to,
}
import ./helpers/reports { mark_everything, set_choice, set_switch }
import ./items
import ./main { play }
import ./people { id_of, invited }

// This fails if a user can see or change what's another's, or use what's only for admins. It finds
// each export by itself, so what the whole project shares has to be listed.
test "each route keeps users apart" with scenarios {
  set_time_limit(5m)
  access_test.run(play, set_up_users, [
    :shared("/_calls/account/join"),
    :shared("/_calls/reset/*"),
    :shared("/_calls/outline/*"),
    :shared("/_calls/assignees/list"),
    // This names shared tasks. The third test shows that it has nothing private of anyone else's.
    :shared("/_calls/catch_up/report"),
    // Any member may mark any task, in their own bookmark.
    :shared_input("POST /_calls/catch_up/mark_seen", "shown"),
    // And may ask whether any task is reported to them.
    :shared_input("POST /_calls/catch_up/reporting", "id"),
    // Or for their own entries for any tasks.
    :shared("/_calls/catch_up/entries_for"),
  ])
}

// The test above lets a `:shared` route send anything. This one plays a scene twice, changing only
// a secret, and fails if any route then sends an outsider something different.
test "only an admin can tell what a member's email address is" with scenarios {
  set_time_limit(5m)
  two_worlds.run(play, worlds => {
    (admin, bo, ed) = (signed_in("admin"), joined("bo"), editor("ed"))
    _ = worlds.secretly_either(
      owner: admin,
      outsiders: [bo, ed, anonymous()],
      () => admin.post_call(Server.people.invite("Ann", "ann@example.com", :member)),
      () => admin.post_call(Server.people.invite("Ann", "amy@example.com", :member)),
    )

    // An editor is told of everyone who can be given a task, and a member of those who have been.
    invitee = admin.send(Server.people.list()).first_where(it => it.is_invited) else never
    give_to(ed, add_task(ed, "Logo"), invitee.id)
    _ = ed.post_call(Server.people.withdraw(invitee.id))
    try_remaining_calls(ed)
    try_remaining_calls(bo)
  })
}

test "not even an admin can tell what a member watches, or what they've seen" with scenarios {
  set_time_limit(5m)
  two_worlds.run(play, worlds => {
    (admin, (bo, bo_id), cy) = (signed_in("admin"), invited("bo"), joined("cy"))
    (design, drafts) = (add_folder(admin, "Design"), add_folder(admin, "Drafts"))
    logo = add_task(admin, "Logo", design)
    _ = worlds.secretly(owner: bo, outsiders: [admin, cy], () => {
      set_choice(bo, design, :ignore)
      set_choice(bo, drafts, :watch)
      set_switch(bo, false)
      bo.post_call(Server.catch_up.mark_seen(2, [design, drafts]))
    })

    // A made-up edit is refused too early to show whether a real one would be.
    set_to(admin, logo, :done)
    give_to(admin, logo, bo_id)
    rename_to(admin, drafts, "Sketches")
    move_to(admin, drafts, design)
    remove(admin, drafts)
    restore(admin, drafts)
    admin.send(Server.people.invite("Di", "di@example.com", :member))
    admin.send(Server.people.withdraw(id_of(admin, "Di")))
    try_remaining_calls(admin)
  })
}

// two_worlds can't make up the arguments for these calls.
fn try_remaining_calls(outsider: TestClient) {
  folder = Item { name: "Design", folder_id: root_id, kind: :folder }
  _ = outsider.post_call(Server.items.delete("nothing", Seen.of(folder)))
  _ = outsider.post_call(Server.items.move("nothing", Seen.of(folder.folder_id), root_id))
  mark_everything(outsider)
}

// This is called for each of two users, on one server. If the test can't make an export work, it
// prints a line to add here, and a release waits for that.
fn set_up_users(name: Str) -> Customer {
  (user, signed_out, admin) = (joined(name), joined("old-{name}"), signed_in("admin"))
  expect signed_out.post("/_calls/sign_out", "").status() == 204
  ((editor, _), (leaver, leaver_id)) =
    (invited("editor-{name}", :editor), invited("left-{name}", :editor))
  for _ in 0..2 { _ = add_task(admin, "Logo") }
  mark_everything(user)
  Customer {
    people: [user],
    staff: [copy admin],  // They may see every user's data.
    staff_only: ["/_calls/people/*", "/_calls/items/*"],
    refused: [(signed_out, "/_calls/account/my_name"), (editor, "/_calls/people/*")],
    leavers: [(leaver, admin.new_call(Server.people.set_disabled(leaver_id, true)))],
  }
}
