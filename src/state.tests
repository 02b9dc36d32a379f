// These tests break each rule in `State.rules` on purpose. The mutations never do, so nothing else
// would notice if a rule were weakened or removed.
import ./helpers/transactions { tx_of }
import ./seen_move { SeenMove }

const editor = Role.editor.rank()

fn folder_in(folder_id: Str) -> Item { Item { name: "In {folder_id}", folder_id, kind: :folder } }
fn task_in(folder_id: Str) -> Item { Item { name: "Logo", folder_id, kind: :task(:to_do) } }

// The task "logo" is in the folder "inner", which is in "outer". Bo has seen two of the three
// edits.
fn sample() -> State {
  var db = State {}
  db.set_name("bo", "Bo")
  db.save(tx_of("ann"), "outer", folder_in(root_id))
  db.save(tx_of("ann"), "inner", folder_in("outer"))
  db.save(tx_of("ann"), "logo", task_in("inner"))
  mark_logo(edit db, "bo", 2)
  db
}

fn may_save(id: Str, saved: Item?, role: Int = editor) -> Bool {
  is_allowed("ann", role, db => db.save(tx_of("ann"), id, saved))
}

// Returns whether the rules let `user_id` make this edit.
fn is_allowed(user_id: Str, role: Int = 0, make_edit: fn(edit State)) -> Bool {
  before = sample()
  var after = copy before, tx = saved_state.fake_tx(user_id, Moment.epoch(), role)
  make_edit(edit after)
  saved_state.run_rules(before, after, edit tx)
  tx.broken_rule is none  // It's an Error, whose text() is the rule's message, or else its name.
}

test "only an admin can set someone else's name" {
  expect is_allowed("ann", db => db.set_name("ann", "Ann"))
  expect not is_allowed("bo", each(0, Role.editor.rank()), db => db.set_name("ann", "Ann"))
  expect is_allowed("bo", Role.admin.rank(), db => db.set_name("ann", "Ann"))
}

test "nobody comes by someone else's name, or “you”" {
  name: UserName = each("Bo", " bO\u{a0}", "You ")
  expect not is_allowed("ann", db => db.profiles.put("ann", Profile { name, joined: 0 }))
  expect is_allowed("bo", db => db.profiles.put("bo", Profile { name: "BO", joined: 0 }))
  expect not is_allowed("ann", Role.admin.rank(), db => {
    for id in ["ann", "bo"] { db.profiles.put(id, Profile { name: "Cy", joined: 0 }) }
  })
}

test "someone whose name is from an older build may keep it, but can't come back to it" {
  name: UserName = each("bo", "you")
  var before = sample(), tx = tx_of("ann", :member)
  before.profiles.put("ann", Profile { name, joined: 0 })
  var after = copy before
  after.set_name("ann", name)
  after.set_name("ann", UserName.of(name.upper_ascii()) else never)
  mark_logo(edit after, "ann", 3)
  saved_state.run_rules(before, after, edit tx)
  expect tx.broken_rule is none
  after.set_name("ann", "Ann")
  expect after.set_name("ann", name) fails _
}

test "a member's starting point never moves" {
  expect is_allowed("bo", db => db.profiles.put("bo", Profile { name: "Bob", joined: 0 }))
  expect not is_allowed("bo", db => db.profiles.put("bo", Profile { name: "Bo", joined: 1 }))
}

test "only editors change tasks and folders" {
  saved = each(none, some(task_in("outer")))
  expect may_save("logo", saved)
  expect not may_save("logo", saved, role: Role.member.rank())
}

test "everything is in a folder that exists" {
  expect may_save("new", task_in(root_id))
  expect not may_save("new", task_in(each("logo", "nowhere")))
  expect not may_save("inner", each(none, some(task_in("outer"))))
}

test "no task belongs to a withdrawn invitee" {
  bos = Item { ..task_in("inner"), assignee: "bo" }
  expect may_save("logo", bos) and not may_save("logo", Item { ..bos, assignee: "gone" })

  var before = sample(), tx = tx_of("ann", :admin)
  is_assigned = each(false, true)
  if is_assigned { before.save(tx, "logo", bos) }
  var after = copy before
  after.profiles.remove("bo")
  saved_state.run_rules(before, after, edit tx)
  expect (tx.broken_rule is not none) == is_assigned
}

test "no folder is inside itself" {
  expect not may_save("outer", folder_in("inner"))
  expect not may_save("inner", folder_in("inner"))
}

test "every edit is recorded, in its author's name" {
  expect not is_allowed("ann", editor, db => db.items.remove("logo"))
  expect not is_allowed("ann", editor, db => db.items.put("logo", task_in("outer")))
  expect not is_allowed("ann", editor, db => db.save(tx_of("bo"), "logo", none))
}

test "the history can't be rewritten, or given an edit that wasn't made" {
  made_up = Change { before: task_in("inner"), after: none, author_id: "ann", at: Moment.epoch() }
  expect not is_allowed("ann", editor, db => db.changes.remove(("logo", 3)))
  expect not is_allowed("ann", editor, db => { db.revision -= 1 })
  expect not is_allowed("ann", editor, db => {
    db.revision += 1
    db.changes.put(("logo", each(2, 3, 4, 5)), made_up)
  })
}

test "only you choose what you watch" {
  role = each(0, Role.admin.rank())
  expect is_allowed("bo", role, db => db.choices.put("bo", Private("bo", Choices())))
  expect not is_allowed("bo", role, db => db.choices.put("bo", Private("ann", Choices())))
  expect not is_allowed("ann", role, db => db.choices.put("bo", Private("bo", Choices())))
}

test "only you set your switch" {
  role = each(0, Role.admin.rank())
  expect is_allowed("bo", role, db => db.switches.put("bo", Private("bo", false)))
  expect not is_allowed("bo", role, db => db.switches.put("bo", Private("ann", false)))
  expect not is_allowed("ann", role, db => db.switches.put("bo", Private("bo", false)))
}

fn mark_logo(edit db: State, user_id: Str, revision: Int, caught_up: Int = 2) {
  var marked = Bookmark { caught_up }
  marked.seen["logo"] = revision
  db.bookmarks.put(user_id, Private(user_id, marked))
}

test "only you mark what you've seen" {
  expect is_allowed("bo", db => mark_logo(edit db, "bo", 3))
  expect not is_allowed("ann", Role.admin.rank(), db => mark_logo(edit db, "bo", 3))
}

test "what's seen stays seen, and nothing is seen before it happens" {
  expect not is_allowed("bo", db => mark_logo(edit db, "bo", each(1, 4)))
  expect not is_allowed("bo", db => mark_logo(edit db, "bo", 3, caught_up: each(1, 4)))
  expect not is_allowed("bo", db => db.bookmarks.remove("bo"))
}

test "a marked move is never forgotten, and never runs ahead of its folder's mark" {
  var plain = Bookmark {}
  plain.mark(["inner"], Set(), 2)
  moved = Bookmark {
    ..plain,
    moves: [SeenMove { folder_id: "inner", revision: 2, unmarked: Map() }],
  }

  expect moved.keeps(plain) and moved.ends_by(3) and not plain.keeps(moved)
  expect not Bookmark { moves: moved.moves }.ends_by(3)
}
