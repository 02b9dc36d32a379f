// Bookmarks that were saved before they listed moves. No call can make one, so these use the State.
import server/backend { User }
import server/private_rows { Private }
import ../share/item { Item, Kind, Status, root_id }
import ./access
import ./bookmark { Bookmark }
import ./helpers/transactions { tx_of }
import ./watching

fn maya() -> User { backend.fake_user("maya") }

// Maya has marked the sprint's move to the archive. Menu was in the sprint when she joined.
fn older_project(is_caught_up: Bool, ignores_archive: Bool, menu_in: Str = "sprint") -> State {
  var db = State {}
  for id in ["website", "archive"] {
    db.save(tx_of("ann"), id, Item { name: id, folder_id: root_id, kind: :folder })
  }

  move_sprint(edit db, "website")
  db.save(tx_of("ann"), "menu", Item { name: "Menu", folder_id: "sprint", kind: :task(:to_do) })
  db.set_name("maya", "Maya")
  db.save(tx_of("ann"), "menu", Item { name: "Menu", folder_id: menu_in, kind: :task(:to_do) })
  move_sprint(edit db, "archive")

  var marked = Bookmark { caught_up: if is_caught_up { db.revision } else { 0 } }
  marked.seen["sprint"] = db.revision
  db.bookmarks.put("maya", Private("maya", marked))

  var chosen = Choices()
  if ignores_archive { chosen["archive"] = :ignore }
  db.choices.put("maya", Private("maya", chosen))
  db
}

fn move_sprint(edit db: State, folder_id: Str) {
  db.save(tx_of("ann"), "sprint", Item { name: "Sprint 1", folder_id, kind: :folder })
}

fn news_in(db: State) -> List<Text> {
  unseen.up_to(db, access.reader(db, maya()), db.revision).map(it => "{it.effect.name} {it.id}")
}

test "an older bookmark covers a move that was marked with everything else, but not a later one" {
  var db = older_project(is_caught_up: true, ignores_archive: true)
  expect news_in(db) == []
  move_sprint(edit db, "website")
  expect news_in(db) == ["entered sprint", "entered menu"]
}

test "an older bookmark's move that was marked alone doesn't come back" {
  var db = older_project(is_caught_up: false, ignores_archive: false), tx = tx_of("maya", :member)
  watching.choose(maya(), edit db, edit tx, "archive", :ignore)
  expect news_in(db) == []
}

test "an entry that may have been left unmarked beside an older bookmark's move stays" {
  expect news_in(older_project(is_caught_up: false, ignores_archive: true)) == ["left menu"]
}

test "a task that follows its folder out of sight is reported, though no choices were saved" {
  var db = older_project(is_caught_up: false, ignores_archive: true, menu_in: "website")
  var tx = tx_of("maya", :member)
  watching.choose(maya(), edit db, edit tx, "archive", :ignore)  // This saves the move.
  kind: Kind = :task(each(Status.to_do, :done))
  db.save(tx_of("ann"), "menu", Item { name: "Menu", folder_id: "sprint", kind })
  expect news_in(db) == ["left menu"]
}

test "a move that was saved without choices doesn't come back for a task with an unmarked edit" {
  var db = older_project(is_caught_up: false, ignores_archive: false), tx = tx_of("maya", :member)
  db.save(tx_of("ann"), "menu", Item { name: "Menu", folder_id: "sprint", kind: :task(:done) })
  watching.choose(maya(), edit db, edit tx, "website", :ignore)
  expect news_in(db) == ["changed menu"]
}
