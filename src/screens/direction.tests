// Where values are drawn when their letters run from right to left. The page's text is in the right
// order either way, so these measure it.
import calls { Edit }
import test_tabs { BoundingBox, BrowserTab, css }
import server/scenarios { TestClient }
import ../catch_up { mark_all, report_for }
import ../items { add_folder, give_to, move_to, rename_to }
import ../main { play }
import ../sample { Office, office }
import ../state { UserName }
import ../account

with scenarios, test_tabs

fn take_name(member: TestClient, name: UserName) {
  _ = member.send(Server.account.rename(Edit.of(member.send(Server.account.my_name()), name)))
}

fn is_left_of(a: BoundingBox, b: BoundingBox) -> Bool { a.x + a.width <= b.x + 0.5 }

// Each of `count` changes has its old value, its arrow and its new value, from left to right.
fn check_arrows(tab: BrowserTab, count: Int) {
  [was, arrows, now] =
    ["dd > del:first-child", ".arrow", "dd > ins"].map(it => tab.bounding_boxes(css(it))) else never
  expect arrows.size == count
  for i, arrow in arrows {
    expect is_left_of(was[i], arrow) and is_left_of(arrow, now[i])
  }
}

// Each icon is at the start of a name that's in one piece, which leaves no room for another's.
fn check_icons(tab: BrowserTab) {
  (people, icons) =
    (tab.bounding_boxes(css("dd .person")), tab.bounding_boxes(css("dd .person svg")))
  expect icons.size == people.size
  for i, person in people {
    expect (icons[i].x - person.x).abs() < 0.5 and icons.count(it => it.overlaps(person)) == 1
  }
}

test "an arrow points from the old value to the new one, in Arabic and Hebrew too" {
  play(() => {
    Office { ann, tom, maya, ann_id, tom_id, logo, .. } = office()
    take_name(tom, "דוד")
    take_name(ann, "שרה")
    (one, two) = (add_folder(tom, "אחד"), add_folder(tom, "שתיים"))
    rename_to(tom, logo, "مسودة")
    move_to(tom, logo, one)
    give_to(tom, logo, tom_id)
    mark_all(maya, report_for(maya))
    rename_to(tom, logo, "نهائي")
    move_to(tom, logo, two)
    give_to(tom, logo, ann_id)

    tab = maya.open_tab("/")
    expect tab.texts(css(".entry dd")) == ["مسودة → نهائي", "דוד → שרה", "אחד → שתיים"]
    check_arrows(tab, 3)
    check_icons(tab)
    tab.visit("/tasks?id={logo}")
    check_arrows(tab, 6)
    check_icons(tab)
  })
}
