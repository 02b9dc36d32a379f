// Where values are drawn when their letters run from right to left. The page's text is in the right
// order either way, so these measure it.
import test_tabs { BoundingBox, BrowserTab, css }
import server/scenarios { wait }
import ../helpers/edits { add_folder, add_task, give_to, move_to, rename_to, take_name }
import ../helpers/office { Office, office }
import ../helpers/reports { mark_everything }
import ../main { play }

with scenarios, test_tabs

fn is_left_of(a: BoundingBox, b: BoundingBox) -> Bool { a.x + a.width <= b.x + 0.5 }

// Each of `count` changes has its old value, its arrow and its new value, from left to right.
fn check_arrows(tab: BrowserTab, count: Int) {
  [was, arrows, now] =
    ["dd > del:first-child", ".arrow", "dd > ins"].map(it => tab.bounding_boxes(css(it))) else never
  expect arrows.size == count
  for i, arrow in arrows {
    expect is_left_of(was[i], arrow) and is_left_of(arrow, now[i])
  }
}

// Each icon is at the start of a name that's in one piece, which leaves no room for another's.
fn check_icons(tab: BrowserTab) {
  (people, icons) =
    (tab.bounding_boxes(css("dd .person")), tab.bounding_boxes(css("dd .person svg")))
  expect icons.size == people.size
  for i, person in people {
    expect (icons[i].x - person.x).abs() < 0.5 and icons.count(it => it.overlaps(person)) == 1
  }
}

test "an arrow points from the old value to the new one, in Arabic and Hebrew too" {
  play(() => {
    Office { ann, tom, maya, ann_id, tom_id, logo, .. } = office()
    take_name(tom, "דוד")
    take_name(ann, "שרה")
    (one, two) = (add_folder(tom, "אחד"), add_folder(tom, "שתיים"))
    rename_to(tom, logo, "مسودة")
    move_to(tom, logo, one)
    give_to(tom, logo, tom_id)
    mark_everything(maya)
    rename_to(tom, logo, "نهائي")
    move_to(tom, logo, two)
    give_to(tom, logo, ann_id)

    tab = maya.open_tab("/")
    expect tab.texts(css(".entry dd")) == ["مسودة → نهائي", "דוד → שרה", "אחד → שתיים"]
    check_arrows(tab, 3)
    check_icons(tab)
    tab.visit("/tasks?id={logo}")
    check_arrows(tab, 6)
    check_icons(tab)
  })
}

// Each gets a Hebrew letter at its end. The last has the marks that end an isolated run of text and
// reverse what follows.
const names = ["Plain", "שלום!", "2 مسودة", "\u{2069}\u{202E}abc"]

test "no name moves anything that's drawn beside it" {
  set_time_limit(5m)
  (was, now) = ("{names[each(0..4)]}א", "{names[each(0..4)]}ב")
  play(() => {
    Office { admin, ann, tom, maya, ann_id, tom_id, logo, menu, .. } = office()
    take_name(tom, was)
    take_name(ann, now)
    (one, two) = (add_folder(tom, was), add_folder(tom, now))
    rename_to(tom, logo, was)
    for id in [copy logo, copy menu] { move_to(tom, id, one) }
    give_to(tom, logo, tom_id)
    mark_everything(maya)
    rename_to(tom, logo, now)
    move_to(tom, logo, two)
    give_to(ann, logo, ann_id)

    // Menu's move has a note, and the two folders have an entry each.
    rename_to(tom, one, "{now}2")
    move_to(tom, menu, add_folder(tom, was))
    _ = add_task(admin, "By a Latin name")
    tab = maya.open_tab("/")
    check_arrows(tab, 5)
    check_icons(tab)
    note = tab.bounding_box(css(".note"))
    expect is_left_of(tab.bounding_box(css("dd:has(.note) del")), note)
    expect is_left_of(note, tab.bounding_box(css("dd:has(.note) .arrow")))

    // Each time is in one piece, and so is as wide as the one after the Latin name.
    wait(5m)
    expect Set.of(tab.bounding_boxes(css(".entry time")).map(it => it.width.to_fixed(0))).size == 1

    tab.visit("/tasks?id={logo}")
    check_arrows(tab, 6)
    check_icons(tab)
  })
}

test "an icon stays on its name's line, on a phone" {
  play(() => {
    Office { ann, tom, maya, ann_id, tom_id, logo, .. } = office()
    take_name(ann, "שרה בת אברהם")
    take_name(tom, "דוד בן ישי מבית לחם יהודה")
    give_to(tom, logo, tom_id)
    mark_everything(maya)
    give_to(tom, logo, ann_id)
    tab = maya.open_tab("/")
    for width in 320..=480 by 20 {
      tab.resize(width, 800)
      check_icons(tab)
    }
  })
}
