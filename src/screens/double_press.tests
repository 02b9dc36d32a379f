// Marking can't be undone, and it changes what's under the pointer.
import test_tabs { BrowserTab, css }
import server/scenarios { becomes_true, wait }
import ../helpers/edits { add_task, remove, set_to }
import ../helpers/office { Office, office }
import ../helpers/reports { news_for }
import ../helpers/tabs { listed }
import ../main { play }

with scenarios, test_tabs

type Pointer = mouse | finger

// A place on the page, which stays where it is whatever is drawn there.
data Spot { x: F64, y: F64 }

fn spots_of(tab: BrowserTab, target: Str) -> List<Spot> {
  page = tab.bounding_box(css("body"))
  tab.bounding_boxes(target)
    .map(box => Spot { x: box.x + box.width - 16.0 - page.x, y: box.y + box.height / 2.0 - page.y })
}

fn Pointer.press(self, tab: BrowserTab, spot: Spot) {
  if self is :mouse {
    tab.point_at(css("body"), spot.x, spot.y)
    tab.pointer_down()
    tab.pointer_up()
  } else {
    tab.finger_down(css("body"), spot.x, spot.y)
    tab.finger_up()
  }
}

// A step lasts until the server has answered, which takes up to a third of a second. So the second
// press lands on the list that the first has left.
fn Pointer.press_twice(self, tab: BrowserTab, spot: Spot) {
  @press(tab, spot)
  @press(tab, spot)
}

test "a double press on a filtered list's button leaves what the filter hid" {
  pointer = each(Pointer.mouse, :finger)
  play(() => {
    Office { tom, maya, website, logo, menu, .. } = office()
    set_to(tom, logo, :blocked)
    remove(tom, menu)
    _ = add_task(tom, "Poster", website)
    tab = maya.open_tab("/")
    if pointer is :finger { tab.resize(390, 800) }
    tab.click("New 1")
    pointer.press_twice(tab, spots_of(tab, "Mark the 1 shown as seen")[0])
    wait(1s)
    expect news_for(maya) == ["changed Logo, To do > Blocked", "deleted Menu"]
    expect listed(maya.open_tab("/")) == ["Logo", "Menu"]
    tab.click("Mark all as seen")
    expect news_for(maya) == []
  })
}

test "a double press on a tick marks one entry, and a press a second later marks the next" {
  pointer = each(Pointer.mouse, :finger)
  play(() => {
    Office { tom, maya, website, .. } = office()
    for name in ["A", "B", "C"] { _ = add_task(tom, name, website) }
    tab = maya.open_tab("/")
    tick = spots_of(tab, "Mark A as seen")[0]
    pointer.press_twice(tab, tick)
    wait(1s)
    expect news_for(maya) == ["added B", "added C"]
    pointer.press(tab, tick)
    wait(1s)
    expect news_for(maya) == ["added C"]
  })
}

// Ann and Maya have the same news, and the same screen.
test "a double press on any button marks just what one press would" {
  set_time_limit(5m)
  pointer = each(Pointer.mouse, :finger)
  (filter, entries) = each(("All 4", 4), ("New 2", 2))
  button = each(0..entries + 2)
  play(() => {
    Office { ann, tom, maya, website, logo, menu, .. } = office()
    set_to(tom, logo, :blocked)
    remove(tom, menu)
    for name in ["A", "B"] { _ = add_task(tom, name, website) }
    (anns, mayas) = (ann.open_tab("/"), maya.open_tab("/"))
    _ = add_task(tom, "C", website)
    for tab in [anns, mayas] {
      if pointer is :finger { tab.resize(390, 900) }
      expect becomes_true(15s, () => tab.is_visible("Update the list"))
      tab.click(filter)
    }

    wait(1s)
    spot = spots_of(anns, css("header > .primary, .entry button, .more button"))[button]
    pointer.press(anns, spot)
    pointer.press_twice(mayas, spot)
    wait(1s)
    expect news_for(maya) == news_for(ann)
    expect listed(mayas) == listed(anns)
  })
}

test "a double press of Enter marks just what one press would" {
  play(() => {
    Office { tom, maya, website, logo, .. } = office()
    set_to(tom, logo, :blocked)
    _ = add_task(tom, "Poster", website)
    tab = maya.open_tab("/")
    tab.click("New 1")
    _ = spots_of(tab, "Mark the 1 shown as seen")  // This needs a real layout.
    for _ in 0..2 { tab.press_in(css("header > .primary"), "enter") }
    expect news_for(maya) == ["changed Logo, To do > Blocked"]
  })
}

test "quick presses in different places all count" {
  play(() => {
    Office { tom, maya, website, .. } = office()
    for name in ["A", "B", "C"] { _ = add_task(tom, name, website) }
    tab = maya.open_tab("/")
    for tick in spots_of(tab, css(".entry button"))[1..].reversed() {
      Pointer.mouse.press(tab, tick)
    }

    expect news_for(maya) == ["added A"]
  })
}
