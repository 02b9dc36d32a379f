// Marking can't be undone, and it changes what's under the pointer.
import test_tabs { BrowserTab, css }
import server/scenarios { wait }
import ../catch_up { news_for }
import ../items { add_task, remove, set_to }
import ../main { play }
import ../sample { Office, office }

with scenarios, test_tabs

type Pointer = mouse | finger

// A place on the page, which stays where it is whatever is drawn there.
data Spot { x: F64, y: F64 }

fn spot_of(tab: BrowserTab, target: Str) -> Spot {
  (page, box) = (tab.bounding_box(css("body")), tab.bounding_box(target))
  Spot { x: box.x + box.width - 16.0 - page.x, y: box.y + box.height / 2.0 - page.y }
}

fn Pointer.press(self, tab: BrowserTab, spot: Spot) {
  if self is :mouse {
    tab.point_at(css("body"), spot.x, spot.y)
    tab.pointer_down()
    tab.pointer_up()
  } else {
    tab.finger_down(css("body"), spot.x, spot.y)
    tab.finger_up()
  }
}

fn Pointer.press_twice(self, tab: BrowserTab, spot: Spot, gap: Duration = 120ms) {
  @press(tab, spot)
  wait(gap)
  @press(tab, spot)
}

test "a double press on a filtered list's button leaves what the filter hid" {
  pointer = each(Pointer.mouse, :finger)
  play(() => {
    Office { tom, maya, website, logo, menu, .. } = office()
    set_to(tom, logo, :blocked)
    remove(tom, menu)
    _ = add_task(tom, "Poster", website)
    tab = maya.open_tab("/")
    if pointer is :finger { tab.resize(390, 800) }
    tab.click("New 1")
    pointer.press_twice(tab, spot_of(tab, "Mark the 1 shown as seen"))
    wait(1s)
    expect news_for(maya) == ["changed Logo, To do > Blocked", "deleted Menu"]
    expect maya.open_tab("/").texts(css(".entry a")) == ["Logo", "Menu"]
    tab.click("Mark all as seen")
    expect news_for(maya) == []
  })
}

test "a double press on a tick marks one entry, and a press a second later marks the next" {
  pointer = each(Pointer.mouse, :finger)
  play(() => {
    Office { tom, maya, website, .. } = office()
    for name in ["A", "B", "C"] { _ = add_task(tom, name, website) }
    tab = maya.open_tab("/")
    tick = spot_of(tab, "Mark A as seen")
    pointer.press_twice(tab, tick)
    wait(1s)
    expect news_for(maya) == ["added B", "added C"]
    pointer.press(tab, tick)
    wait(1s)
    expect news_for(maya) == ["added C"]
  })
}
