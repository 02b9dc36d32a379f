import test_tabs { BrowserTab, css }
import server/scenarios { becomes_true, wait }
import ../helpers/edits { add_task, give_to, rename_to, set_to }
import ../helpers/office { Office, office }
import ../helpers/reports { mark_one }
import ../helpers/tabs { headings, values }
import ../main { play }

with scenarios, test_tabs

fn count(tab: BrowserTab) -> List<Text> { tab.texts(css(".unseen-count")) }

test "an editor's work adds nothing to their count in any tab, and isn't a catch-up" {
  play(() => {
    Office { ann, maya, tom_id, logo, .. } = office()
    (other, tab) = (ann.open_tab("/"), ann.open_tab("/tasks?id={logo}"))
    tab.click("Rename")
    tab.type("New name", "Brand")
    tab.click("Save")
    tab.click("Done")
    tab.click("Assignee of Brand: Nobody")
    tab.click(css("[role=menuitemradio]", text: "Tom"))
    tab.drag(css("[role=treeitem]", text: "Brand"), css("[role=treeitem]", text: "Sprint"))
    wait(5s)
    expect count(tab) == [] and count(other) == [] and other.is_visible("You're all caught up")
    expect other.has_text(css("hgroup"), "since you joined")

    mayas = maya.open_tab("/")
    expect values(mayas)
      == ["Logo → Brand", "To do → Done", "Nobody → Tom", "Website → Website / Sprint"]
    expect count(mayas) == ["1"] and mayas.has_text(css(".entry"), "By Ann ·")
  })
}

test "a task that you took is under “Your tasks” once a colleague changes it" {
  play(() => {
    Office { ann, tom, ann_id, idea, .. } = office()
    give_to(ann, idea, ann_id)
    tab = ann.open_tab("/my-tasks")
    expect tab.has_text(css("main"), "Idea") and count(tab) == []
    mark_one(tom, idea)
    set_to(tom, idea, :blocked)
    tab.visit("/")
    expect headings(tab) == ["Your tasks"] and values(tab) == ["To do → Blocked", "you"]
    expect tab.texts(css(".filter button")) == ["All 1", "Yours 1", "Changed 1"]
    expect tab.has_text(css(".entry"), "By Tom ·")
  })
}

test "a new task shows what a colleague changed after your edit" {
  play(() => {
    Office { ann, tom, website, .. } = office()
    poster = add_task(tom, "Poster", website)
    set_to(ann, poster, :done)
    set_to(tom, poster, :blocked)
    tab = ann.open_tab("/")
    expect tab.texts(css(".effect")) == ["New task"] and values(tab) == ["Done → Blocked"]
  })
}

test "your own edit isn't counted as a change that's waiting, but a colleague's still is" {
  play(() => {
    Office { ann, tom, website, logo, menu, .. } = office()
    for id in [copy logo, copy menu] { set_to(tom, id, :blocked) }
    tab = ann.open_tab("/")
    rename_to(ann, logo, "Brand")
    rename_to(ann, website, "Site")
    wait(15s)
    expect not tab.is_visible("Update the list")
    set_to(tom, menu, :done)
    expect becomes_true(15s, () => tab.is_visible("1 more change is waiting."))
    expect count(tab) == ["2"]
  })
}

test "“Last caught up” doesn't move when your edit clears the last entry" {
  play(() => {
    Office { ann, tom, logo, .. } = office()
    set_to(tom, logo, :blocked)
    mark_one(ann, logo)
    wait(5m)
    set_to(tom, logo, :done)
    set_to(ann, logo, :to_do)
    tab = ann.open_tab("/")
    expect tab.is_visible("You're all caught up")
    expect tab.has_text(css("hgroup"), "Last caught up: 5 minutes ago.")
  })
}
