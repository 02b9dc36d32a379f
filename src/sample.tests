// Projects for tests and screenshots: one that has had a busy week, and one with no news yet.
import server/scenarios { TestClient, wait }
import ../share/item { root_id }
import ./account { joined, signed_in }
import ./helpers/edits { add_folder, add_task, editor, move_to, remove, rename_to, set_to }
import ./helpers/reports { set_choice }
import ./people { invited }

// Ines and Tom are editors. Maya is a member who has been away. She ignores Backlog and Operations,
// but watches Operations / Legal.
pub data Week { ines: TestClient, tom: TestClient, maya: TestClient, ids: Map<Text, Text> }

// Finds an item by the name that it had when the week began.
pub fn Week.id(self, name: Str) -> Text { @ids.get(name) else panic("not in the sample") }

const paths = """
  Backlog/
  Backlog/Dark mode
  Backlog/Gift cards
  Operations/
  Operations/Book the launch venue
  Operations/Legal/
  Operations/Legal/Review the privacy policy
  Website/
  Website/Checkout/
  Website/Checkout/Accept card payments
  Website/Checkout/Coupon codes
  Website/Checkout/Email receipts
  Website/Content/
  Website/Content/Photograph the products
  Website/Content/Translate the blog
  Website/Content/Write the FAQ
  """

fn add_items(by: TestClient) -> Map<Text, Text> {
  var ids = Map<Text, Text>()
  for path in paths.lines() {
    names = path.split('/').list().filter(name => not name.is_empty()).reversed()
    folder_id = Text(ids.get(names.get(1) else "") else root_id)
    ids[names[0]] = if path.ends_with("/") {
      add_folder(by, names[0], folder_id)
    } else {
      add_task(by, names[0], folder_id)
    }
  }

  ids
}

pub fn busy_week() -> Week {
  (ines, tom) = (editor("Ines"), editor("Tom"))
  ids = add_items(ines)
  week = Week { ines, tom, maya: joined("Maya"), ids }
  set_choice(week.maya, week.id("Backlog"), :ignore)
  set_choice(week.maya, week.id("Operations"), :ignore)
  set_choice(week.maya, week.id("Legal"), :watch)

  set_to(tom, week.id("Accept card payments"), :in_progress)
  set_to(tom, week.id("Email receipts"), :blocked)
  move_to(ines, week.id("Coupon codes"), week.id("Backlog"))
  move_to(ines, week.id("Gift cards"), week.id("Checkout"))
  rename_to(ines, week.id("Write the FAQ"), "Write the help center")
  remove(ines, week.id("Translate the blog"))
  wait(3h)
  set_to(tom, week.id("Accept card payments"), :done)
  set_to(tom, week.id("Email receipts"), :to_do)
  set_to(tom, week.id("Write the FAQ"), :in_progress)
  set_to(tom, week.id("Book the launch venue"), :done)
  set_to(ines, week.id("Review the privacy policy"), :blocked)
  _ = add_task(tom, "Handle refunds", week.id("Checkout"))
  wait(2h)
  week
}

// Ann and Tom are editors, and Maya is a member. They joined last, and have made no choices.
pub data Crew {
  admin: TestClient,
  ann: TestClient,
  tom: TestClient,
  maya: TestClient,
  website: Text,
  archive: Text,
  logo: Text,    // a task in Website
  sprint: Text,  // a folder in Website
  menu: Text,    // a task in Sprint
  extras: Text,  // a folder in Sprint
  icons: Text,   // a task in Extras
}

pub fn crew() -> Crew {
  admin = signed_in("admin")
  (website, archive) = (add_folder(admin, "Website"), add_folder(admin, "Archive"))
  (logo, sprint) = (add_task(admin, "Logo", website), add_folder(admin, "Sprint", website))
  (menu, extras) = (add_task(admin, "Menu", sprint), add_folder(admin, "Extras", sprint))
  icons = add_task(admin, "Icons", extras)
  (ann, tom, maya) = (editor("Ann"), editor("Tom"), joined("Maya"))
  Crew { admin, ann, tom, maya, website, archive, logo, sprint, menu, extras, icons }
}

// Ann and Tom are editors, and Maya is a member. Ann and Maya ignore Backlog. They joined last.
pub data Office {
  admin: TestClient,
  ann: TestClient,
  tom: TestClient,
  maya: TestClient,
  ann_id: Text,
  tom_id: Text,
  maya_id: Text,
  website: Text,
  backlog: Text,
  logo: Text,    // a task in Website
  sprint: Text,  // a folder in Website
  menu: Text,    // a task in Sprint
  idea: Text,    // a task in Backlog
}

pub fn office() -> Office {
  admin = signed_in("admin")
  (website, backlog) = (add_folder(admin, "Website"), add_folder(admin, "Backlog"))
  (logo, sprint) = (add_task(admin, "Logo", website), add_folder(admin, "Sprint", website))
  (menu, idea) = (add_task(admin, "Menu", sprint), add_task(admin, "Idea", backlog))
  ((ann, ann_id), (tom, tom_id)) = (invited("Ann", :editor), invited("Tom", :editor))
  (maya, maya_id) = invited("Maya")
  for member in [copy ann, copy maya] { set_choice(member, backlog, :ignore) }
  Office {
    admin,
    ann,
    tom,
    maya,
    ann_id,
    tom_id,
    maya_id,
    website,
    backlog,
    logo,
    sprint,
    menu,
    idea,
  }
}
