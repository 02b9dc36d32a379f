// A project that has had a busy week, for screenshots and for the tests of whole screens.
import server/scenarios { TestClient, wait }
import ../../share/item { root_id }
import ../account { joined }
import ./edits { add_folder, add_task, editor, move_to, remove, rename_to, set_to }
import ./reports { set_choice }

// Ines and Tom are editors. Maya is a member who has been away. She ignores Backlog and Operations,
// but watches Operations / Legal.
pub data Week { ines: TestClient, tom: TestClient, maya: TestClient, ids: Map<Text, Text> }

// Finds an item by the name that it had when the week began.
pub fn Week.id(self, name: Str) -> Text { @ids.get(name) else panic("not in the sample") }

const paths = """
  Backlog/
  Backlog/Dark mode
  Backlog/Gift cards
  Operations/
  Operations/Book the launch venue
  Operations/Legal/
  Operations/Legal/Review the privacy policy
  Website/
  Website/Checkout/
  Website/Checkout/Accept card payments
  Website/Checkout/Coupon codes
  Website/Checkout/Email receipts
  Website/Content/
  Website/Content/Photograph the products
  Website/Content/Translate the blog
  Website/Content/Write the FAQ
  """

fn add_items(by: TestClient) -> Map<Text, Text> {
  var ids = Map<Text, Text>()
  for path in paths.lines() {
    names = path.split('/').list().filter(name => not name.is_empty()).reversed()
    folder_id = Text(ids.get(names.get(1) else "") else root_id)
    ids[names[0]] = if path.ends_with("/") {
      add_folder(by, names[0], folder_id)
    } else {
      add_task(by, names[0], folder_id)
    }
  }

  ids
}

pub fn busy_week() -> Week {
  (ines, tom) = (editor("Ines"), editor("Tom"))
  ids = add_items(ines)
  week = Week { ines, tom, maya: joined("Maya"), ids }
  set_choice(week.maya, week.id("Backlog"), :ignore)
  set_choice(week.maya, week.id("Operations"), :ignore)
  set_choice(week.maya, week.id("Legal"), :watch)

  set_to(tom, week.id("Accept card payments"), :in_progress)
  set_to(tom, week.id("Email receipts"), :blocked)
  move_to(ines, week.id("Coupon codes"), week.id("Backlog"))
  move_to(ines, week.id("Gift cards"), week.id("Checkout"))
  rename_to(ines, week.id("Write the FAQ"), "Write the help center")
  remove(ines, week.id("Translate the blog"))
  wait(3h)
  set_to(tom, week.id("Accept card payments"), :done)
  set_to(tom, week.id("Email receipts"), :to_do)
  set_to(tom, week.id("Write the FAQ"), :in_progress)
  set_to(tom, week.id("Book the launch venue"), :done)
  set_to(ines, week.id("Review the privacy policy"), :blocked)
  _ = add_task(tom, "Handle refunds", week.id("Checkout"))
  wait(2h)
  week
}
