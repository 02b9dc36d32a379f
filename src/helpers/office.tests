// The project that most scenes start from, in which nobody has any news yet.
import server/scenarios { TestClient }
import ../account { signed_in }
import ../people { invited }
import ./edits { add_folder, add_task }
import ./reports { set_choice }

// Ann and Tom are editors, and Maya is a member. They joined once the admin had added everything.
// Ann and Maya ignore Backlog, and nobody has made any other choice.
pub data Office {
  admin: TestClient,
  ann: TestClient,
  tom: TestClient,
  maya: TestClient,
  ann_id: Text,
  tom_id: Text,
  maya_id: Text,
  website: Text,
  backlog: Text,
  logo: Text,    // a task in Website
  sprint: Text,  // a folder in Website
  menu: Text,    // a task in Sprint
  idea: Text,    // a task in Backlog
}

pub fn office() -> Office { office_with((_, _) => ()).0 }

// What a test of moves may need as well: somewhere to move things, and one more level.
pub data Annex {
  archive: Text,  // an empty folder at the top
  extras: Text,   // a folder in Sprint
  icons: Text,    // a task in Extras
}

pub fn office_and_annex() -> (Office, Annex) {
  office_with((admin, sprint) => {
    (archive, extras) = (add_folder(admin, "Archive"), add_folder(admin, "Extras", sprint))
    Annex { archive, extras, icons: add_task(admin, "Icons", extras) }
  })
}

// `add_more` gets the admin and Sprint's id before anyone joins, so what it adds isn't news.
fn office_with<T: Owned>(add_more: fn(TestClient, Str) -> T) -> (Office, T) {
  admin = signed_in("admin")
  (website, backlog) = (add_folder(admin, "Website"), add_folder(admin, "Backlog"))
  (logo, sprint) = (add_task(admin, "Logo", website), add_folder(admin, "Sprint", website))
  (menu, idea) = (add_task(admin, "Menu", sprint), add_task(admin, "Idea", backlog))
  more = add_more(admin, sprint)
  ((ann, ann_id), (tom, tom_id)) = (invited("Ann", :editor), invited("Tom", :editor))
  (maya, maya_id) = invited("Maya")
  for member in [copy ann, copy maya] { set_choice(member, backlog, :ignore) }
  built = Office {
    admin,
    ann,
    tom,
    maya,
    ann_id,
    tom_id,
    maya_id,
    website,
    backlog,
    logo,
    sprint,
    menu,
    idea,
  }

  (built, more)
}
