// What a member does in a scene: reading their catch-up, marking it, and choosing what to watch.
import server/scenarios { TestClient }
import ../../share/choices { Choice }
import ../../share/snapshot { path_text }
import ../assignees { Assignees }
import ../catch_up { Report }
import ../watching

// ## Reading

pub fn report_for(member: TestClient) -> Report { member.send(Server.catch_up.report()) }

// Each entry, as in "changed Logo, To do > Done".
pub fn news_for(member: TestClient) -> List<Text> {
  people = member.send(Server.assignees.list())
  report_for(member).entries.map(entry => {
    values = entry.differences.map(difference => match difference {
      :name(was, now) | :folder(was, now) => ", {was} > {now}"
      :status(was, now) => ", {was.label} > {now.label}"
      :assignee(was, now) => ", {name_in(people, was)} > {name_in(people, now)}"
    })

    "{entry.effect.name} {entry.subject.name}{values.join("")}"
  })
}

fn name_in(people: Assignees, user_id: Text?) -> Text {
  people.get(user_id else return "Nobody")?.name else "withdrawn"
}

// Each entry, with the people whom it names.
pub fn told(member: TestClient) -> List<Text> {
  (news, entries) = (news_for(member), report_for(member).entries)
  List.filled_by(news.size, i => "{news[i]}, by {entries[i].authors.join(" and ")}")
}

pub fn authors_for(member: TestClient) -> List<Text> {
  report_for(member).entries.map(entry => entry.authors.join(" "))
}

// Each entry's heading and name, as in "Website / Sprint: Menu".
pub fn places_for(member: TestClient) -> List<Text> {
  report_for(member).entries.map(it => "{path_text(it.listed_in)}: {it.subject.name}")
}

// ## Marking

// Marks the entries of a screen that may be out of date.
pub fn mark_all(member: TestClient, screen: Report) {
  member.send(Server.catch_up.mark_seen(screen.revision, screen.entries.map(it => it.id)))
}

pub fn mark_everything(member: TestClient) { mark_all(member, report_for(member)) }

pub fn mark_one(member: TestClient, id: Str) {
  member.send(Server.catch_up.mark_seen(report_for(member).revision, [id]))
}

// ## Watching

pub fn set_choice(member: TestClient, folder_id: Str, choice: Choice?) {
  member.send(Server.watching.choose(folder_id, choice))
}

pub fn set_switch(member: TestClient, is_on: Bool) {
  member.send(Server.watching.set_reports_own(is_on))
}
