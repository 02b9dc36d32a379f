// Every edit to one item, including those that a catch-up leaves out.
import avatar { Avatar }
import widgets/relative_time { RelativeTime }
import ../../src/assignees { Assignees }
import ../../src/outline { Action, Event }
import ./values { Differences }

table verb(action: Action) -> Str {
  :added     => "added"
  :edited(_) => "changed"
  :deleted   => "deleted"
  :restored  => "restored"
}

pub view ItemHistory(events: [Event], people: Assignees) {
  <section class="history">
    <h2>"History"</h2>
    <ol>
      for step in events {
        <li>
          <Avatar name={step.author}/>
          <p>
            <strong>{step.author}</strong> " {verb(step.action)} this "
            <RelativeTime class="muted" at={step.at} is_past={true}/>
          </p>
          if step.action is :edited(differences) {
            <div><Differences differences={differences} people={people}/></div>
          }
        </li>
      }
    </ol>
  </section>
}
