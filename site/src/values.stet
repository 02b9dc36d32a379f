// How an item and its values look, on every screen.
import icons { Icon }
import ../../share/item { Kind, Status }
import ../../share/snapshot { Difference, NoteSpan }
import ../../src/assignees { Assignees }

table tone(status: Status) -> Literal {
  :to_do       => "muted"
  :in_progress => "primary"
  :blocked     => "danger"
  :done        => "success"
}

pub view StatusBadge(status: Status) { <span class="badge {tone(status)}">{status.label}</span> }

pub view KindIcon(kind: Kind) {
  match kind {
    :folder => <Icon name={icons.folder} class="kind folder"/>
    :task(:to_do) => <Icon name={icons.circle} class="kind to-do"/>
    :task(:in_progress) => <Icon name={icons.circle_dot} class="kind in-progress"/>
    :task(:blocked) => <Icon name={icons.circle_minus} class="kind blocked"/>
    :task(:done) => <Icon name={icons.circle_check} class="kind done"/>
  }
}

// For where there can be no markup.
pub fn assignee_text(user_id: Text?, people: Assignees) -> Text {
  person = people.get(user_id else return "Nobody") else return "a withdrawn invitee"
  if person.is_disabled { "{person.name} (disabled)" } else { person.name }
}

// Only a real person gets an icon and upright letters.
pub view AssigneeName(user_id: Text?, people: Assignees) {
  if user_id is some(id) and people.get(id) is some(person) {
    <span class="person">
      <Icon name={icons.user}/>{person.name}
      if person.is_disabled { <span class="danger disabled">" (disabled)"</span> }
    </span>
  } else {
    <i class="muted">{assignee_text(user_id, people)}</i>
  }
}

pub view Differences(differences: [Difference], people: Assignees, note: NoteSpan? = none) {
  <dl class="values">
    for i, difference in differences key i {
      match difference {
        :name(was, now) => <TextChange label="Name" was={was} now={now}/>
        :folder(was, now) if note is some(span) => <NotedMove was={was} now={now} note={span}/>
        :folder(was, now) => <TextChange label="Folder" was={was} now={now}/>
        :status(was, now) => <StatusChange was={was} now={now}/>
        :assignee(was, now) => <AssigneeChange was={was} now={now} people={people}/>
      }
    }
  </dl>
}

// These two are for a value that hasn't changed, or that has only a before or only an after.
pub view LoneStatus(label: Str, status: Status) {
  <dl class="values"><div><dt>{label}</dt><dd><StatusBadge status={status}/></dd></div></dl>
}

pub view LoneAssignee(user_id: Str, people: Assignees) {
  <dl class="values">
    <div><dt>"Assignee"</dt><dd><AssigneeName user_id={user_id} people={people}/></dd></div>
  </dl>
}

view TextChange(label: Str, was: Str, now: Str) {
  <div><dt>{label}</dt><dd><del>{was}</del><Arrow/><ins>{now}</ins></dd></div>
}

// The note is true today, so it isn't struck through with the old path.
view NotedMove(was: Str, now: Str, note: NoteSpan) {
  <div>
    <dt>"Folder"</dt>
    <dd>
      <del>{was[..note.start]}</del>
      <span class="muted note">{was[note.start..note.end]}</span>
      if note.end < was.size { <del>{was[note.end..]}</del> }
      <Arrow/>
      <ins>{now}</ins>
    </dd>
  </div>
}

view StatusChange(was: Status, now: Status) {
  <div>
    <dt>"Status"</dt><dd><del>{was.label}</del><Arrow/><ins><StatusBadge status={now}/></ins></dd>
  </div>
}

view AssigneeChange(was: Text?, now: Text?, people: Assignees) {
  <div>
    <dt>"Assignee"</dt>
    <dd>
      <del><AssigneeName user_id={was} people={people}/></del>
      <Arrow/>
      <ins><AssigneeName user_id={now} people={people}/></ins>
    </dd>
  </div>
}

view Arrow() {
  <span class="arrow" role="img" aria-label="changed to">" → "</span>
}
