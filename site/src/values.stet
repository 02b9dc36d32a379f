// How an item and its values look, on every screen.
import icons { Icon }
import ../../share/item { Kind, Status }
import ../../share/snapshot { Difference }

table tone(status: Status) -> Literal {
  :to_do       => "muted"
  :in_progress => "primary"
  :blocked     => "danger"
  :done        => "success"
}

pub view StatusBadge(status: Status) { <span class="badge {tone(status)}">{status.label}</span> }

pub view KindIcon(kind: Kind) {
  match kind {
    :folder => <Icon name={icons.folder} class="kind folder"/>
    :task(:to_do) => <Icon name={icons.circle} class="kind to-do"/>
    :task(:in_progress) => <Icon name={icons.circle_dot} class="kind in-progress"/>
    :task(:blocked) => <Icon name={icons.circle_minus} class="kind blocked"/>
    :task(:done) => <Icon name={icons.circle_check} class="kind done"/>
  }
}

pub view Differences(differences: [Difference]) {
  <dl class="values">
    for i, difference in differences key i {
      match difference {
        :name(was, now) => <TextChange label="Name" was={was} now={now}/>
        :folder(was, now) => <TextChange label="Folder" was={was} now={now}/>
        :status(was, now) => <StatusChange was={was} now={now}/>
      }
    }
  </dl>
}

// For a task that has only a before or only an after.
pub view LoneStatus(label: Str, status: Status) {
  <dl class="values"><div><dt>{label}</dt><dd><StatusBadge status={status}/></dd></div></dl>
}

view TextChange(label: Str, was: Str, now: Str) {
  <div><dt>{label}</dt><dd><del>{was}</del><Arrow/><ins>{now}</ins></dd></div>
}

view StatusChange(was: Status, now: Status) {
  <div>
    <dt>"Status"</dt><dd><del>{was.label}</del><Arrow/><ins><StatusBadge status={now}/></ins></dd>
  </div>
}

view Arrow() {
  <span class="arrow" role="img" aria-label="changed to">" → "</span>
}
