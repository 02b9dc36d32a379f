// A catch-up's entries, with the reader's own first and the rest under their folders. Nothing here
// folds or pages, since every entry that it's given counts as being on the screen.
import icons { Icon }
import widgets/relative_time { RelativeTime }
import ../../share/snapshot { path_text }
import ../../src/assignees { Assignees }
import ../../src/catch_up { Entry }
import ./double_press
import ./values { Differences, KindIcon, LoneAssignee, LoneStatus }

pub view EntryList(entries: [Entry], people: Assignees, on.mark: Text) {
  live yours = entries.filter(entry => entry.is_yours)
  live folders = by_folder(entries.filter(entry => not entry.is_yours))

  if not @yours.is_empty() {
    <div class="yours">
      <h2><Icon name={icons.user}/>"Your tasks"</h2>
      <EntryCard entries={@yours} people={people} on.mark={on.mark(value)}/>
    </div>
  }
  for path, listed in @folders {
    <div class="folder">
      <h2>{path}</h2>
      <EntryCard entries={listed} people={people} on.mark={on.mark(value)}/>
    </div>
  }
}

view EntryCard(entries: [Entry], people: Assignees, on.mark: Text) {
  <ul class="card">
    for entry in entries {
      <EntryRow entry={entry} people={people} on.mark={on.mark(entry.id)}/>
    }
  </ul>
}

fn by_folder(entries: [Entry]) -> Map<Text, List<Entry>> {
  var folders = Map<Text, List<Entry>>()
  for entry in entries {
    folders.get_or_insert(path_text(entry.listed_in), []).push(entry)
  }

  folders
}

view EntryRow(entry: Entry, people: Assignees, on.mark) {
  <li class="entry">
    <div class="subject">
      <KindIcon kind={entry.subject.kind}/>
      <a href="/tasks?id={entry.id}">{entry.subject.name}</a>
      if entry.is_yours { <small class="place">{path_text(entry.listed_in)}</small> }
      <small class="muted">
        "By "
        for i, name in entry.authors key i {
          if i > 0 { ", " }
          <span class="author">{name}</span>
        }
        " · " <RelativeTime at={entry.at} is_past={true}/>
      </small>
    </div>
    <div class="what">
      <EffectLine entry={entry}/>
      if not entry.differences.is_empty() {
        <Differences differences={entry.differences} people={people} note={entry.note}/>
      }
      if entry.is_yours or entry.effect is not :changed {
        <UnchangedValues entry={entry} people={people}/>
      }
    </div>
    <button
      class="ghost icon"
      aria-label="Mark {entry.subject.name} as seen"
      data-tip="Mark as seen"
      on.click={if double_press.is_first(event) { on.mark() }}
    >
      <Icon name={icons.check}/>
    </button>
  </li>
}

view UnchangedValues(entry: Entry, people: Assignees) {
  if entry.subject.status() is some(status)
      and not entry.differences.any(it => it is :status(_, _)) {
    <LoneStatus label={if entry.effect is :deleted { "Was" } else { "Status" }} status={status}/>
  }
  if entry.subject.assignee is some(user_id)
      and not entry.differences.any(it => it is :assignee(_, _)) {
    <LoneAssignee user_id={user_id} people={people}/>
  }
}

view EffectLine(entry: Entry) {
  noun = if entry.subject.is_folder() { "folder" } else { "task" }

  match entry.effect {
    :added => <p class="effect success"><Icon name={icons.plus}/>"New {noun}"</p>
    :entered => <p class="effect primary">
      <Icon name={icons.log_in}/>"Entered your watched folders"
    </p>
    :left => <p class="effect warning"><Icon name={icons.log_out}/>"Left your watched folders"</p>
    :deleted => <p class="effect danger"><Icon name={icons.trash_2}/>"Deleted {noun}"</p>
    :changed => {}
  }
}
