// A catch-up's entries, under the folders that they belong to. Nothing here folds or pages, since
// every entry that it's given counts as being on the screen.
import icons { Icon }
import widgets/relative_time { RelativeTime }
import ../../share/snapshot { path_text }
import ../../src/assignees { Assignees }
import ../../src/catch_up { Entry }
import ./values { Differences, KindIcon, LoneStatus }

pub view EntryList(entries: [Entry], people: Assignees, on.mark: Text) {
  live folders = by_folder(entries)

  for path, listed in @folders {
    <div class="folder">
      <h2>{path}</h2>
      <ul class="card">
        for entry in listed {
          <EntryRow entry={entry} people={people} on.mark={on.mark(entry.id)}/>
        }
      </ul>
    </div>
  }
}

fn by_folder(entries: [Entry]) -> Map<Text, List<Entry>> {
  var folders = Map<Text, List<Entry>>()
  for entry in entries {
    folders.get_or_insert(path_text(entry.listed_in), []).push(entry)
  }

  folders
}

view EntryRow(entry: Entry, people: Assignees, on.mark) {
  <li class="entry">
    <div class="subject">
      <KindIcon kind={entry.subject.kind}/>
      <a href="/tasks?id={entry.id}">{entry.subject.name}</a>
      <small class="muted">
        "By {entry.authors.join(", ")} · " <RelativeTime at={entry.at} is_past={true}/>
      </small>
    </div>
    <div class="what">
      <EffectLine entry={entry}/>
      if not entry.differences.is_empty() {
        <Differences differences={entry.differences} people={people}/>
      } else if entry.subject.status() is some(status) {
        <LoneStatus
          label={if entry.effect is :deleted { "Was" } else { "Status" }}
          status={status}
        />
      }
    </div>
    <button
      class="ghost icon"
      aria-label="Mark {entry.subject.name} as seen"
      data-tip="Mark as seen"
      on.click={on.mark()}
    >
      <Icon name={icons.check}/>
    </button>
  </li>
}

view EffectLine(entry: Entry) {
  noun = if entry.subject.is_folder() { "folder" } else { "task" }

  match entry.effect {
    :added => <p class="effect success"><Icon name={icons.plus}/>"New {noun}"</p>
    :entered => <p class="effect primary">
      <Icon name={icons.log_in}/>"Entered your watched folders"
    </p>
    :left => <p class="effect warning"><Icon name={icons.log_out}/>"Left your watched folders"</p>
    :deleted => <p class="effect danger"><Icon name={icons.trash_2}/>"Deleted {noun}"</p>
    :changed => {}
  }
}
