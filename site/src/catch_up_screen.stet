// What's different since a member last caught up.
import icons { Icon }
import widgets/relative_time { RelativeTime }
import ../../src/assignees
import ../../src/catch_up { Effect, Entry }
import ../../src/watching
import ./double_press
import ./entry_list { EntryList }
import ./held_entries { reworded }
import ./layout { Shell }
import ./more_notice { MoreNotice }

type Filter = all | yours | effect(Effect)

fn Filter.passes(self, entry: Entry) -> Bool {
  match self {
    :all => true
    :yours => entry.is_yours
    :effect(wanted) => entry.effect == wanted
  }
}

view CatchUpScreen() at "/" in Shell {
  live latest = await Server.catch_up.report()
  live people = await Server.assignees.list()
  live reports_own = await Server.watching.reports_own()

  // The list holds still until the reader asks for more. If it followed the server, an entry could
  // arrive just before they pressed the button, and be marked as seen unread.
  var held = @latest
  var only = Filter.all
  live shown = @held.entries.filter(entry => @only.passes(entry))

  action mark_seen(revision: Int, ids: List<Text>) {
    queue if running

    await Server.catch_up.mark_seen(revision, ids)
    has_folder = @held.entries.any(entry => ids.has(entry.id) and entry.subject.is_folder())
    @held.entries.retain(entry => not ids.has(entry.id))
    if has_folder { @held.entries = reworded(@held.entries, @latest.entries) }
    if @shown.is_empty() { @only = :all }
  }

  // Their own edit can tell them that a folder has lost its name, as marking one can.
  task follow_own_edits {
    restart on @latest.last_edit

    @held.entries = reworded(@held.entries, @latest.entries)
  }

  <title>"Catch up"</title>
  <main class="flow">
    <header>
      <hgroup>
        <h1>"What changed while you were away"</h1>
        <Since caught_up_at={@latest.caught_up_at} reports_own={@reports_own}/>
      </hgroup>
      if not @shown.is_empty() {
        <button
          class="primary"
          disabled={mark_seen.running}
          on.click={
            if double_press.is_first(event) {
              mark_seen(@held.revision, @shown.map(entry => entry.id))
            }
          }
        >
          <Icon name={icons.check_check}/>
          if @only is :all { "Mark all as seen" } else { "Mark the {@shown.size} shown as seen" }
        </button>
      }
    </header>
    if @held.entries.is_empty() {
      <NothingLeft has_more={@latest.total > 0}/>
    } else {
      <FilterButtons entries={@held.entries} only={edit @only}/>
      <EntryList entries={@shown} people={@people} on.mark={mark_seen(@held.revision, [value])}/>
    }
    <div class="more" role="status">
      if not mark_seen.running {
        <MoreNotice held={@held} latest={@latest} on.show={(@held, @only) = (@latest, :all)}/>
      }
    </div>
  </main>
}

view Since(caught_up_at: Moment?, reports_own: Bool) {
  <p>
    "The net effect in "
    if reports_own { "your tasks and " }
    <a href="/watching">"the folders you watch"</a>
    if caught_up_at is some(at) {
      ". Last caught up: " <RelativeTime at={at} is_past={true}/> "."
    } else {
      ", since you joined."
    }
  </p>
}

table label_of(filter: Filter) -> Str {
  :all              => "All"
  :yours            => "Yours"
  :effect(:changed) => "Changed"
  :effect(:added)   => "New"
  :effect(:entered) => "Entered"
  :effect(:left)    => "Left"
  :effect(:deleted) => "Deleted"
}

view FilterButtons(entries: [Entry], edit only: Filter) {
  <div class="filter">
    <div class="segmented" role="group" aria-label="Show">
      for filter in [Filter.all, :yours] + Effect.all.map(it => Filter.effect(it))
          key label_of(filter) {
        count = entries.count(entry => filter.passes(entry))
        if count > 0 {
          <button aria-pressed={@only == filter} on.click={@only = filter}>
            "{label_of(filter)} " <b>"{count}"</b>
          </button>
        }
      }
    </div>
  </div>
}

view NothingLeft(has_more: Bool) {
  <div class="empty">
    <Icon name={icons.sunrise} class="sun"/>
    if has_more {
      <h2>"There's more to see"</h2>
      <p>"You've seen everything that was on this screen."</p>
    } else {
      <h2>"You're all caught up"</h2>
      <p>"Nothing is different in the folders that you watch."</p>
      <a class="button" href="/tasks">"Go to the tasks"</a>
    }
  </div>
}
