// Says how the list on the screen differs from the server's, if anything is new or has gone.
import icons { Icon }
import ../../src/catch_up { Entry, Report }

pub view MoreNotice(held: Report, latest: Report, on.show) {
  live unlisted = held.entries.map(it => it.id).filter(id => find(latest.entries, id) is none)

  if latest.total > latest.entries.size and not @unlisted.is_empty() {
    <CrowdedNotice held={held} latest={latest} unlisted={@unlisted} on.show={on.show()}/>
  } else {
    <Notice held={held} latest={latest} current={latest.entries} on.show={on.show()}/>
  }
}

// An entry that's missing from a full report may only have lost its place there.
view CrowdedNotice(held: Report, latest: Report, unlisted: List<Text>, on.show) {
  live others = Server.catch_up.entries_for(unlisted)

  if @others is some(others) {
    <Notice held={held} latest={latest} current={latest.entries + others} on.show={on.show()}/>
  }
}

// `current` has the server's entry for each item on the screen that still has one.
view Notice(held: Report, latest: Report, current: [Entry], on.show) {
  live has_edited = latest.last_edit > held.revision
  live more = latest.total - held.entries.count(shown => {
    find(current, shown.id) is some(entry) and not is_news(entry, shown, @has_edited)
  })

  live has_gone =
    held.entries.any(shown => not still_applies(shown, find(current, shown.id) else return true))
  live has_news = latest.entries.any(
    entry => is_news(entry, find(held.entries, entry.id) else return true, @has_edited)
  )

  if @has_gone or @has_news {
    <div class="card row">
      if @more > 0 {
        <p>"{@more.with_noun("more change is", "more changes are")} waiting."</p>
      } else {
        <p>"Some of these no longer apply."</p>
      }
      <button class="small" on.click={on.show()}>
        <Icon name={icons.refresh_cw}/>"Update the list"
      </button>
    </div>
  } else if @more > 0 {
    <p class="card">"{@more.with_commas()} more will follow once you've seen these."</p>
  }
}

fn find(entries: [Entry], id: Str) -> read Entry? { entries.first_where(it => it.id == id) }

// The reader's own edit can change an entry's effect, which is news only if there's a later change
// too, or they've restored the item.
fn is_news(entry: Entry, shown: Entry, has_edited: Bool) -> Bool {
  is_own_doing = has_edited and entry.at <= shown.at and shown.effect is not :deleted
  not is_own_doing and entry.facts.any(it => not shown.facts.has(it))
}

// An item is as new as it was if they set one of its values.
fn still_applies(shown: Entry, entry: Entry) -> Bool {
  shown.facts.all(it => it is :given(_, _) or entry.facts.has(it))
}

// Gives an entry the server's present wording, unless something in it is new or has gone.
pub fn reworded(shown: Entry, latest: Report) -> Entry {
  entry = find(latest.entries, shown.id) else return shown
  if is_news(entry, shown, has_edited: false) or not still_applies(shown, entry) { return shown }

  entry
}
