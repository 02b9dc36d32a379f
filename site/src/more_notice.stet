// Says how the list on the screen differs from the server's, if anything is new or has gone.
import icons { Icon }
import ../../src/catch_up { Entry, Report }
import ./held_entries { find, still_applies, tells_more }

pub view MoreNotice(held: Report, latest: Report, on.show) {
  live unlisted = held.entries.map(it => it.id).filter(id => find(latest.entries, id) is none)

  if latest.total > latest.entries.size and not @unlisted.is_empty() {
    <CrowdedNotice held={held} latest={latest} unlisted={@unlisted} on.show={on.show()}/>
  } else {
    <Notice gap={gap_between(held, latest, latest.entries)} on.show={on.show()}/>
  }
}

// An entry that's missing from a full report may only have lost its place there.
view CrowdedNotice(held: Report, latest: Report, unlisted: List<Text>, on.show) {
  live others = Server.catch_up.entries_for(unlisted)

  if @others is some(others) {
    <Notice gap={gap_between(held, latest, latest.entries + others)} on.show={on.show()}/>
  }
}

view Notice(gap: Gap, on.show) {
  if gap.is_out_of_date {
    <div class="card row">
      if gap.more > 0 {
        <p>"{gap.more.with_noun("more change is", "more changes are")} waiting."</p>
      } else {
        <p>"Some of these no longer apply."</p>
      }
      <button class="small" on.click={on.show()}>
        <Icon name={icons.refresh_cw}/>"Update the list"
      </button>
    </div>
  } else if gap.more > 0 {
    <p class="card">"{gap.more.with_commas()} more will follow once you've seen these."</p>
  }
}

// `more` counts the server's entries that the screen doesn't cover. A full list can have some of
// those without being out of date, since updating it would make no room for them.
data Gap { more: Int, is_out_of_date: Bool }

// `current` has the server's entry for each item on the screen that still has one.
fn gap_between(held: Report, latest: Report, current: [Entry]) -> Gap {
  has_edited = latest.last_edit > held.revision
  covered = held.entries.count(shown => covers(shown, find(current, shown.id), has_edited))
  has_news =
    latest.entries.any(entry => not covers(find(held.entries, entry.id), entry, has_edited))
  has_gone = held.entries.any(shown => has_lapsed(shown, find(current, shown.id)))
  Gap { more: latest.total - covered, is_out_of_date: has_news or has_gone }
}

// Whether an item has an entry both on the screen and on the server, and the server's has no news.
fn covers(on_screen: read Entry?, on_server: read Entry?, has_edited: Bool) -> Bool {
  (some(shown), some(entry)) = (on_screen, on_server) else return false

  // The reader's own edit can change an entry's effect, which is news only if there's a later
  // change too, or they've restored the item.
  is_own_doing = has_edited and entry.at <= shown.at and shown.effect is not :deleted
  is_own_doing or not tells_more(entry, shown)
}

// Whether an entry on the screen, or one of its changes, has gone.
fn has_lapsed(shown: Entry, on_server: read Entry?) -> Bool {
  entry = on_server else return true
  not still_applies(shown, entry)
}
