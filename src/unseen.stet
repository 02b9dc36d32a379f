// Finds what a member hasn't seen, by comparing each item with how it was when they last did.
import ../share/choices { Choices }
import ../share/snapshot { Snapshot }
import ./bookmark { Bookmark }
import ./history
import ./net_effect { Effect }
import ./state { State }

// `joined` is the revision that the project had reached when they were invited.
pub data Reader { choices: Choices, bookmark: Bookmark, joined: Int }

// `before` is the item at the revision `since`.
pub data Unseen { id: Text, effect: Effect, since: Int, before: Snapshot?, after: Snapshot? }

pub fn Unseen.latest(self) -> Snapshot {
  @after else @before else panic("an entry is about something that has existed")
}

// Whether it entered or left only because a folder above it was moved.
pub fn Unseen.was_carried(self) -> Bool {
  @effect is :entered | :left and @before?.item.folder_id == @after?.item.folder_id
}

pub fn up_to(db: State, reader: Reader, revision: Int) -> List<Unseen> {
  var found = List<Unseen>()
  for id in history.every_id(db) {
    if of_item(db, reader, id, revision) is some(news) { found.push(news) }
  }

  found
}

fn of_item(db: State, reader: Reader, id: Str, revision: Int) -> Unseen? {
  spec seen = history.snapshot_at(db, id, max(reader.bookmark.seen_at(id), reader.joined))

  // An entry starts from the values that they last saw, whatever else they've marked since.
  claim if result is some(entry) and seen is some(known) { entry.before?.item == some(known.item) }

  last_seen = max(reader.bookmark.seen_at(id), reader.joined)
  news = try compare(db, reader, id, last_seen, revision)

  // If the item was out of sight at their last catch-up, that's the better "before". Otherwise an
  // old task that comes in from an ignored folder would be called new.
  caught_up = reader.bookmark.caught_up
  if last_seen < caught_up and compare(db, reader, id, last_seen, caught_up) is none {
    return compare(db, reader, id, caught_up, revision)
  }

  news
}

fn compare(db: State, reader: Reader, id: Str, since: Int, until: Int) -> Unseen? {
  if since >= until { return none }

  (before, after) = (history.snapshot_at(db, id, since), history.snapshot_at(db, id, until))
  effect = try net_effect.between(before, after, reader.choices)
  Unseen { id, effect, since, before, after }
}
