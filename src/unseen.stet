// Finds what a member hasn't seen, by comparing each item with how it was when they last did.
import ../share/choices { Choices }
import ../share/snapshot { Snapshot }
import ./bookmark { Bookmark }
import ./history
import ./net_effect { Effect }
import ./state { State }

// `joined` is the revision that the project had reached when they were invited.
pub data Reader { choices: Choices, bookmark: Bookmark, joined: Int }

// `before` is the item at the revision `since`, in the place where any marked moves have taken it.
pub data Unseen { id: Text, effect: Effect, since: Int, before: Snapshot?, after: Snapshot? }

pub fn Unseen.latest(self) -> Snapshot {
  @after else @before else panic("an entry is about something that has existed")
}

pub fn Unseen.has_crossed(self) -> Bool { @effect is :entered | :left }

// Whether it entered or left only because a folder above it was moved.
pub fn Unseen.was_carried(self) -> Bool {
  @has_crossed() and @before?.item.folder_id == @after?.item.folder_id
}

pub fn up_to(db: State, reader: Reader, revision: Int) -> List<Unseen> {
  var found = List<Unseen>()
  for id in history.every_id(db) {
    if of_item(db, reader, id, revision) is some(news) { found.push(news) }
  }

  found
}

pub fn of_item(db: State, reader: Reader, id: Str, revision: Int) -> Unseen? {
  spec seen = history.snapshot_at(db, id, max(reader.bookmark.seen_at(id), reader.joined))

  // An entry starts from the values that they last saw, whatever else they've marked since.
  claim if result is some(entry) and seen is some(known) { entry.before?.item == some(known.item) }

  last_seen = max(reader.bookmark.seen_at(id), reader.joined)
  news = try compare(db, reader, id, last_seen, revision)
  caught_up = reader.bookmark.caught_up
  if caught_up <= last_seen { return news }

  recent = compare(db, reader, id, caught_up, revision) else return news
  if recent.may_replace(news) { recent } else { news }
}

// Whether this entry, which starts from the last catch-up, tells `news` better and loses nothing.
fn Unseen.may_replace(self, news: Unseen) -> Bool {
  match news.effect {
    // An old task that comes in from an ignored folder shouldn't be called new.
    :added => @effect is :added | :entered
    :entered => false
    // Its folders then have the names that the reader knows them by.
    else => @effect == news.effect and @before?.item == news.before?.item
  }
}

fn compare(db: State, reader: Reader, id: Str, since: Int, until: Int) -> Unseen? {
  if since >= until { return none }

  after = history.snapshot_at(db, id, until)
  before = as_known(db, reader, id, since, until, after)
  effect = try net_effect.between(before, after, reader.choices)
  Unseen { id, effect, since, before, after }
}

// Returns an item as it was at `since`, apart from the later moves of folders that they've marked.
fn as_known(
  db: State,
  reader: Reader,
  id: Str,
  since: Int,
  until: Int,
  now: Snapshot?,
) -> Snapshot? {
  var known = try history.snapshot_at(db, id, since)
  for move in reader.bookmark.moves {
    if since < move.revision <= until and known.is_inside(move.folder_id) {
      folder = history.snapshot_at(db, move.folder_id, move.revision)
        else panic("a folder that moved existed")
      known = move.apply(
        folder,
        known,
        now,
        reader.choices,
        () => history.snapshot_at(db, id, move.revision),
      )
    }
  }

  known
}
