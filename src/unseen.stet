// Finds what a member hasn't seen, by comparing each item with how it was when they last did.
import ../share/choices { is_watched }
import ../share/item { Item }
import ../share/snapshot { Snapshot }
import ./history
import ./known { Known }
import ./net_effect { Effect, is_given_to }
import ./own_edits
import ./reader { Reader }
import ./reader_specs {
  explains_place, has_kept_track, has_no_marked_move, is_only_marked_move, is_untouched,
  is_untouched_since, last_knew,
}
import ./state { State }
import ./value { Value }

// `before` is the item at the revision `since`, with their own edits, and in the place where any
// marked moves have taken it.
pub data Unseen { id: Text, effect: Effect, since: Int, before: Snapshot?, after: Snapshot? }

pub fn Unseen.latest(self) -> Snapshot {
  @after else @before else panic("an entry is about something that has existed")
}

// Whether they're its assignee at either end.
pub fn Unseen.is_for(self, user_id: Str) -> Bool {
  is_given_to(@before, user_id) or is_given_to(@after, user_id)
}

pub fn Unseen.has_crossed(self) -> Bool { @effect is :entered | :left }

// Whether it entered or left only because a folder above it was moved.
pub fn Unseen.was_carried(self) -> Bool {
  @has_crossed() and @before?.item.folder_id == @after?.item.folder_id
}

pub fn up_to(db: State, reader: Reader, revision: Int) -> List<Unseen> {
  claim every news in result { of_item(db, reader, news.id, revision) == some(news) }
  claim every id in history.every_id(db) {
    if of_item(db, reader, id, revision) is some(news) { result.has(news) }
  }

  var found = List<Unseen>()
  for id in history.every_id(db) {
    if of_item(db, reader, id, revision) is some(news) { found.push(news) }
  }

  found
}

pub fn of_item(db: State, reader: Reader, id: Str, revision: Int) -> Unseen? {
  spec since = reader.last_saw(db, id, revision)
  spec seen = history.snapshot_at(db, id, since)
  spec now = history.snapshot_at(db, id, revision)
  spec is_in = now is some(found) and is_watched(reader.choices, found)
  spec is_own = is_given_to(seen, reader.always_for) or is_given_to(now, reader.always_for)
  spec is_plain = is_untouched(db, reader, id, revision)

  // An entry starts from each value as they last saw or set it, whatever else they've marked or
  // edited since. If that differs in something that's in sight, there is an entry.
  claim every value: Value {
    every item: Item {
      if last_knew(db, reader, id, value, item, since, revision) {
        if result is some(entry) {
          entry.before is some(was) and not value.differs(was.item, item)
        } else {
          not (since < revision
            and now is some(current)
            and reader.follows(current)
            and value.differs(item, current.item))
        }
      }
    }
  }

  // It ends at the item as it is, and something differs between its ends unless it has crossed or
  // is new.
  claim if result is some(entry) {
    entry.id == id
      and entry.after == now
      and (entry.effect is :entered | :left | :added or entry.before?.item != now?.item)
  }

  claim if since >= revision { result is none }

  // The rest is for an item that they haven't edited or carried since they saw it. Its entry starts
  // from the values that it had then, and its effect is true of its two ends.
  claim if is_plain and result is some(entry) {
    (seen is none or entry.before?.item == seen?.item)
      and net_effect.between(entry.before, now, reader.choices, reader.always_for)
        == some(entry.effect)
  }

  // Nobody misses a difference in something that they watch, or in a task that's theirs or was,
  // whatever moves they've marked.
  claim if is_plain and since < revision and (is_in or is_own) and seen?.item != now?.item {
    result is not none
  }

  // Unless they've marked a move that carried it, the version that they saw decides it all.
  claim if is_plain
      and since < revision
      and seen is some(was)
      and has_no_marked_move(reader, was, since) {
    result?.effect == net_effect.between(seen, now, reader.choices, reader.always_for)
  }

  // It does so whatever moves they've marked, if the item has entered or left only since then.
  claim if is_plain
      and since < revision
      and seen is some(was)
      and has_kept_track(db, reader, was, since) {
    result?.effect == net_effect.between(seen, now, reader.choices, reader.always_for)
  }

  // Nobody is told of what has never been in sight, or of values that were changed back.
  claim if is_plain and seen is none and not is_in and not is_own { result is none }
  claim if is_plain and seen?.item == now?.item and result is some(entry) {
    entry.effect is :entered | :left
  }

  // A marked move is no news of an item that it carried, under any choices, and after any edit.
  claim every at, move in reader.bookmark.moves {
    if is_plain
        and seen is some(was)
        and now is some(current)
        and is_only_marked_move(reader, at, was, current, since)
        and move.revision <= revision
        and explains_place(db, reader, move, was, current) {
      result?.effect
        == if (is_in or is_own) and current.item != was.item { some(Effect.changed) } else { none }
    }
  }

  last_seen = reader.last_saw(db, id, revision)
  news = try compare(db, reader, id, last_seen, revision)

  // The item's own mark decides whether there's an entry. But by a later catch-up it may have been
  // added out of sight, or its folders moved, so an entry that starts from there can read better.
  caught_up = reader.bookmark.caught_up
  if caught_up <= last_seen { return news }

  recent = compare(db, reader, id, caught_up, revision) else return news
  if recent.may_replace(news, reader) { recent } else { news }
}

// Returns the entry that an item has at `until`, for a reader who saw it at `since`.
fn compare(db: State, reader: Reader, id: Str, since: Int, until: Int) -> Unseen? {
  if since >= until { return none }

  after = history.snapshot_at(db, id, until)
  known = Known.replay(db, reader, id, since, until, after)
  effect = try known.effect(after, reader)
  Unseen { id, effect, since: known.deleted_at else known.since, before: known.current(), after }
}

// Whether this entry, which starts from the last catch-up, tells `news` better and loses nothing.
fn Unseen.may_replace(self, news: Unseen, reader: Reader) -> Bool {
  match news.effect {
    // An old task that comes in from an ignored folder, or is given to them there, shouldn't be
    // called new. One that was already watched or theirs should, since they were never told of it.
    :added if news.before is some(edited) and @before?.item != some(edited.item) => false
    :added => @effect is :added | :entered
      or (@effect is :changed and @before is some(was) and not reader.follows(was))
    :entered => false
    // Its folders are then in the places where the reader knows them to be.
    else => @effect == news.effect and @before?.item == news.before?.item
  }
}

// ## Lemmas

// So all that `of_item` claims holds for someone who has made no edits, whatever others have made.
pub proof fn others_edits_cover_nothing(db: State, reader: Reader, id: Text, revision: Int) {
  require own_edits.has_made_none(db, reader.id)
  claim is_untouched(db, reader, id, revision)
}

// The switch makes no difference to a task that's theirs at neither end, if they haven't touched
// it.
pub proof fn folders_alone_decide(db: State, reader: Reader, id: Text, revision: Int) {
  spec since = reader.last_saw(db, id, revision)
  spec off = Reader { ..reader, always_for: none }

  require is_untouched(db, reader, id, revision)
  require not is_given_to(history.snapshot_at(db, id, since), reader.always_for)
  require not is_given_to(history.snapshot_at(db, id, revision), reader.always_for)

  claim if of_item(db, reader, id, revision) returns with_switch {
    if of_item(db, off, id, revision) returns without { with_switch == without }
  }

  compares_alike(db, reader, off, id, since, revision)
  compares_alike(db, reader, off, id, max(since, reader.bookmark.caught_up), revision)
}

proof fn compares_alike(db: State, reader: Reader, off: Reader, id: Text, since: Int, until: Int) {
  require identical(off, Reader { ..reader, always_for: none })
  require is_untouched_since(db, reader, id, since, until)

  spec now = history.snapshot_at(db, id, until)
  claim if Known.replay(db, reader, id, since, until, now) returns with_switch {
    if Known.replay(db, off, id, since, until, now) returns without {
      identical(with_switch, without)
    }
  }

  prove is_untouched_since(db, off, id, since, until)
}
