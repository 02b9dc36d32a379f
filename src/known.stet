// What a member knows of one item: how it was when they last saw it, the moves that they've marked
// since, and what they've done to it. An edit tells them just what it set, so a colleague's change
// beside it is still news.
import ../share/choices { is_watched, nearest }
import ../share/item { Item }
import ../share/snapshot { Crumb, Snapshot }
import ./history
import ./net_effect { Effect }
import ./own_edits { OwnEdit }
import ./reader { Reader }
import ./reader_specs {
  explains_place, follows_marked_moves, has_kept_track, has_left_alone, has_moved_none_above,
  is_only_marked_move, is_untouched_since, last_knew,
}
import ./state { State }
import ./value { Value }

pub data Known {
  id: Text,

  // `version` is none if the item didn't exist at `since`, and they haven't edited it. It's kept
  // when they delete the item, in case they restore it.
  since: Int,
  version: Snapshot?,
  deleted_at: Int? = none,

  // Whether they've edited it without having been told that a colleague added it.
  is_new: Bool = false,

  // The values with a colleague's change waiting, when their own edit took the item out of sight.
  owed: List<Value> = [],
}

// This is none if, as far as they know, the item doesn't exist.
pub fn Known.current(self) -> Snapshot? {
  if @deleted_at is none { @version } else { none }
}

// Whether they take the item to exist, with this one of the values of `item`.
pub spec fn Known.has(self, value: Value, item: Item) -> Bool {
  @deleted_at is none and @version is some(known) and not value.differs(known.item, item)
}

// Returns the effect of the item's entry, or none if it has none.
pub fn Known.effect(self, now: Snapshot?, reader: Reader) -> Effect? {
  if @is_new and now is some(found) and reader.follows(found) { return :added }

  before = @current()
  if net_effect.between(before, now, reader.choices, reader.always_for) is some(effect) {
    return effect
  }

  if not @is_owed(now?.item) { return none }
  if now is none { :deleted } else { :changed }
}

// Whether one of the changes that they took out of sight still stands.
fn Known.is_owed(self, actual: Item?) -> Bool {
  if @owed.is_empty() or @deleted_at is not none { return false }

  known = @version else return false
  now = actual else return true
  @owed.any(value => value.differs(known.item, now))
}

// Starts from an item as it was at `since`, and takes in their own edits and the moves that they've
// marked, in the order of their revisions.
pub fn Known.replay(
  db: State,
  reader: Reader,
  id: Str,
  since: Int,
  until: Int,
  now: Snapshot?,
) -> Known {
  spec seen = history.snapshot_at(db, id, since)
  claim every value: Value {
    every item: Item {
      if last_knew(db, reader, id, value, item, since, until) { result.has(value, item) }
    }
  }

  claim if is_untouched_since(db, reader, id, since, until)
      and now == history.snapshot_at(db, id, until) {
    identical(result, Known {
      id,
      since,
      version: with_marked_moves(db, reader, seen, since, until, now),
    }) and follows_marked_moves(db, reader, seen, result.version, since, until, now)
  }

  var known = Known { id, since, version: history.snapshot_at(db, id, since) }, reached = since
  edits = own_edits.affecting(db, reader.id, id, since, min(until, reader.last_edit))
  for done, own in edits {
    invariant if done == 0 {
      identical(known, Known { id, since, version: seen }) and reached == since
    }

    invariant every value: Value {
      if history.item_at(db, id, since) is some(item)
          and has_left_alone(db, reader, id, value, since, until) {
        known.has(value, item)
      }
    }

    invariant every value: Value {
      every i in 0..done {
        if edits[i].action is :set(from, to)
            and value.differs(from, to)
            and has_left_alone(db, reader, id, value, edits[i].revision, until) {
          known.has(value, to)
        }
      }
    }

    known.version = with_marked_moves(db, reader, known.version, reached, own.revision - 1, now)
    known.learn(db, reader, own)
    reached = own.revision - 1
  }

  known.version = with_marked_moves(db, reader, known.version, reached, until, now)
  if since < reader.last_edit and now is some(actual) {
    known.cover_own_moves_keeping_news(db, reader, actual, until)
  }

  known
}

// ## Rule 5: the moves that they've marked

// Returns an item in the place where the moves that they marked between two revisions take it.
fn with_marked_moves(
  db: State,
  reader: Reader,
  take version: Snapshot?,
  since: Int,
  until: Int,
  now: Snapshot?,
) -> Snapshot? {
  spec seen = old version
  claim follows_marked_moves(db, reader, seen, result, since, until, now)

  var known = try version
  for done, move in reader.bookmark.moves {
    invariant seen is some(was) and known.id == was.id and known.item == was.item
    invariant if seen is some(was) and has_kept_track(db, reader, was, since) {
      is_watched(reader.choices, known) == is_watched(reader.choices, was)
    }

    invariant every at, marked in reader.bookmark.moves {
      if seen is some(was)
          and now is some(current)
          and is_only_marked_move(reader, at, was, current, since)
          and marked.revision <= until
          and explains_place(db, reader, marked, was, current) {
        known.path == if done <= at { was.path } else { current.path }
      }
    }

    if since < move.revision <= until and known.is_inside(move.folder_id) {
      folder = history.snapshot_at(db, move.folder_id, move.revision)
        else panic("a folder that moved existed")
      known = move.apply(
        folder,
        known,
        now,
        reader.choices,
        () => history.snapshot_at(db, known.id, move.revision),
      )
    }
  }

  known
}

// ## Rule 17: their own edits

fn Known.learn(edit self, db: State, reader: Reader, own: OwnEdit) {
  // They know the value that they set, and learn nothing of the others.
  claim every value: Value {
    if own.action is :set(from, to) and value.differs(from, to) { @has(value, to) }
  }

  claim every value: Value {
    if (old self).current() is some(known)
        and (own.action is :carry(_, _)
          or (own.action is :set(from, to) and not value.differs(from, to))) {
      @has(value, known.item)
    }
  }

  if own.action is not :add | :restore(_, _) { @decide_if_new(db, reader, own) }
  was_listed = @is_in_sight(reader)
    or (not @owed.is_empty() and @is_owed(history.item_at(db, @id, own.revision - 1)))
  match own.action {
    :add => @version = existing(db, @id, own.revision)
    :set(from, to) => @set(db, own.revision, from, to, is_placed: from.folder_id != to.folder_id)
    :restore(from, to) => {
      if @version is none { @version = history.first_after(db, @id, @since) }
      @deleted_at = none
      @set(db, own.revision, from, to, is_placed: true)
    }
    :delete => @deleted_at = own.revision
    :carry(from, to) => @carry(db, reader, own.revision, from, to)
  }

  @keep_waiting(db, reader, own.revision, was_listed)
}

// What a colleague added stays New when they edit it. So if they edit or carry an item that they
// were never told of, this finds whether it's New, and what to compare it with.
fn Known.decide_if_new(edit self, db: State, reader: Reader, own: OwnEdit) {
  is_unknown = @version is none or @deleted_at is not none
  if not is_unknown and (not @is_new or @is_in_sight(reader)) { return }

  // An old task that was out of sight isn't called new, just as when it enters.
  absent_at = @deleted_at else @since
  caught_up = reader.bookmark.caught_up_before(own.revision)
  hidden = if absent_at < caught_up { history.snapshot_at(db, @id, caught_up) } else { none }
  is_old = hidden is some(found) and not reader.follows(found)
  if not is_unknown {
    @is_new = not is_old
  } else if is_old {
    self = Known { id: @id, since: absent_at, version: hidden }
  } else if own.action is not :carry(_, _) {
    version = existing(db, @id, own.revision - 1)
    self = Known { id: @id, since: absent_at, version, is_new: true }
  }
}

// Covers any of their own moves that the item missed, once everything else has been taken in. If
// that takes it out of sight, a colleague's change to it still waits.
fn Known.cover_own_moves_keeping_news(
  edit self,
  db: State,
  reader: Reader,
  now: Snapshot,
  revision: Int,
) {
  claim @version?.item == (old @version)?.item and @deleted_at == old @deleted_at
  claim if has_moved_none_above(db, reader, now, old @since, revision) and (old @owed).is_empty() {
    identical(self, old self)
  }

  was_in_sight = @is_in_sight(reader)
  @cover_own_moves(db, reader, now, revision)
  if was_in_sight { @keep_waiting(db, reader, revision, was_listed: true) }
}

fn Known.is_in_sight(self, reader: Reader) -> Bool {
  @version is some(known) and reader.follows(known)
}

// Their own edit never hides a colleague's change that was listed, even by taking it out of sight.
fn Known.keep_waiting(edit self, db: State, reader: Reader, revision: Int, was_listed: Bool) {
  if @is_in_sight(reader) {
    @owed = []
  } else if @version is some(known) and history.item_at(db, @id, revision) is some(actual) {
    @owed = Value.all.filter(it => it.differs(known.item, actual) and (was_listed or @owed.has(it)))
  }
}

fn Known.set(edit self, db: State, revision: Int, from: Item, to: Item, is_placed: Bool) {
  if edit @version is some(known) {
    known.item = with_edit(known.item, from, to)
    if is_placed and known.item.folder_id == to.folder_id {
      known.path = existing(db, @id, revision).path
    }
  }
}

// The item goes along, unless a colleague has moved it, or made it enter or leave, unseen.
fn Known.carry(edit self, db: State, reader: Reader, revision: Int, from: [Crumb], to: [Crumb]) {
  if edit @version is some(known) and to.last()?.id == some(known.item.folder_id) {
    chosen = reader.choices
    if chosen.has(@id) or nearest(chosen, known.path) == nearest(chosen, from) {
      known.path = to
    } else {
      @cover_own_moves(db, reader, existing(db, @id, revision), revision)
    }
  }
}

// If nothing but their own moves of folders would make the item enter or leave, this covers those.
// It may have missed them, by being elsewhere or by having an entry for a move that's since undone.
fn Known.cover_own_moves(edit self, db: State, reader: Reader, actual: Snapshot, revision: Int) {
  claim identical(self, Known { ..old self, version: @version })
    and @version?.item == (old @version)?.item
  claim if has_moved_none_above(db, reader, actual, @since, revision) {
    identical(@version, old @version)
  }

  if edit @version is some(known) {
    if known.item.folder_id != actual.item.folder_id { return }

    // Each round puts right the innermost folder that's out of place.
    for _ in actual.path {
      if is_watched(reader.choices, known) == is_watched(reader.choices, actual) { return }

      moves = known.folders_moved_in(actual).map(id => (id, history.last_placing(db, id, revision)))
      if not moves.all(
        ((id, made)) => made > @since and own_edits.has_made(db, reader.id, id, made)
      ) {
        return
      }

      (folder_id, made) = moves.last() else return
      above = existing(db, folder_id, made).path
      way_down = known.path_from(folder_id) else panic("the folder is in its path")
      would_loop = above.any(it => way_down.any(below => below.id == it.id))
      known.path = if would_loop { actual.path } else { above + way_down }
    }
  }
}

fn existing(db: State, id: Str, revision: Int) -> Snapshot {
  history.snapshot_at(db, id, revision) else panic("an edit was made to it then")
}

// Returns `known` with just the values that an edit changed.
fn with_edit(take known: Item, from: Item, to: Item) -> Item {
  for value in Value.all {
    if value.differs(from, to) { value.copy_over(to, edit known) }
  }

  known
}
