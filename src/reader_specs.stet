// The spec functions for what a reader has seen, edited and marked. The claims in unseen.stet,
// known.stet and marking.stet are written in these terms, so these mustn't use those files' code.
import ../share/choices { is_watched }
import ../share/item { Item }
import ../share/snapshot { Snapshot }
import ./history
import ./own_edits
import ./reader { Reader }
import ./seen_move { SeenMove }
import ./state { State }
import ./value { Value }

// ## Their own edits

// Whether `item` has this value as they last saw or set it, going on from `since`.
pub spec fn last_knew(
  db: State,
  reader: Reader,
  id: Text,
  value: Value,
  item: Item,
  since: Int,
  until: Int,
) -> Bool {
  (history.item_at(db, id, since) == some(item)
      and has_left_alone(db, reader, id, value, since, until))
    or any made: Int {
      has_last_set(db, reader, id, value, item, made, since, until)
    }
}

spec fn has_last_set(
  db: State,
  reader: Reader,
  id: Text,
  value: Value,
  item: Item,
  made: Int,
  since: Int,
  until: Int,
) -> Bool {
  since < made <= min(until, reader.last_edit)
    and db.changes.row((id, made)) is some(change)
    and change.is_seen_by(reader.id)
    and change.after == some(item)
    and change.before is some(was)
    and value.differs(was, item)
    and has_left_alone(db, reader, id, value, made, until)
}

// Whether they've neither set this value of an item, nor added, deleted or restored it.
pub spec fn has_left_alone(
  db: State,
  reader: Reader,
  id: Text,
  value: Value,
  since: Int,
  until: Int,
) -> Bool {
  every made: Int {
    if since < made <= until
        and db.changes.row((id, made)) is some(change)
        and change.is_seen_by(reader.id) {
      change.before is some(was) and change.after is some(now) and not value.differs(was, now)
    }
  }
}

// Whether they've neither edited an item nor moved a folder above it, since they saw it.
pub spec fn is_untouched(db: State, reader: Reader, id: Text, until: Int) -> Bool {
  since = reader.last_saw(db, id, until)
  is_untouched_since(db, reader, id, since, until)
    and is_untouched_since(db, reader, id, max(since, reader.bookmark.caught_up), until)
}

pub spec fn is_untouched_since(
  db: State,
  reader: Reader,
  id: Text,
  since: Int,
  until: Int,
) -> Bool {
  reader.last_edit <= since
    or (own_edits.affecting(db, reader.id, id, since, min(until, reader.last_edit)).is_empty()
      and if history.snapshot_at(db, id, until) is some(now) {
        has_moved_none_above(db, reader, now, since, until)
      })
}

// Whether they've put none of an item's folders where it is, since they saw the item.
pub spec fn has_moved_none_above(
  db: State,
  reader: Reader,
  now: Snapshot,
  since: Int,
  until: Int,
) -> Bool {
  every folder in now.path {
    made = history.last_placing(db, folder.id, until)
    made <= since or not own_edits.has_made(db, reader.id, folder.id, made)
  }
}

// ## The moves that they've marked

// Whether they haven't marked the move of any folder above an item, since they saw it.
pub spec fn has_no_marked_move(reader: Reader, seen: Snapshot, since: Int) -> Bool {
  every move in reader.bookmark.moves {
    move.revision <= since or not seen.is_inside(move.folder_id)
  }
}

// Whether each later move was marked under today's choices, on a screen where the item hadn't
// entered or left, or had an entry that was left waiting.
pub spec fn has_kept_track(db: State, reader: Reader, seen: Snapshot, since: Int) -> Bool {
  every move in reader.bookmark.moves {
    move.revision <= since
      or (identical(move.choices, some(reader.choices))
        and if history.snapshot_at(db, seen.id, move.revision) is some(then) {
          is_watched(reader.choices, then) == is_watched(reader.choices, seen)
            or move.unmarked.has(seen.id)
        })
  }
}

pub spec fn is_only_marked_move(
  reader: Reader,
  at: Int,
  seen: Snapshot,
  now: Snapshot,
  since: Int,
) -> Bool {
  every i, move in reader.bookmark.moves {
    (i == at)
      == (since < move.revision
        and (seen.is_inside(move.folder_id) or now.is_inside(move.folder_id)))
  }
}

// Whether an item is where this move took it, and isn't owed an entry that tells of that.
pub spec fn explains_place(
  db: State,
  reader: Reader,
  move: SeenMove,
  seen: Snapshot,
  now: Snapshot,
) -> Bool {
  history.snapshot_at(db, move.folder_id, move.revision) is some(folder)
    and now.id == seen.id
    and move.has_taken(folder, seen, now)
    and not seen_move.would_loop(folder, seen, move.folder_id)
    and move.unmarked.get(seen.id) != some(:carried)
    and (not move.crosses(seen, now, reader.choices)
      or (not move.unmarked.has(seen.id)
        and identical(history.snapshot_at(db, seen.id, move.revision), some(now))))
}

// Whether `known` has the values of `seen`, in a place that the moves marked since account for.
pub spec fn follows_marked_moves(
  db: State,
  reader: Reader,
  seen: Snapshot?,
  known: Snapshot?,
  since: Int,
  until: Int,
  now: Snapshot?,
) -> Bool {
  was = seen else return known is none
  found = known else return false
  found.id == was.id
    and found.item == was.item
    and if has_no_marked_move(reader, was, since) { found == was }
    and if has_kept_track(db, reader, was, since) {
      is_watched(reader.choices, found) == is_watched(reader.choices, was)
    }
    and every at, move in reader.bookmark.moves {
      if now is some(current)
          and is_only_marked_move(reader, at, was, current, since)
          and move.revision <= until
          and explains_place(db, reader, move, was, current) {
        found.path == current.path
      }
    }
}
