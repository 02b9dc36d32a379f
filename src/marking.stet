// Records what a member has marked as seen.
import ../share/choices { Choices, is_watched }
import ../share/item { Item }
import ./bookmark { Bookmark }
import ./history
import ./net_effect { Effect, is_given_to }
import ./reader { Reader }
import ./reader_specs { is_untouched, last_knew }
import ./seen_move { SeenMove }
import ./state { State }
import ./unseen { Unseen }
import ./value { Value }

// Marks the entries for `shown`, which were read on a screen that had the project at `revision`.
pub fn mark(db: State, edit reader: Reader, shown: [Text], revision: Int, now: Moment) {
  spec earlier = old reader.bookmark
  claim identical(reader.choices, old reader.choices) and reader.joined == old reader.joined
  claim reader.always_for == old reader.always_for
  claim reader.id == old reader.id and reader.last_edit == old reader.last_edit
  claim reader.bookmark.lists_moves == earlier.lists_moves

  // Only the marks of the entries that were shown move, to the screen's revision, and never back.
  claim every id: Text {
    reader.bookmark.seen_at(id)
      == if shown.has(id) { max(earlier.seen_at(id), revision) } else { earlier.seen_at(id) }
  }

  // A Deleted entry doesn't count as showing the edits that came before it.
  claim every id: Text {
    reader.bookmark.seen_existing_at(id)
      == if shown.has(id) and history.item_at(db, id, revision) is not none {
        max(earlier.seen_existing_at(id), revision)
      } else {
        earlier.seen_existing_at(id)
      }
  }

  // No move is forgotten. One is added for just the folders whose entries showed a move.
  claim every id: Text {
    every at: Int {
      reader.bookmark.has_move(id, at)
        == (earlier.has_move(id, at)
          or (at == revision and shown.has(id) and counts_as_move(db, old reader, id, revision)))
    }
  }

  claim if earlier.has_moves_in_order() { reader.bookmark.has_moves_in_order() }

  // A new move has today's choices, and leaves out the entries that still wait on that screen.
  claim every unseen.up_to returned waiting {
    every move in reader.bookmark.moves {
      earlier.has_move(move.folder_id, move.revision)
        or (identical(move.choices, some(reader.choices)) and leaves_waiting(move, waiting))
    }
  }

  // The last catch-up moves up to this screen just when nothing on it is left to see.
  claim any unseen.up_to(_, marked, at) returned waiting {
    at == revision
      and identical(marked.choices, reader.choices)
      and marked.always_for == reader.always_for
      and identical(marked.bookmark.seen, reader.bookmark.seen)
      and (reader.bookmark.caught_up, reader.bookmark.caught_up_at)
        == if waiting.is_empty() and revision >= earlier.caught_up {
          (revision, some(now))
        } else {
          (earlier.caught_up, earlier.caught_up_at)
        }
  }

  // Nothing that was marked is still listed, and no edit that they weren't shown is hidden.
  claim every id in shown { unseen.of_item(db, reader, id, revision) is none }
  claim every id: Text {
    if unseen.of_item(db, reader, id, db.revision) returns entry {
      entry is not none
        or not is_edited_in_sight(db, reader, id, reader.last_saw(db, id, db.revision))
    }
  }

  moved = moved_folders(db, reader, shown, revision)
  deleted = Set.of(shown.filter(id => history.item_at(db, id, revision) is none))
  reader.bookmark.mark(shown, deleted, revision)
  reader.bookmark.trim_moves()

  waiting = unseen.up_to(db, reader, revision)
  add_moves(edit reader.bookmark, moved, waiting, revision, reader.choices)

  if revision >= reader.bookmark.caught_up and waiting.is_empty() {
    reader.bookmark.catch_up(revision, now, reader.last_edit)
  }
}

spec fn is_edited_in_sight(db: State, reader: Reader, id: Text, since: Int) -> Bool {
  (seen, now) = (history.snapshot_at(db, id, since), history.snapshot_at(db, id, db.revision))
  since < db.revision
    and if is_untouched(db, reader, id, db.revision) {
      seen?.item != now?.item
        and ((now is some(current) and is_watched(reader.choices, current))
          or is_given_to(seen, reader.always_for)
          or is_given_to(now, reader.always_for))
    } else {
      now is some(current) and reader.follows(current) and any value: Value {
        any item: Item {
          last_knew(db, reader, id, value, item, since, db.revision)
            and value.differs(item, current.item)
        }
      }
    }
}

fn add_moves(
  edit marked: Bookmark,
  moved: Map<Text, Effect?>,
  waiting: [Unseen],
  revision: Int,
  chosen: Choices,
) {
  claim identical(marked, Bookmark { ..old marked, moves: marked.moves })
  claim if (old marked).has_moves_in_order() { marked.has_moves_in_order() }
  claim every move in marked.moves {
    (old marked.moves).has(move)
      or (identical(move.choices, some(chosen)) and leaves_waiting(move, waiting))
  }

  claim every id: Text {
    every at: Int {
      marked.has_move(id, at)
        == ((old marked).has_move(id, at) or (at == revision and moved.has(id)))
    }
  }

  for id, effect in moved {
    invariant every folder_id: Text {
      every at: Int {
        marked.has_move(folder_id, at)
          == ((old marked).has_move(folder_id, at)
            or (at == revision and moved.has(folder_id) and not _rest.has(folder_id)))
      }
    }

    move = move_except(waiting, id, revision, it => crossed_with(it, id, effect))
    marked.add_move(SeenMove { ..move, choices: chosen })
  }
}

// Whether a move lists as unmarked just the entries that are inside its folder, at either end.
spec fn leaves_waiting(move: SeenMove, waiting: [Unseen]) -> Bool {
  every id: Text {
    move.unmarked.has(id) == any news in waiting {
      news.id == id
        and ((news.before is some(was) and was.is_inside(move.folder_id))
          or (news.after is some(now) and now.is_inside(move.folder_id)))
    }
  }
}

// Gives each folder the effect of its own entry, which is none if it's now ignored.
fn moved_folders(db: State, reader: Reader, shown: [Text], revision: Int) -> Map<Text, Effect?> {
  claim every id: Text {
    result.has(id) == (shown.has(id) and counts_as_move(db, reader, id, revision))
  }

  moved = shown.filter(id => counts_as_move(db, reader, id, revision))
  Map.of(moved, id => (id, unseen.of_item(db, reader, id, revision)?.effect))
}

// Whether marking an item marks a folder's move. It may, even if the folder has no entry today.
fn counts_as_move(db: State, reader: Reader, id: Str, revision: Int) -> Bool {
  spec since = reader.last_saw(db, id, revision)
  spec current = history.item_at(db, id, revision)
  spec is_unseen_folder = since < revision and current?.kind == some(:folder)
  claim if result { is_unseen_folder }

  // A folder that they knew has moved if it's in another folder, or has entered or left. A new name
  // isn't enough.
  claim if is_unseen_folder
      and is_untouched(db, reader, id, revision)
      and history.item_at(db, id, since) is some(seen) {
    result
      == (current?.folder_id != some(seen.folder_id)
        or unseen.of_item(db, reader, id, revision)?.effect is some(:entered | :left))
  }

  // They may have ignored the folder since its entry was put on the screen.
  entry_tells_of_move(db, reader, id, revision)
    or entry_tells_of_move(db, Reader { ..reader, choices: Choices() }, id, revision)
}

// Whether an item is a folder that has an entry under these choices, and that entry has a move.
fn entry_tells_of_move(db: State, reader: Reader, id: Str, revision: Int) -> Bool {
  news = unseen.of_item(db, reader, id, revision) else return false
  before = news.before else return false
  after = news.after else return false
  after.item.is_folder() and (before.item.folder_id != after.item.folder_id or news.was_carried())
}

// Whether an entry tells of a folder's move, and not just of something that happened inside it.
fn crossed_with(news: Unseen, folder_id: Str, folder_effect: Effect?) -> Bool {
  before = news.before else return false
  after = news.after else return false
  news.has_crossed()
    and (folder_effect == news.effect or after.has_same_place_in(folder_id, before))
}

// Returns a folder's marked move, which leaves unmarked the entries that are waiting inside it.
pub fn move_except(
  waiting: [Unseen],
  folder_id: Str,
  revision: Int,
  tells_move: fn(Unseen) -> Bool,
) -> SeenMove {
  claim result.folder_id == folder_id and result.revision == revision
  claim leaves_waiting(result, waiting)

  var move = SeenMove { folder_id, revision, unmarked: Map() }
  for news in waiting {
    if news.before?.is_inside(folder_id) == true or news.after?.is_inside(folder_id) == true {
      move.unmarked[news.id] = if tells_move(news) { :carried } else { :edited }
    }
  }

  move
}
