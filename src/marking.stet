// Records what a member has marked as seen.
import ../share/choices { Choices }
import ./history
import ./net_effect { Effect }
import ./seen_move { SeenMove }
import ./state { State }
import ./unseen { Reader, Unseen }

// Marks the entries for `shown`, which were read on a screen that had the project at `revision`.
pub fn mark(db: State, edit reader: Reader, shown: [Text], revision: Int, now: Moment) {
  moved = moved_folders(db, reader, shown, revision)
  reader.bookmark.mark(shown, revision)
  reader.bookmark.trim_moves()

  waiting = unseen.up_to(db, reader, revision)
  for id, effect in moved {
    reader.bookmark.add_move(move_except(waiting, id, revision, it => crossed_with(it, id, effect)))
  }

  if revision >= reader.bookmark.caught_up and waiting.is_empty() {
    reader.bookmark.caught_up = revision
    reader.bookmark.caught_up_at = now
  }
}

// Fills in the moves of a bookmark that was saved without them, from its folders' marks.
pub fn recover_moves(db: State, edit reader: Reader) {
  var marked_alone = List<(Text, Int)>()
  for id, seen_at in copy reader.bookmark.seen {
    revision = history.last_move(db, id, reader.joined, seen_at) else continue
    if history.item_at(db, id, revision)?.kind is not some(:folder) { continue }

    if seen_at <= reader.bookmark.caught_up {
      reader.bookmark.add_move(SeenMove { folder_id: id, revision, unmarked: Map() })
    } else {
      marked_alone.push((id, revision))
    }
  }

  // Nothing says which entries were left unmarked beside these, so every one that's listed stays.
  if not marked_alone.is_empty() {
    waiting = unseen.up_to(db, reader, db.revision)
    for (id, revision) in marked_alone {
      reader.bookmark.add_move(move_except(waiting, id, revision, it => it.has_crossed()))
    }
  }

  reader.bookmark.lists_moves = true
}

// Gives each folder the effect of its own entry, which is none if it's now ignored.
fn moved_folders(db: State, reader: Reader, shown: [Text], revision: Int) -> Map<Text, Effect?> {
  // They may have ignored the folder since its entry was put on the screen.
  watching_all = Reader { ..reader, choices: Choices() }
  moved = shown.filter(id => {
    shows_move(db, reader, id, revision) or shows_move(db, watching_all, id, revision)
  })

  Map.of(moved, id => (id, unseen.of_item(db, reader, id, revision)?.effect))
}

fn shows_move(db: State, reader: Reader, id: Str, revision: Int) -> Bool {
  news = unseen.of_item(db, reader, id, revision) else return false
  before = news.before else return false
  after = news.after else return false
  after.item.is_folder() and (before.item.folder_id != after.item.folder_id or news.was_carried())
}

// Whether an entry tells of a folder's move, and not just of something that happened inside it.
fn crossed_with(news: Unseen, folder_id: Str, folder_effect: Effect?) -> Bool {
  before = news.before else return false
  after = news.after else return false
  news.has_crossed()
    and (folder_effect == news.effect or after.has_same_place_in(folder_id, before))
}

fn move_except(
  waiting: [Unseen],
  folder_id: Str,
  revision: Int,
  tells_move: fn(Unseen) -> Bool,
) -> SeenMove {
  var move = SeenMove { folder_id, revision, unmarked: Map() }
  for news in waiting {
    if news.before?.is_inside(folder_id) == true or news.after?.is_inside(folder_id) == true {
      move.unmarked[news.id] = if tells_move(news) { :carried } else { :edited }
    }
  }

  move
}
