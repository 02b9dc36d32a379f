// Support for bookmarks that earlier builds saved, which don't list the folders' moves that were
// marked. Such a bookmark is upgraded whenever it's read, until a mark or a choice saves the
// result.
part of access

// A member who has no bookmark yet gets an empty one of the older kind, and so comes here too.
fn upgrade_bookmark(db: State, edit reader: Reader) {
  claim identical(reader, Reader { ..old reader, bookmark: reader.bookmark })

  if reader.bookmark.lists_moves { return }

  // Such a bookmark is older than assignees, so the switch has no say in what its moves cover.
  always_for = reader.always_for.take()
  recover_moves(db, edit reader)
  reader.always_for = always_for
}

// What the moves cover depends on the member's choices, so this has to come before those change.
pub fn save_upgraded_bookmark(edit db: State, user: User, tx: Tx) {
  if own_bookmark(db, user).lists_moves { return }

  upgraded = reader(db, user).bookmark
  save_own_bookmark(edit db, user, tx, upgraded)
}

// Finds the moves that were marked from the folders' own marks.
fn recover_moves(db: State, edit reader: Reader) {
  claim every move in old reader.bookmark.moves {
    reader.bookmark.has_move(move.folder_id, move.revision)
  }

  var marked_alone = List<(Text, Int)>()
  for id, seen_at in copy reader.bookmark.seen {
    revision = history.last_move(db, id, reader.joined, seen_at) else continue
    if history.item_at(db, id, revision)?.kind is not some(:folder) { continue }

    if seen_at <= reader.bookmark.caught_up {
      reader.bookmark.add_move(SeenMove { folder_id: id, revision, unmarked: Map() })
    } else {
      marked_alone.push((id, revision))
    }
  }

  // Nothing says which entries were left unmarked beside these, so every one that's listed stays.
  if not marked_alone.is_empty() {
    waiting = unseen.up_to(db, reader, db.revision)
    for (id, revision) in marked_alone {
      reader.bookmark.add_move(marking.move_except(waiting, id, revision, it => it.has_crossed()))
    }
  }

  reader.bookmark.lists_moves = true
}
