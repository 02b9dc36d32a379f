// How far one member has caught up. Each item has a mark of its own, so that catching up on some
// can't cover the others.
import ./seen_move { SeenMove }

pub data Bookmark {
  // By item id, the revision that was on the screen when its entry was marked as seen.
  seen: Map<Text, Int> = Map(),

  // The latest revision of which they'd seen every entry, and when that was.
  caught_up: Int = 0,
  caught_up_at: Moment? = none,

  // The folders' moves that they've marked, in the order of their revisions.
  moves: List<SeenMove> = [],

  // This is false in a bookmark that was saved before there was such a list, which
  // older_bookmarks.stet deals with.
  lists_moves: Bool = false,

  // The earlier values of `caught_up` that they made edits under, oldest first.
  earlier_catch_ups: List<EarlierCatchUp> = [],

  // For each item whose Deleted entry they've marked, the latest of its marks at which it existed.
  seen_existing: Map<Text, Int> = Map(),
}

// `last_edit` is the revision of the last edit that they made before their next catch-up.
pub data EarlierCatchUp { revision: Int, last_edit: Int }

// Returns what `caught_up` was when they made the edit at `revision`.
pub fn Bookmark.caught_up_before(self, revision: Int) -> Int {
  at = @earlier_catch_ups.partition_point(it => it.last_edit < revision)
  @earlier_catch_ups.get(at)?.revision else @caught_up
}

// Records that nothing was left to see at `revision`.
pub fn Bookmark.catch_up(edit self, revision: Int, now: Moment, last_edit: Int) {
  if last_edit > (@earlier_catch_ups.last()?.last_edit else 0) {
    @earlier_catch_ups.push(EarlierCatchUp { revision: @caught_up, last_edit })
  }

  @caught_up = revision
  @caught_up_at = now
}

pub fn Bookmark.seen_at(self, id: Str) -> Int { @seen.get(id) else 0 }

// This leaves out the mark of a Deleted entry, which shows none of the edits before the deletion.
pub fn Bookmark.seen_existing_at(self, id: Str) -> Int { @seen_existing.get(id) else @seen_at(id) }

pub spec fn Bookmark.has_move(self, folder_id: Text, revision: Int) -> Bool {
  any move in @moves { move.folder_id == folder_id and move.revision == revision }
}

// Records that the entries for `shown` were read on a screen that had the project at `revision`.
// `deleted` has those of them that didn't exist then.
pub fn Bookmark.mark(edit self, shown: [Text], deleted: Set<Text>, revision: Int) {
  claim every id in shown { @seen_at(id) == max((old self).seen_at(id), revision) }

  // Nothing that was off the screen is covered, and nothing that was seen comes back.
  claim every id: Text { shown.has(id) or @seen_at(id) == (old self).seen_at(id) }
  claim every id: Text { @seen_at(id) >= (old self).seen_at(id) }

  claim every id: Text {
    earlier = (old self).seen_existing_at(id)
    @seen_existing_at(id)
      == if shown.has(id) and not deleted.has(id) { max(earlier, revision) } else { earlier }
  }

  for id in shown {
    if deleted.has(id) {
      @seen_existing[id] = @seen_existing_at(id)
    } else if @seen_existing.has(id) {
      @seen_existing[id] = max(@seen_existing_at(id), revision)
    }

    if revision > @seen_at(id) { @seen[id] = revision }
  }
}

// A move has no bearing on an item that's been seen since, so it needn't keep that item's entry. A
// Deleted entry doesn't count, since its mark is void if they restore the item.
pub fn Bookmark.trim_moves(edit self) {
  claim @moves.size == old @moves.size
  claim every i, move in @moves {
    earlier = (old @moves)[i]
    move.folder_id == earlier.folder_id and move.revision == earlier.revision and every id: Text {
      @seen_existing_at(id) >= move.revision or move.unmarked.get(id) == earlier.unmarked.get(id)
    }
  }

  // The list is taken out meanwhile, since a method can't be called while a field is being edited.
  var moves = replace(edit @moves, [])
  for edit move in moves {
    move.unmarked.retain((id, _) => @seen_existing_at(id) < move.revision)
  }

  @moves = moves
}

pub spec fn Bookmark.has_moves_in_order(self) -> Bool {
  every j in 0..@moves.size {
    every i in 0..j { @moves[i].revision <= @moves[j].revision }
  }
}

pub fn Bookmark.add_move(edit self, take move: SeenMove) {
  claim every id: Text {
    every at: Int {
      @has_move(id, at)
        == ((old self).has_move(id, at) or (id == move.folder_id and at == move.revision))
    }
  }

  claim @moves.has(move) and every earlier in old @moves { @moves.has(earlier) }
  claim if (old self).has_moves_in_order() { @has_moves_in_order() }

  @moves.insert(@moves.partition_point(it => it.revision <= move.revision), move)
}

// Whether it has every move that `earlier` has, and no mark has gone back.
pub fn Bookmark.keeps(self, earlier: Bookmark) -> Bool {
  claim result
    == (earlier.caught_up <= @caught_up
      and every id, revision in earlier.seen { revision <= @seen_at(id) }
      and every id, _ in earlier.seen { earlier.seen_existing_at(id) <= @seen_existing_at(id) }
      and every move in earlier.moves { @has_move(move.folder_id, move.revision) })

  kept = Set.of(@moves.map(move => (move.folder_id, move.revision)))
  earlier.seen.all((id, revision) => revision <= @seen_at(id))
    and earlier.seen.all((id, _) => earlier.seen_existing_at(id) <= @seen_existing_at(id))
    and earlier.caught_up <= @caught_up
    and earlier.moves.all(move => kept.has((move.folder_id, move.revision)))
}

// Whether no mark is past `latest`, and no move is past its folder's mark.
pub fn Bookmark.ends_by(self, latest: Int) -> Bool {
  @seen.all((_, revision) => revision <= latest)
    and @caught_up <= latest
    and @moves.all(move => move.revision <= @seen_at(move.folder_id))
}
