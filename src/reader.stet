// The member whom a catch-up is for, with everything of theirs that decides what's in it.
import ../share/choices { Choices, is_watched }
import ../share/snapshot { Snapshot }
import ./bookmark { Bookmark }
import ./net_effect { is_given_to }
import ./own_edits
import ./state { State }

// `always_for` is their own id while "Always report my tasks" is on. `joined` is the revision that
// the project had reached when they were invited, and `last_edit` the one that they last made.
pub data Reader {
  id: Text,
  choices: Choices,
  always_for: Text?,
  bookmark: Bookmark,
  joined: Int,
  last_edit: Int,
}

// Whether they hear of an item while it's like this.
pub fn Reader.follows(self, version: Snapshot) -> Bool {
  is_watched(@choices, version) or is_given_to(version, @always_for)
}

// Returns the revision at which they last saw an item, for a report on the project at `until`.
pub fn Reader.last_saw(self, db: State, id: Str, until: Int) -> Int {
  // Once they restore it, it's as if they hadn't marked its Deleted entry.
  claim result == max(
    @joined,
    if own_edits.has_restored(db, @id, id, @bookmark.seen_at(id), until) {
      @bookmark.seen_existing_at(id)
    } else {
      @bookmark.seen_at(id)
    },
  )

  (marked, marked_existing) = (@bookmark.seen_at(id), @bookmark.seen_existing_at(id))
  is_void = marked_existing != marked and own_edits.has_restored(db, @id, id, marked, until)
  max(@joined, if is_void { marked_existing } else { marked })
}
