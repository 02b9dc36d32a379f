// Restores each item of a drawn project twice, with and without marking its Deleted entry first.
import ../catch_up { Entry }
import ../helpers/transactions { tx_of }
import ../state { State }
import ./on_state { bo, entries_in, first_project, step_ids, try_edit }
import ./steps { Pick, Step, shared_run }

fn play_on(edit db: State, ids: [Text], steps: [Step]) {
  var is_own = false, tx = tx_of("bo")
  for step in steps {
    match step {
      :edit_as(is_reader) => is_own = is_reader
      :mark(_, pick) => {
        shown = entries_in(db).map(it => it.id).filter(id => pick.has(ids, id))
        catch_up.mark_seen(bo(), edit db, edit tx, copy db.revision, shown)
      }
      else => try_edit(edit db, ids, step, is_own)
    }
  }
}

// Marking can change what the folders on a move's old side are called, so this leaves those out.
fn changes_told(db: State, id: Str) -> Entry? {
  entry = try entries_in(db).first_where(it => it.id == id)
  differences = entry.differences.map(it => if it is :folder(_, to) { :folder("", to) } else { it })
  Entry { ..entry, differences, note: none, listed_in: [] }
}

test "what you restore tells of the same changes, whether or not you marked its Deleted entry" {
  set_time_limit(5m)
  (steps, ids) = (shared_run(each(1..=150)), step_ids())
  var db = first_project()
  play_on(edit db, ids, steps[..40])
  for i in 1..=8 {
    later = steps[40..].filter(it => it is not :mark(_, _))
    meanwhile = later[..6].filter(it => it.subject() != some(i))
    for (with_it, without_it) in [(Pick.all, Pick.all_but(i)), (Pick.only(i), Pick.only(i))] {
      var marked = copy db
      play_on(edit marked, ids, [:delete_or_restore(i)])
      if marked.items.has(ids[i]) { continue }

      var unmarked = copy marked
      play_on(edit marked, ids, [:mark(0, with_it)])
      if without_it != with_it { play_on(edit unmarked, ids, [:mark(0, without_it)]) }
      restoring = meanwhile + [Step.edit_as(true), :delete_or_restore(i)]
      for part in [restoring, later[6..10], later[10..]] {
        play_on(edit marked, ids, part)
        play_on(edit unmarked, ids, part)
        expect changes_told(marked, ids[i]) == changes_told(unmarked, ids[i])
      }
    }
  }
}
