// Decides whether an item gets an entry in someone's catch-up. It's given the item as they last saw
// it and as it is now, and nothing in between. Either is none if the item didn't exist then.
import ../share/choices { Choices, is_watched }
import ../share/snapshot { Snapshot }

pub type Effect = changed | added | entered | left | deleted

pub fn between(before: Snapshot?, after: Snapshot?, chosen: Choices) -> Effect? {
  spec was_in = before is some(found) and is_watched(chosen, found)
  spec is_in = after is some(found) and is_watched(chosen, found)
  claim (result == some(:added)) == (before is none and is_in)
  claim (result == some(:deleted)) == (was_in and after is none)
  claim (result == some(:entered)) == (before is not none and not was_in and is_in)
  claim (result == some(:left)) == (was_in and after is not none and not is_in)
  claim (result == some(:changed)) == (was_in and is_in and before?.item != after?.item)

  // Nobody misses a difference in something that they watch, at either end.
  claim if (was_in or is_in) and before?.item != after?.item { result is not none }

  // Nobody is bothered with something that's as they left it, or that they don't watch.
  claim if before == after or not (was_in or is_in) { result is none }

  effect_of(standing(before, chosen), standing(after, chosen), before?.item != after?.item)
}

type Standing = absent | ignored | watched

fn standing(version: Snapshot?, chosen: Choices) -> Standing {
  found = version else return :absent
  if is_watched(chosen, found) { :watched } else { :ignored }
}

table effect_of(was: Standing, now: Standing, differs: Bool) -> Effect? {
  :absent  | :watched | _    => :added
  :ignored | :watched | _    => :entered
  :watched | :watched | true => :changed
  :watched | :ignored | _    => :left
  :watched | :absent  | _    => :deleted
  _        | _        | _    => none
}
