// Edits, choices and catch-ups for the drawn tests to take, and long runs of them from a seed.
import random
import ../../share/choices { Choice }
import ../../share/item { Status }

// These are positions in a list of the root, four folders and four tasks. There are few, so that
// edits often undo each other.
pub type AnyFolder = Int where 0 <= it <= 4
pub type AnyItem = Int where 1 <= it <= 8

pub type Step =
  | rename(AnyItem, Bool)
  | name_after(AnyItem, AnyItem)  // The first takes the name that the second began with.
  | set_status(AnyItem, Status)
  | assign(AnyItem, Holder)
  | move(AnyItem, AnyFolder)
  | delete_or_restore(AnyItem)
  | choose(AnyFolder, Choice?)
  | set_switch(Bool)
  | mark(screens_ago: ScreensAgo, Pick)
  | edit_as(is_reader: Bool)  // A colleague makes the edits until this says otherwise.

// The position of the item that a step edits.
pub fn Step.subject(self) -> AnyItem? {
  match self {
    :rename(i, _)
      | :name_after(i, _)
      | :set_status(i, _)
      | :assign(i, _)
      | :move(i, _)
      | :delete_or_restore(i) => i
    else => none
  }
}

pub type Holder = nobody | reader | colleague

pub type Pick = all | all_but(AnyItem) | only(AnyItem)

pub fn Pick.has(self, ids: [Text], id: Str) -> Bool {
  match self {
    :all => true
    :all_but(i) => ids[i] != id
    :only(i) => ids[i] == id
  }
}

pub type ScreensAgo = Int where 0 <= it <= 3
pub type Steps = List<Step> where 20 <= it.size <= 30

// ## Runs

pub fn busy_run(seed: Int) -> List<Step> {
  var rng = random.new(u64(seed)), steps = List<Step>()
  for _ in 0..250 {
    (item_at, folder_at, is_heads) = (1 + rng.below(8), rng.below(5), rng.below(2) == 0)
    steps.push(match rng.below(9) {
      0 => :rename(item_at, is_heads)
      1 => :set_status(item_at, if is_heads { :done } else { :to_do })
      2 | 3 => :move(item_at, folder_at)
      4 => :delete_or_restore(item_at)
      5 | 6 => :choose(folder_at, Choice.all.get(rng.below(3)))
      else => :mark(rng.below(4), if is_heads { :all_but(item_at) } else { :all })
    })
  }

  steps
}

// Mostly moves, whose entries are marked one at a time, so that marked and unmarked ones overlap.
pub fn restless_run(seed: Int) -> List<Step> {
  var rng = random.new(u64(seed)), steps = List<Step>()
  for _ in 0..60 {
    (item_at, folder_at, moved_at) = (1 + rng.below(8), rng.below(5), 1 + rng.below(4))
    steps.push(match rng.below(10) {
      0..=2 => :move(moved_at, folder_at)
      3..=5 => :move(item_at, folder_at)
      6 => :choose(folder_at, Choice.all.get(rng.below(3)))
      7 => :mark(rng.below(4), :only(item_at))
      else => :mark(rng.below(4), :only(moved_at))
    })
  }

  steps
}

pub fn assigning_run(seed: Int) -> List<Step> {
  var rng = random.new(u64(seed)), steps: List<Step> = [:choose(rng.below(4), :ignore)]
  for _ in 0..80 {
    (item_at, task_at, folder_at) = (1 + rng.below(8), 5 + rng.below(4), rng.below(5))
    steps.push(match rng.below(16) {
      0..=3 => :assign(task_at, Holder.all[rng.below(3)])
      4 => :set_status(task_at, Status.all[rng.below(2)])
      5..=7 => :move(item_at, folder_at)
      8 => :delete_or_restore(task_at)
      9 => :delete_or_restore(8)
      10 => :choose(folder_at, Choice.all.get(rng.below(3)))
      11 => :set_switch(rng.below(3) > 0)
      12 | 13 => :mark(rng.below(4), :only(item_at))
      else => :mark(rng.below(2), :all)
    })
  }

  steps
}

// The two folders at the top begin by swapping names, so that many moves are between namesakes.
pub fn namesake_run(seed: Int) -> List<Step> {
  var rng = random.new(u64(seed))
  var steps: List<Step> = [:rename(1, true), :name_after(2, 1), :name_after(1, 2)]
  for _ in 0..60 {
    (item_at, folder_at, edited_at) = (1 + rng.below(8), rng.below(5), 1 + rng.below(4))
    steps.push(match rng.below(10) {
      0..=3 => :move(item_at, folder_at)
      4 | 5 => :name_after(edited_at, 1 + rng.below(4))
      6 | 7 => :delete_or_restore(edited_at)
      8 => :choose(folder_at, Choice.all.get(rng.below(3)))
      else => :mark(rng.below(4), if folder_at == 0 { :all } else { :only(item_at) })
    })
  }

  steps
}

pub fn shared_run(seed: Int) -> List<Step> {
  plain = match seed % 3 {
    0 => busy_run(seed)
    1 => restless_run(seed)
    else => assigning_run(seed)
  }

  shared(plain, seed)
}

// One of the other runs, with each edit made by either the reader or their colleague.
pub fn shared(plain: [Step], seed: Int) -> List<Step> {
  var rng = random.new(u64(seed) + 1000), steps: List<Step> = [:choose(1 + rng.below(4), :ignore)]
  for step in plain[..60] {
    if step.subject() is not none and rng.below(2) == 0 {
      steps += [:edit_as(true), step, :edit_as(false)]
    } else {
      steps.push(step)
    }
  }

  steps
}

// The other runs seldom edit an item, delete it, mark that and restore it.
pub fn restoring_run(seed: Int) -> List<Step> {
  var rng = random.new(u64(seed) + 2000), steps = List<Step>()
  for step in shared_run(seed)[..40] {
    steps.push(step)
    if step.subject() is some(i) and rng.below(2) == 0 {
      steps += [
        :edit_as(false),
        :delete_or_restore(i),
        :mark(0, if rng.below(2) == 0 { :all } else { :only(i) }),
        :edit_as(rng.below(4) > 0),
        :delete_or_restore(i),
        :edit_as(false),
      ]
    }
  }

  steps
}
