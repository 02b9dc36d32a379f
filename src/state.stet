// What the server saves, and the rules that it follows. Rows are held in memory, and each change is
// synced to a log on disk before the reply is sent.
import error
import unicode
import server/members
import server/private_rows { Private }
import server/saved_state
import server/store
import ../share/choices { Choices }
import ../share/item { Item, root_id }
import ./bookmark { Bookmark }
import ./depth
import ./roles { Role }
import ./tree { is_tree }

// A form shows the message that follows each `where`.
pub type UserName = Text
  where not it.is_blank() and it.char_count() <= 100, "Enter a name of up to 100 characters."

// `joined` is the revision that the project had reached when they were first invited.
pub data Profile { name: UserName, joined: Int }

// This isn't a unique index, since people in an older project may share a name.
pub data ProfileIndexes { name: store.Index<Text> }

pub ProfileIndexes is store.Indexes<Text, Profile> {
  fn add_keys(edit self, _id: Text, profile: Profile) { @name.add(unicode.name_key(profile.name)) }
}

pub data ItemIndexes {
  folder: store.Index<Text>,
  folder_name: store.Index<(Text, Text)>,
  assignee: store.Index<Text>,
}

pub ItemIndexes is store.Indexes<Text, Item> {
  fn add_keys(edit self, _id: Text, saved: Item) {
    @folder.add(saved.folder_id)
    if saved.is_folder() { @folder_name.add_unique(folder_name_key(saved)) }
    if saved.assignee is some(user_id) { @assignee.add(user_id) }
  }
}

// No two folders have the same key, or a move between them would read as no change.
pub fn folder_name_key(folder: Item) -> (Text, Text) {
  (folder.folder_id, unicode.name_key(folder.name))
}

// What one edit did to one item, which is none before it's added and after it's deleted.
pub data Change {
  before: Item?,
  after: Item?,
  author_id: Text,
  at: Moment,

  // This is false for an edit that an earlier build saved, which is reported to its author too.
  is_seen_by_author: Bool = false,
}

pub fn Change.is_seen_by(self, user_id: Str) -> Bool {
  @is_seen_by_author and @author_id == user_id
}

pub data ChangeIndexes {
  added: store.Index<Int>,
  assignee: store.Index<Text>,
  seen_by: store.Index<(Text, Int)>,
}

pub ChangeIndexes is store.Indexes<(Text, Int), Change> {
  fn add_keys(edit self, key: (Text, Int), change: Change) {
    if change.before is none { @added.add(key.1) }
    if change.after?.assignee is some(user_id) { @assignee.add(user_id) }
    if change.is_seen_by_author { @seen_by.add((change.author_id, key.1)) }
  }
}

pub type State {
  // By user id. Show their names to others, and not email addresses.
  pub profiles: store.Table<Text, Profile, store.InMemory, ProfileIndexes> = store.Table(),
  pub items: store.Table<Text, Item, store.InMemory, ItemIndexes> = store.Table(),  // by id

  // How many edits there have been. The project "at revision 7" is as its seventh edit left it.
  pub revision: Int = 0,

  // By the item's id, and the revision that the edit made.
  pub changes: store.Table<(Text, Int), Change, store.InMemory, ChangeIndexes> = store.Table(),

  pub choices: store.Table<Text, Private<Choices>> = store.Table(),     // by user id
  pub bookmarks: store.Table<Text, Private<Bookmark>> = store.Table(),  // by user id

  // By user id, whether "Always report my tasks" is on. It is for anyone who has no row.
  pub switches: store.Table<Text, Private<Bool>> = store.Table(),
}

pub State is store.Tables

pub const database = saved_state.Database<State>.new()

// Users sign in with an email address that they've shown is theirs. Their session is in a cookie.
pub const store_options: saved_state.Options = saved_state.Options {
  members: members.Options {
    token_transport: :cookie,
    names: :confirmed_emails,
    // So that an admin who leaves can be removed by another.
    top_role: Role.admin.rank(),
  },
}

pub State is saved_state.Stored {
  keeps_members = true
  keeps_jobs = true
  staff_role = Role.admin.rank()  // The lowest rank for an export that takes `Staff`.

  // This runs after every change, whichever mutation, job or sign-up made it. If a rule is broken,
  // nothing is saved.
  fn rules(before: State, after: State, edit tx: saved_state.Tx) {
    State { profiles, items, revision, changes, choices: chosen, bookmarks, switches } = after

    only_own_name =
      profiles.all_changes(before.profiles, (member_id, _, _) => member_id == tx.user_id)
    tx.guard_rule(
      "only an admin can set someone else's name",
      only_own_name or tx.role >= Role.admin.rank(),
    )

    // Whoever has such a name from an older build may keep it.
    only_free_names = profiles.all_new_values(
      before.profiles,
      it => unicode.name_key(it.name),
      key => key != "you" and profiles.count_by(it => it.name, key) == 1,
    )

    kept_names = tx.keeps_rule("nobody comes by someone else's name, or “you”", only_free_names)
    proved require kept_names

    // Moving it would hide changes, just as marking them would.
    has_same_start = profiles.all_changes(before.profiles, (_, was, now) => {
      was is none or now is none or was?.joined == now?.joined
    })

    kept_start = tx.keeps_rule("a member's starting point never moves", has_same_start)
    proved require kept_start

    is_editor = tx.role >= Role.editor.rank()
    by_editors = items.all_changes(before.items, (_, _, _) => is_editor)
    kept_by_editors = tx.keeps_rule("only editors change tasks and folders", by_editors)
    proved require kept_by_editors

    has_assignee =
      items.all_new_values(before.items, it => it.assignee, id => after.has_assignee(id))
    has_none_left = profiles.all_changes(before.profiles, (id, _, now) => {
      now is not none or items.count_by(it => it.assignee, id) == 0
    })

    kept_assignees =
      tx.keeps_rule("no task belongs to a withdrawn invitee", has_assignee and has_none_left)
    proved require kept_assignees

    is_recorded = items.all_changes(before.items, (id, was, now) => {
      was == now
        or (revision > before.revision
          and changes.get((id, revision)) is some(change)
          and change.after == now)
    })

    kept_recorded = tx.keeps_rule("every edit is recorded", is_recorded)
    proved require kept_recorded

    is_true = changes.all_changes(before.changes, (key, old_change, new_change) => {
      (id, made) = key
      truth = Change {
        before: before.items.get(id),
        after: items.get(id),
        author_id: tx.user_id,
        at: tx.now,
        is_seen_by_author: true,
      }

      old_change is none and made > before.revision and made == revision and new_change == truth
    })

    kept_true = tx.keeps_rule(
      "the history only gains true records, at its end",
      is_true and revision >= before.revision,
    )
    proved require kept_true

    own_choices =
      chosen.all_changes(before.choices, (id, _, row) => id == tx.user_id and row?.owner == id)
    kept_own_choices = tx.keeps_rule("only you choose what you watch", own_choices)
    proved require kept_own_choices

    own_switch =
      switches.all_changes(before.switches, (id, _, row) => id == tx.user_id and row?.owner == id)
    kept_own_switch = tx.keeps_rule("only you set your switch", own_switch)
    proved require kept_own_switch

    own_bookmark =
      bookmarks.all_changes(before.bookmarks, (id, _, row) => id == tx.user_id and row?.owner == id)
    kept_own_bookmark = tx.keeps_rule("only you mark what you've seen", own_bookmark)
    proved require kept_own_bookmark

    stays_seen = bookmarks.all_changes(before.bookmarks, (id, was, now) => {
      owner = private_rows.read_as(id)
      now?.read(owner) is some(later) and later.keeps(was?.read(owner) else Bookmark {})
    })

    kept_seen = tx.keeps_rule("what's seen stays seen", stays_seen)
    proved require kept_seen

    is_past = bookmarks.all_changes(before.bookmarks, (id, _, now) => {
      now?.read(private_rows.read_as(id)) is some(later) and later.ends_by(revision)
    })

    tx.guard_rule("nothing is seen before it happens", is_past)

    if not tx.skips_proof {
      proved require if before.has_whole_history() { after.has_whole_history() }
      proved require if is_tree(before.items) { is_tree(items) }
      proved require if is_tree(before.items) { depth.none_has_sunk(before.items, items) }
    }
  }

  fn invariants(before: State, after: State, edit checks: saved_state.Checks) {
    State { items, .. } = after

    is_filed = items.all_new_values(before.items, it => it.folder_id, id => after.has_folder(id))
    checks.guard_rule("everything goes in a folder that exists", is_filed)

    no_orphans = items.all_changes(before.items, (id, _, _) => {
      after.has_folder(id) or items.count_by(it => it.folder, id) == 0
    })

    checks.guard_rule("a folder stays while anything is in it", no_orphans)

    no_loops = items.all_changes(before.items, (id, _, _) => not after.is_in_a_loop(id))
    checks.guard_rule("no folder is inside itself", no_loops)
  }
}

// Every item's history begins with its being added, and ends with it as it is.
pub spec fn State.has_whole_history(self) -> Bool {
  every id: Text {
    @has_never_had(id) or (@has_adding_of(id) and @has_last_edit_of(id))
  }
}

spec fn State.has_never_had(self, id: Text) -> Bool {
  @items.row(id) is none and every made: Int { @changes.row((id, made)) is none }
}

spec fn State.has_adding_of(self, id: Text) -> Bool {
  any made: Int {
    @changes.row((id, made)) is some(change) and change.before is none
  }
}

spec fn State.has_last_edit_of(self, id: Text) -> Bool {
  any made: Int {
    made <= @revision
      and @changes.row((id, made)) is some(change)
      and change.after == @items.row(id)
      and every later: Int { later <= made or @changes.row((id, later)) is none }
  }
}

pub proof fn new_state_is_valid() {
  claim State {}.has_whole_history() and is_tree(State {}.items)
}

// Adds a profile for someone who has none.
pub fn State.set_name(edit self, user_id: Str, name: UserName) {
  spec is_own = (old @profiles).row(user_id) is some(own) and is_same_name(own.name, name)
  claim succeeds == (is_own or (old self).is_name_free(name))
  claim if succeeds { @profiles.row(user_id)?.name == some(name) }

  saved = @profiles.get(user_id)
  if not (saved is some(profile) and is_same_name(profile.name, name)) {
    if unicode.name_key(name) == "you" { fail error.bad_request("Choose another name.") }
    if not @is_name_free(name) { fail error.bad_request("Someone already has that name.") }
  }

  @profiles.put(user_id, Profile { name, joined: saved?.joined else @revision })
}

// A catch-up calls its reader "you", so nobody else can be called that.
pub fn State.is_name_free(self, name: Str) -> Bool {
  claim result
    == (unicode.name_key(name) != "you" and every id: Text {
      if @profiles.row(id) is some(other) { not is_same_name(other.name, name) }
    })

  key = unicode.name_key(name)
  key != "you" and @profiles.count_by(it => it.name, key) == 0
}

fn is_same_name(a: Str, b: Str) -> Bool { unicode.name_key(a) == unicode.name_key(b) }

// Saves an item, or deletes it if `edited` is none, and records that in the history.
pub fn State.save(edit self, tx: saved_state.Tx, id: Str, edited: Item?) {
  claim if (old self).has_whole_history() { @has_whole_history() }
  claim if is_tree(old @items) and tree.may_save(old @items, id, edited) { is_tree(@items) } by {
    tree.saving_keeps_tree(old @items, @items, id)
  }

  claim if is_tree(old @items)
      and tree.may_save(old @items, id, edited)
      and depth.may_save(old @items, id, edited) {
    depth.none_has_sunk(old @items, @items)
  } by {
    depth.saving_sinks_none(old @items, @items, id)
  }

  saved = @items.get(id)
  if saved == edited { return }

  @revision += 1
  change = Change {
    before: saved,
    after: edited,
    author_id: tx.user_id,
    at: tx.now,
    is_seen_by_author: true,
  }

  @changes.insert((id, @revision), change)
  if edited is some(row) { @items.put(id, row) } else { @items.remove(id) }
}

pub fn State.has_folder(self, id: Str) -> Bool {
  id == root_id or @items.get(id)?.kind is some(:folder)
}

// Nobody is always there, and a person is until their invitation is withdrawn.
pub fn State.has_assignee(self, assignee: Text?) -> Bool {
  @profiles.has(assignee else return true)
}

// A way up that takes more steps than there are items has passed one of them twice.
fn State.is_in_a_loop(self, id: Str) -> Bool {
  var above = Text(id)
  for _ in 0..=@items.size() { above = @items.get(above)?.folder_id else return false }

  true
}
