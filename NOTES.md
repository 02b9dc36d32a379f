# Notes

## Open questions
There are none.

## Rules that always hold

| Who | May |
|-|-|
| A visitor | Sign in or ask for a new password, and see nothing of the project |
| A member | Read every task, folder and history, choose what to watch, and catch up |
| An editor | Also add, rename, move, delete and restore tasks and folders, and set a task's status and assignee |
| An admin | Also invite people, give them roles, disable them and see their email addresses |

1. The nearest folder above a task that you've chosen to watch or ignore decides whether it's reported to you. Rule 14 is the one exception.
2. A task that differs from when you last saw it is reported, with its values before and after, if you watch where it was or where it is. That includes one that entered or left because a folder above it was moved, unless you've marked that move.
3. A value that was changed and then changed back produces no entry.
4. Marking as seen never hides a change that wasn't on your screen. A colleague's edit in the meantime still appears next time, even if it's to the same task.
5. What you've marked as seen stays seen, even if an older screen is marked afterward. A move that you've marked never comes back as news, whatever you later watch or ignore.
6. Nobody else can see or change what you watch, your switch or what you've seen, not even an admin.
7. Only editors and admins change tasks and folders.
8. Every edit is recorded under the name of whoever made it, and that record is never changed.
9. Everything is in a folder that exists, and no folder is ever inside itself.
10. Nobody overwrites a colleague's edit that they haven't been shown.
11. A note on a folder changes only how an entry reads, and never which entries you get or what marking covers.
12. Nobody can come by a name that someone else has, or by "You", by any route. Capitals, and spaces at the ends, make no difference.
13. No edit adds or restores a folder below level 20, or moves one down to such a level, even inside another. A folder at the top is at level 1.
14. With "Always report my tasks" on, you're told of every difference in the values of a task that's yours, or was when you last saw it, wherever it is. With it off, or for a task that's yours at neither end, your folder choices alone decide.
15. A task has one assignee or nobody, and a folder has none. Only someone who's invited or active can be chosen, and no task that exists belongs to a withdrawn invitee.
16. Assigning gives away nobody's email address, choices or marks.
17. An edit that you make counts as seen by you, at once, so you get no entry for just your own edits. That never covers a colleague's change to a value that you didn't set, and makes no difference to what anyone else is told.
18. No entry calls a folder by a name that you know it has lost.

## Other rules

### What gets an entry
- A newcomer's catch-up starts from when they were invited. Sending the invitation again doesn't change that, unless it was withdrawn. After that, only marking counts as a visit.
- A folder is reported as a task is, and its own choice is the nearest. Renaming or moving it makes one entry, and what's inside gets entries only if it entered or left.
- Today's choices judge both ends of a move that you haven't marked. Nothing else enters or leaves because you change a choice or mark something.
- What comes into sight, because it enters or you watch its folder, is compared with the last entry for it that you marked, or else with how it was when you joined. One that enters and didn't exist then is compared with how it was in an ignored folder when you last marked everything, and is otherwise New.
- A Deleted entry gives the values that you last saw. If a colleague restores the item after you've marked that entry or deleted it yourself, it's New. If you restore it, you're told of every colleague's change that you haven't seen, moves included, whether or not you marked that entry.

### Marking a folder's move
- Marking a folder that has moved, entered or left covers that move for everything inside it, at any depth, that had no entry or had one for just its name, status or assignee. That goes by the project as it was on your screen, and by your choices when you mark. Marking just a new name covers no move.
- An edit inside that you didn't mark still waits. If you then ignore where it is, it waits until you watch it again.
- An unmarked entry that entered or left with the folder stays, even if the task's own changes are undone. One that entered or left for another reason goes when that's undone.
- A task that was elsewhere when its folder entered or left isn't covered, and gets an entry of its own when it follows.

### Your own edits
- A value that you set is the one that you last saw, so the entry for a colleague's later change starts from it. Deleting something clears its entry.
- Adding, moving or restoring something shows you where it is, even if a colleague has moved a folder above it. That folder keeps its own entry.
- Moving a folder covers that move for everything that you know to be inside, even what's put back there later. An entry inside stays if it tells of a colleague's move that yours didn't overwrite.
- If your edit takes a task out of sight while a colleague's change to it is waiting, it's reported as Changed or Deleted until you mark that or the change is undone. A change that's made only afterward isn't enough. A task that was new, or was out of sight when you last saw it, waits until it's in sight again.
- What a colleague added stays New when you edit it, and its entry also gives the values that others have changed since. If it was out of sight when you had last marked everything, it's compared with how it was then.

### Your tasks
- An entry is yours if you're the assignee at either of its ends. With the switch on or off, yours come first, under "Your tasks", and take the first places on a full list. Each has the folder that its task is in, or was in if it's deleted. The filter "Yours" shows just those.
- Where you ignore both ends, your task is compared as one that enters is, and is New, Deleted or Changed. A move of a folder above it makes no entry there, and Entered and Left go by folders alone.
- Turning the switch on or off marks nothing. A task that was added and given to you while it was off is New when you turn it on, even if you've marked everything since.
- A task's page says that it's reported if you watch its folder, or if it's yours and the switch is on. Otherwise, if it has an entry, the page says that it's reported until you mark that.
- My tasks goes by folder and then name, whatever you ignore, and marks nothing.

### How an entry reads
- An entry names only the people whose edits lasted, and never you for an edit that counted as seen. Whoever moved a folder is named for a task inside only if the task entered or left without moving itself, and was in that folder both before and after.
- A task's entry that's yours, or is New, Entered, Left or Deleted, gives its status and any assignee, even if they're unchanged.
- A heading, and the folder beside one of your tasks, has each folder's present name, or its last if it's deleted.
- On a move's old side, a folder has the name that it had at the latest of these: when you last saw the task there, last marked everything, last marked the folder's entry other than a Deleted one, or last renamed the folder. The folders above the task's own are where they were when you last marked everything, unless that would change what else the entry says.
- Where both sides of an entry's move have the same folder names, capitals included, the first folder on the old side that isn't its namesake gets a note: "(now PATH)", with its full path today, or "(deleted)". A note isn't struck through, and a history has none.
- In any script, an old value is drawn to the left of its arrow and the new one to the right, and a person's icon stays beside their name.

### An open catch-up
- The list holds still. When you mark a folder's entry or make an edit, its entries take their present wording, apart from any in which something is new or has gone.
- An entry counts as waiting only if it isn't on your screen, or tells of a change that the one there doesn't. Your own edit isn't such a change. Nor is a different note, a new name for a person or a folder above it, or that folder's move, unless that takes it in or out of what you watch. If nothing is waiting, but an entry or one of its changes has gone, the page says "Some of these no longer apply."
- A double click, tap or Enter marks just what one press would. A second press in the same place is dropped for half a second, and one elsewhere counts.

### Editing
- Two folders in the same place can't share a name, whatever its capitals. Tasks can. Spaces at a name's ends are dropped.
- Folders are listed before tasks, and each by name. The Tasks tree never cuts a name short: its levels are closer together in a deep project, and it scrolls sideways for a long name.
- Only an empty folder can be deleted. What's restored comes back as it was last deleted, even if a colleague has restored and deleted it again since your screen was drawn. It goes back to its folder, or to the top if that has gone.
- A drag is refused if a colleague has moved the item since you picked it up. An edit that would break rule 13 is refused with "Folders can go 20 levels deep at most."

### Assignees
- An assignee is a value like a status, in entries, authors, histories, marking and restoring. A new task has nobody, and adding it doesn't count as an edit of that value.
- A stale assignment is refused with "Someone has just reassigned that task.", and choosing someone who's disabled or unknown with "That person can't be given tasks."
- People are compared and filtered by who they are, so renaming or disabling an assignee changes no task and no entry. They're shown by their present name, or as "you". A name that reads as "Nobody", "you" or "a withdrawn invitee" is shown in quotes, with "(a person)". The Tasks table's search finds an assignee as they're shown, but that column doesn't sort.
- Someone who's disabled keeps their tasks, even one that's restored, and is marked "(disabled)". Every member sees who has or had a task, but only editors and admins get the names of everyone who can be chosen.
- Withdrawing an invitation is refused with "Reassign their tasks first." while they have any that aren't deleted, even ones that are Done. Afterward, a task of theirs has nobody if it's restored, and old values read "a withdrawn invitee", even if the same address is invited again.

### People's names
- People who are invited or disabled hold their names too, until the name is changed or the invitation is withdrawn. You may always keep your name or change its capitals, and an invitation may be sent again under it.
- Edits are shown under their author's present name.
- A name that's taken is refused with "Someone already has that name.", and "You" with "Choose another name." Nothing is then saved or mailed.
- An admin who's added when the server starts takes the first free name of "Admin", "Admin 2", "Admin 3" and so on.

### Data that an earlier build saved
- A project that's outside rules 12 and 13 still opens, and people keep their names. A folder that's too deep, or holds one that is, can be renamed, deleted once it's empty, or moved to a level that's no deeper. It can't be restored while its place is too deep.
- Edits that were saved before rule 17 don't count as seen. Your own are reported to you, as made by "you".
- A Deleted entry that was marked under an earlier build still covers the edits before it, even if you restore the item.
- A move that was marked before the app listed them is covered too, but if you haven't marked everything since, the entries that are already listed inside that folder stay. For a move that was saved without your choices, today's judge whether it entered or left.
