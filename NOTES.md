# Notes

## Open questions
- **What should restoring tell you if an earlier build saved your mark of the Deleted entry?** That mark overwrote the one before it, so nothing says which edits you'd seen. They all stay seen, as rule 5 asks, and you aren't told of any that you'd missed. You could instead be told of everything since you joined.

## Rules that always hold

| Who | May |
|-|-|
| A visitor | Sign in or ask for a new password, and see nothing of the project |
| A member | Read every task, folder and history, choose what to watch, and catch up |
| An editor | Also add, rename, move, delete and restore tasks and folders, and set a task's status and assignee |
| An admin | Also invite people, give them roles, disable them and see their email addresses |

1. The nearest folder above a task that you've chosen to watch or ignore decides whether it's reported to you. Rule 14 is the one exception.
2. A task that differs from when you last saw it is reported, with its values before and after, if you watch where it was or where it is. That includes one that entered or left because a folder above it was moved, unless you've marked that move.
3. A value that was changed and then changed back produces no entry.
4. Marking as seen never hides a change that wasn't on your screen. A colleague's edit in the meantime still appears next time, even if it's to the same task.
5. What you've marked as seen stays seen, even if an older screen is marked afterward. A move that you've marked never comes back as news, whatever you later watch or ignore.
6. Nobody else can see or change what you watch, your switch or what you've seen, not even an admin.
7. Only editors and admins change tasks and folders.
8. Every edit is recorded under the name of whoever made it, and that record is never changed.
9. Everything is in a folder that exists, and no folder is ever inside itself.
10. Nobody overwrites a colleague's edit that they haven't been shown.
11. A note on a folder changes only how an entry reads, and never which entries you get or what marking covers.
12. Nobody can come by a name that someone else has, or by "You", by any route. Capitals, and spaces at the ends, make no difference.
13. No edit adds or restores a folder below level 20, or moves one down to such a level, even inside another. A folder at the top is at level 1.
14. With "Always report my tasks" on, you're told of every difference in the values of a task that's yours, or was when you last saw it, wherever it is. With it off, or for a task that's yours at neither end, your folder choices alone decide.
15. A task has one assignee or nobody, and a folder has none. Only someone who's invited or active can be chosen, and no task that exists belongs to a withdrawn invitee.
16. Assigning gives away nobody's email address, choices or marks.
17. An edit that you make counts as seen by you, at once, so you get no entry for just your own edits. That never covers a colleague's change to a value that you didn't set, and makes no difference to what anyone else is told.
18. No entry calls a folder by a name that you know it has lost.

## Other rules
- A task with no choice above it is reported. To hear of only a few folders, ignore the whole project and watch those.
- Watching a folder shows all that's different there since you last saw it, or since you joined.
- Only marking changes as seen counts as a visit. Opening the page doesn't, and nor does editing.
- A value that you set is the one that you last saw, so the entry for a colleague's later change starts from it. An entry never names you for an edit that counted as seen.
- Edits that were saved before rule 17 don't count as seen. Your own are reported to you, as made by "you".
- Adding, moving or restoring something shows you where it is, even if a colleague has moved a folder above it. That folder keeps its own entry.
- Moving a folder covers that move for everything that you know to be inside, even what's put back there later. An entry inside stays if it tells of a colleague's move that yours didn't overwrite.
- If your edit takes a task out of sight while a colleague's change to it is waiting, it's reported as Changed or Deleted until you mark that or the change is undone. A change that's made only afterward isn't enough. A task that was new, or was out of sight when you last saw it, waits until it's in sight again.
- Deleting something clears its entry. If you restore it, colleagues' changes that you haven't seen are reported again, including any that a late Restore brings back. If a colleague restores it, it's New.
- A Deleted entry gives the values that you last saw. If you restore the item, you're told of the same changes, moves included, whether or not you marked that entry. If a colleague restores it after your mark, it's New.
- What a colleague added stays New when you edit it, and its entry also gives the values that others have changed since. If it was out of sight when you had last marked everything as seen, your edit makes it compared with how it was then, as one that enters is.
- A server has one project, and people join it by invitation.
- A folder is reported as a task is, and its own choice is the nearest. Renaming or moving it makes one entry. What's inside gets entries only if it entered or left what you watch.
- Marking a folder's move, alone or with the rest, covers that move for everything inside it, at any depth, that had no entry of its own, or one for just its name, status or assignee. That goes by the project as it was on your screen, and by your choices when you mark. Edits inside that you weren't shown still wait, and entries that you didn't mark stay.
- A marked move covers a task whose own edit you left unmarked. If you then ignore where it is, that edit waits until you watch it again.
- An unmarked entry that entered or left with a marked folder stays, even if the task's own changes are undone. One that entered or left for some other reason goes when that's undone, and the marked move doesn't bring it back.
- If a task was elsewhere when its folder entered or left, marking that move doesn't cover it. It gets an entry of its own when it follows. For a move that was marked before the app saved your choices with it, today's choices judge that.
- A move that was marked before the app kept a list of them is covered too. If you haven't marked everything as seen since, the entries that are already listed inside that folder stay.
- A folder that's listed as entering or leaving with a folder above it counts as having moved too. Marking just its new name covers no move for what's inside.
- Today's choices judge both ends of a move that you haven't marked. Changing a choice never makes anything else "enter" or "leave", and nor does marking.
- A task or folder that enters is compared with how you last saw it: as in the last entry for it that you marked, or else as it was when you joined. If it didn't exist then, it's compared with how it was in an ignored folder when you last marked everything as seen, and otherwise it's new.
- An entry shows the folders above a task's old one in the places that they had when you last marked everything as seen, unless that would change what else it says.
- On a move's old side, a folder has the name that it had when you last saw the task there, or at the latest of these if that's later: your last marking of everything, your marking of the folder's entry, unless it's a Deleted one, and your own rename of it.
- A heading, and the folder beside one of your tasks, has each folder's present name, or its last if it's deleted. Names make no difference to which entries you get.
- Where both sides of an entry's move have the same folder names, capitals included, the first folder in the old path that's a different folder from its namesake gets a note: "(now PATH)", with its full path today, or "(deleted)". A note isn't struck through. Histories have no notes, and a note that changes isn't counted as a change that's waiting.
- The catch-up list holds still while it's open. It has up to 200 entries, and the rest follow. With a filter on, the button marks only those shown.
- When you mark a folder's entry or make an edit, the entries on an open list take their present wording, apart from any that the notice is about.
- An entry counts as waiting only if it isn't on your screen, or tells of a change that the one there doesn't. Your own edit isn't such a change. Nor is a new name for a person or a folder above it, or that folder's move, unless that takes it in or out of what you watch.
- If nothing is waiting, but an entry or one of its changes has gone, the page says "Some of these no longer apply." With nothing new or gone, there's no notice.
- A double click, tap or Enter marks just what one press would. A second press in the same place is dropped for half a second, and one elsewhere counts.
- In any script, an old value is drawn before its arrow and the new one after it, from left to right, and a person's icon stays beside their name.
- An entry names only the people whose edits lasted. Whoever moved a folder is named for a task inside only if the task entered or left without moving itself, and was in that folder both before and after.
- A newcomer's catch-up starts from when they were invited. Sending the invitation again doesn't change that, unless it was withdrawn.
- People who are invited or disabled hold their names too. A name is free once its owner changes it, or their invitation is withdrawn.
- A name that's taken is refused with "Someone already has that name.", and "You" with "Choose another name." Nothing is then saved or mailed.
- You may always keep your name or change its capitals, and an invitation may be sent again under it. That goes for a name in an older project that would now be refused.
- An admin who's added when the server starts takes the first free name of "Admin", "Admin 2", "Admin 3" and so on.
- Edits are shown under their author's present name.
- A drag is refused if a colleague has moved the item since you picked it up.
- Only an empty folder can be deleted. Something that's restored goes back to its folder, or to the top if that has gone.
- A late Restore succeeds, even if a colleague has restored the item and deleted it again. It brings the item back as it was last deleted.
- An edit that would break rule 13 is refused with "Folders can go 20 levels deep at most.", and changes nothing. A task can go in any folder, and there's no limit on how much an editor adds.
- In an older project, a folder that's too deep, or holds one that is, can be renamed, deleted once it's empty, or moved to a level that's no deeper. One that's deleted can't be restored while its place is too deep.
- Two folders in the same place can't share a name, whatever its capitals. Tasks can.
- Folders are listed before tasks, and each by name. There's no order to set by hand.
- The Tasks tree never cuts a name short. Its levels are closer together in a deep project, and it scrolls sideways for a long name.
- An assignee is a value like a status, in entries, authors, histories, marking and restoring. A new task has nobody, and adding it doesn't count as an edit of that value.
- A stale assignment is refused with "Someone has just reassigned that task.", and choosing someone who's disabled or unknown with "That person can't be given tasks."
- People are compared, and not their names, so renaming or disabling an assignee changes no task and no entry. They're shown by their present name, or as "you". Someone who's disabled keeps their tasks, even one that's restored, and is marked "(disabled)".
- An assignee whose name reads as "Nobody", "you" or "a withdrawn invitee" is shown in quotes, with "(a person)".
- The Tasks table's Assignee filter goes by who someone is. The search finds their name, but that column doesn't sort.
- Every member sees who has or had a task, and whether they're disabled. Only editors and admins get the names of everyone who can be chosen.
- Withdrawing an invitation is refused with "Reassign their tasks first." while they have any that aren't deleted, even ones that are Done. Afterward, a task of theirs has nobody if it's restored, and old values read "a withdrawn invitee", even if the same address is invited again.
- An entry is yours if you're the assignee at either of its ends. The switch starts on, and turning it on or off marks nothing.
- A task that was added and given to you while your switch was off is New when you turn it on, even if you've marked everything since.
- Where you ignore both ends, your task is compared as one that enters is, and is New, Deleted or Changed. A move of a folder above it makes no entry there, and Entered and Left go by folders alone.
- With the switch on or off, your entries come first, under "Your tasks", and take the first places among the 200. Each has the folder that its task is in now, or was in if it's deleted. The filter "Yours" shows just those.
- A task's entry that's yours, or is New, Entered, Left or Deleted, gives its status and any assignee, even if they're unchanged.
- A task's page says that it's reported if you watch its folder, or if it's yours and the switch is on. Otherwise, if an entry for it is waiting, as when it has left or been taken from you, the page says that it's reported until you mark that.
- My tasks lists those that are assigned to you and aren't Done, by folder and then name, whatever you ignore. It marks nothing.
