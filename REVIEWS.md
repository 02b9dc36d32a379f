# Reviews

## 2027-01-08, of dae1931

I ran the built server and used it in Chromium: double presses, a slow network, edits that race with an open dialog, odd names, visitors and members calling what they may not, a kill while busy, a journal cut short, data from the build before this ticket, and projects of 3,000 and 16,000 tasks. I also ran several thousand random histories of an editor's and a colleague's edits, choices and marks. They gave no panic, no missed change, and no entry for just one's own edits. Both bugs are in the page.

The cases start from TICKET.md's project, in which Ann and Maya ignore Backlog.

### Bugs

**1. A double click on "Mark the N shown as seen" also marks every entry that the filter hid.**
- Input: Tom sets Logo to Blocked, deletes Menu, and adds Poster to Website. Maya opens her catch-up, presses the filter "New 1", and double-clicks "Mark the 1 shown as seen".
- Right answer: Logo and Menu still wait, as they do after one click. NOTES.md says "With a filter on, the button marks only those shown", and rule 4 says that marking never hides a change that wasn't on your screen.
- What it did: "You're all caught up", with nothing left in her report on the server. She's never told of Logo or Menu, and marking can't be undone.
- It happened with 60 to 200 ms between the clicks, with up to 80 ms of added latency, and with a double tap at a phone's size. It didn't with 300 ms of latency.

**2. An open catch-up counts entries that are already on the screen as "more changes".**
- Input: Tom adds five tasks to Sprint, and Maya opens her catch-up. Tom renames Sprint.
- Right answer: "1 more change is waiting.", since renaming a folder makes one entry (NOTES.md).
- What it did: "6 more changes are waiting.", while the count beside "Catch up" went from 5 to 6. Once she'd marked the five, one was left.
- If Tom changes his own name instead, it says "5 more changes are waiting.", though none is. Nothing is lost in either case.

### For the owner to decide
I saw each of these, and none breaks a written rule.
- **Your move of a folder can drop a colleague's new task from your list, unread.** Tom adds Urgent to Sprint, and Ann moves Sprint to Backlog. Her New entry goes, though his change to an older task would have stayed. NOTES.md says that it waits until it's in sight again.
- **An entry can name the wrong folder after your own rename.** Ann renames Sprint to Done, and adds a new Sprint to Website. Tom deletes Menu, which is in Done. Her entry is under "Website / Sprint", with no note. If he moves it to Website instead, it reads "Website / Sprint → Website".
- **A task can be reported as entering the place where you last knew it to be.** Ann adds Other at the top, Tom moves Sprint into it, and Ann moves Other to Backlog. Tom moves Sprint back to Website. Sprint then has no entry, but Menu has Entered, from "Backlog / Other / Sprint".
- **A folder's page can say "Not reported in your catch-up" while it's listed there.** Tom moves Sprint to Backlog, and Maya opens it before marking its Left entry. Menu's page says that it's reported until she marks it.
- **One edit makes your report slow down with everyone's earlier folder moves.** README.md mentions only your own. Ann moved a folder of 3,000 tasks 50, 200 and 600 times, and Tom set one status after each batch. His report took 0.4, 1.3 and 5 s, and Maya's 20 ms. Ann's took 0.5, 1.5 and 6 s, and marking everything didn't shorten it. Each open tab asks again after every edit.
- **A move out of a folder called "Top level", to the top, reads "Top level → Top level",** with no note. README.md settles only names with " / ".
- **README.md's settled limits are as it says.** Maya can rename herself "Tоm", with a Cyrillic "о". With 16,000 unseen tasks under the longest names her report is refused, but the server stays up, and ignoring them gets her report back.

## 2027-01-08, of 8dba06e

The code is as it was for the review above, so I looked where that didn't, with the built server and Chromium:
- **Accounts:** invitations that are repeated, withdrawn or disabled, reset links, two admins demoting each other at once, a role or session lost with a tab open, and two people on one browser.
- **Running it:** another ADMIN_EMAIL, a kill while the mail relay is down, two servers on one folder, and DATA_THERE. I didn't try the Docker image or a backup.
- **The other screens:** Watching on a slow or lost network, the table's search and sorting, drags that race with a colleague's move, right-to-left and long names, and 10,000 tasks in 1,000 folders.
- **What an entry says:** about 4,800 random histories of three editors, with the switch and old screens. They gave no panic, no wrong author on a Changed entry, and no mark on an up-to-date screen that changed another entry.

The cases start from TICKET.md's project, in which Ann and Maya ignore Backlog.

### Bugs

**1. Marking a Deleted entry hides a colleague's edits that it never showed, if you then restore the task.**
- Input: Tom renames Logo to Brand, sets it to Blocked, assigns it to Ann, and deletes it. Her one entry reads "Logo, Deleted task, Was To do". She marks it as seen, and then restores the task.
- Right answer: an entry under "Your tasks", by Tom: Logo → Brand, To do → Blocked, Nobody → you. She gets just that if she restores it without marking first. NOTES.md says "If you restore it, colleagues' changes that you haven't seen are reported again", and rule 4 says that marking never hides a change that wasn't on your screen.
- What it did: "You're all caught up". The task is hers and blocked, and the only thing that her catch-up ever said of its status was "To do". Tom's edits are still in its history, on the page that has Restore.

**2. With Arabic or Hebrew names, the arrow points from the new value to the old one.**
- Input: Tom renames Logo to "مسودة" (draft), and Maya marks that. He renames it "نهائي" (final), and she opens her catch-up.
- Right answer: the arrow points at the new name, as it does for every other name. Showing before and after is what the page is for.
- What it did: from left to right it drew the new name, "→", and then the old name. So the arrow says that final became draft, and only the strike-through and the paler color say otherwise. The page's text is in the right order, so it takes a picture to see this.
- It's the same in a history, for a move between two folders with such names, and for a task that passes between two people with such names. There both people's icons are also drawn beside the new assignee.

**3. An Entered entry gives a folder's old name after you've marked its new one, and so can name the wrong folder.**
- Input: Maya also ignores Sprint. Tom renames Website to Shop, and adds a new Website at the top. She marks all as seen. He moves Menu from Sprint up to Shop.
- Right answer: "Shop / Sprint → Shop". NOTES.md says that the folders above a task's old one have the names that they had when you last marked everything as seen, unless that would change what else the entry says. Here it wouldn't. A Left entry gets this right: if she watches Sprint and he moves Menu to Backlog, it reads "Shop / Sprint → Backlog".
- What it did: "Website / Sprint → Shop", with no note. Menu was never in the folder that she now knows as Website. Nothing is lost.
- NOTES.md also says that a task that enters is compared with how you last saw it. If that's meant to cover its folders' names, the other line needs an exception.

### For the owner to decide
- **A Deleted entry gives the values that you last saw, and not those that the task ended with.** If Tom finishes Logo and then deletes it, it reads "Was To do", as if it had been dropped.
- **The Tasks table's search doesn't find your own tasks by your name.** Ann finds Tom's by "Tom", but hers only by "you". NOTES.md says of an assignee that "the search finds their name".
- **Your own quick correction is refused as a colleague's edit.** With 400 ms of latency, Ann presses In progress and then Done, 150 ms apart. It stays In progress, and she's told "Someone has just set that task to “In progress”."
- **A long name of your own makes every screen scroll sideways on a tablet.** At 800 pixels wide, 50 letters fitted and 60 didn't.
