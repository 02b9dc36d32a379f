# Reviews

## 2027-01-08, of dae1931

I ran the built server and used it in Chromium: double presses, a slow network, edits that race with an open dialog, odd names, visitors and members calling what they may not, a kill while busy, a journal cut short, data from the build before this ticket, and projects of 3,000 and 16,000 tasks. I also ran several thousand random histories of an editor's and a colleague's edits, choices and marks. They gave no panic, no missed change, and no entry for just one's own edits. Both bugs are in the page.

The cases start from TICKET.md's project, in which Ann and Maya ignore Backlog.

### Bugs

**1. A double click on "Mark the N shown as seen" also marks every entry that the filter hid.**
- Input: Tom sets Logo to Blocked, deletes Menu, and adds Poster to Website. Maya opens her catch-up, presses the filter "New 1", and double-clicks "Mark the 1 shown as seen".
- Right answer: Logo and Menu still wait, as they do after one click. NOTES.md says "With a filter on, the button marks only those shown", and rule 4 says that marking never hides a change that wasn't on your screen.
- What it did: "You're all caught up", with nothing left in her report on the server. She's never told of Logo or Menu, and marking can't be undone.
- It happened with 60 to 200 ms between the clicks, with up to 80 ms of added latency, and with a double tap at a phone's size. It didn't with 300 ms of latency.

**2. An open catch-up counts entries that are already on the screen as "more changes".**
- Input: Tom adds five tasks to Sprint, and Maya opens her catch-up. Tom renames Sprint.
- Right answer: "1 more change is waiting.", since renaming a folder makes one entry (NOTES.md).
- What it did: "6 more changes are waiting.", while the count beside "Catch up" went from 5 to 6. Once she'd marked the five, one was left.
- If Tom changes his own name instead, it says "5 more changes are waiting.", though none is. Nothing is lost in either case.

### For the owner to decide
I saw each of these, and none breaks a written rule.
- **Your move of a folder can drop a colleague's new task from your list, unread.** Tom adds Urgent to Sprint, and Ann moves Sprint to Backlog. Her New entry goes, though his change to an older task would have stayed. NOTES.md says that it waits until it's in sight again.
- **An entry can name the wrong folder after your own rename.** Ann renames Sprint to Done, and adds a new Sprint to Website. Tom deletes Menu, which is in Done. Her entry is under "Website / Sprint", with no note. If he moves it to Website instead, it reads "Website / Sprint → Website".
- **A task can be reported as entering the place where you last knew it to be.** Ann adds Other at the top, Tom moves Sprint into it, and Ann moves Other to Backlog. Tom moves Sprint back to Website. Sprint then has no entry, but Menu has Entered, from "Backlog / Other / Sprint".
- **A folder's page can say "Not reported in your catch-up" while it's listed there.** Tom moves Sprint to Backlog, and Maya opens it before marking its Left entry. Menu's page says that it's reported until she marks it.
- **One edit makes your report slow down with everyone's earlier folder moves.** README.md mentions only your own. Ann moved a folder of 3,000 tasks 50, 200 and 600 times, and Tom set one status after each batch. His report took 0.4, 1.3 and 5 s, and Maya's 20 ms. Ann's took 0.5, 1.5 and 6 s, and marking everything didn't shorten it. Each open tab asks again after every edit.
- **A move out of a folder called "Top level", to the top, reads "Top level → Top level",** with no note. README.md settles only names with " / ".
- **README.md's settled limits are as it says.** Maya can rename herself "Tоm", with a Cyrillic "о". With 16,000 unseen tasks under the longest names her report is refused, but the server stays up, and ignoring them gets her report back.
