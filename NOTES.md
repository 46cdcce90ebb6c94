# Notes

## Open questions
None.

## Rules that always hold
Who may see and do what:
- **A visitor** can join or sign in, and sees nothing of the race.
- **A supporter** is anyone who joins. They see the course and where every runner is. They write notes, and can change, move or take back their own until they're delivered, except while they're on paper.
- **A marshal** is also a supporter. At the checkpoints that they're posted to, they record and correct times, see the notes that are waiting or were delivered there, mark notes as delivered, and make, print, enter and close the desk's pack.
- **An organizer** lists the race, its checkpoints and its runners, gives out roles, posts the marshals and sees the arrivals that were removed and the packs that are open. They can work the desk at any checkpoint.

Notes:
1. A note waits at the first checkpoint that meets its distance and that its runner hasn't left. If none remains, it's shown as returned.
2. No note is delivered before the distance that its writer asked for.
3. A note never has two deliveries standing, even if marshals act together. A delivery is undone only by removing its arrival and saying that someone else heard it.
4. A note is for one runner at a time, and is only delivered to that runner, even if its writer and a marshal act together. It's only delivered by someone who works that desk. Unless it's on paper, that's where it's waiting, while its runner is there.
5. Supporters see only their own notes, and learn nothing of anyone else's.
6. Only its writer can change, move or remove a note, except that an organizer may delete a disabled account's undelivered ones. Nobody can change, move or remove one while it's delivered.
7. One person may have 100 notes to each runner, whether written or moved to them, and 2,000 in all, counting those that were delivered. An organizer has only the first limit.
8. Notes need no approval before they reach a desk. One that a marshal passes over moves on like any other.

The race:

9. Only an organizer changes the race, the course, the start list or the marshals' posts.
10. Only someone who works a checkpoint's desk records or corrects its times.
11. No time is recorded in the future, and a runner's times run in the order of the course.
12. No two runners share a bib, and no two checkpoints share a distance.
13. A runner or a checkpoint isn't removed while a note, a time or a delivery depends on it.
14. No arrival is removed without an entry that organizers can see. Nobody else can see one, and nobody can change or erase one.
15. A runner has left a checkpoint when a marshal says so, or when they're recorded at any later one. Arriving isn't leaving.
16. No checkpoint remains for a runner who has withdrawn, so their unread notes are returned. If the organizer puts them back in, the notes wait again.
17. Only organizers learn how many notes a new distance would affect.

Paper:

18. A checkpoint has one open pack at most, and only those who work its desk see it. Meanwhile the checkpoint isn't removed or given another distance.
19. A pack takes every note that's waiting at its checkpoint and isn't on paper, when it's made. No note joins it later.
20. A note is on paper in one pack at most. Meanwhile its words never change, its writer can't move it or take it back, and nothing delivers it but that pack's entry, even if people act together.
21. A note from paper is delivered only once, at its pack's checkpoint, never before its distance, and at a time when the entered times put its runner there.
22. A runner is entered once for each pack, whole or not at all.
23. A note comes off paper only when its runner is entered, its pack is closed, or an organizer deletes it.
24. What's printed is the whole pack, whatever its size and however printing is started.
25. Saving an entry never changes what has been typed for the next.

## Other things that people will notice
- The furthest checkpoint is the finish. Notes still wait there for a finisher until a marshal says that they've left.
- If a checkpoint's new distance would return any waiting notes, or make any wait at a different checkpoint, the organizer is first told how many of each, and confirms or cancels. That counts notes on paper, but not returned ones that would wait again. It's only a warning, so the change isn't refused if the numbers have altered meanwhile. Nothing is asked otherwise, or about a distance that's refused.
- A note that has nowhere to wait is still accepted, after a warning, and shows as returned. It waits again if its distance, the course or its runner's times change so that it can.
- A note has up to 800 characters.
- A note is said to have missed its runner once it's beyond the checkpoint where it first waited, counting from when it was written, moved or given a new distance. That's never said if it had nowhere to wait then, if that checkpoint has been removed, or while it's in that checkpoint's pack.
- A writer can move a waiting or returned note to any other runner, even one for whom it would be returned. They do so in My notes or on its runner's page, find the runner by part of a name or a bib, and are first told where it would wait or why it would be returned.
- A moved note keeps its words, its signature, its distance and the time when it was written, which gives its place among the new runner's notes.
- A move is refused if the note has been changed or moved since the screen showed it, even if it has been put back as it was.
- An edit or a taking back that has been begun stays open for as long as its note can be changed, even if the note is moved, or is no longer on that screen. The edit leaves it with its new runner. Once the note can't be changed, they close with a notice.
- A marshal sees the name that a note is signed with, and is sent nothing of its writer's account. At a desk, an organizer also sees the writer's name and email address. The writer sees the name of the marshal who delivered it.
- A marshal who tries to deliver a note that's already been read out is only told who did so, and where, if they work that desk.
- A delivery is refused if the writer has changed the note's words since the marshal saw them.
- Removing an arrival that notes were marked under says how many, and asks whether this runner heard them or someone else did, with neither chosen. It's refused if another was marked since the question was shown, or if someone else has removed the arrival by then.
- Notes that someone else heard are unread again, under all the usual rules. Until they're delivered, their writers are told that they were read to the wrong runner, even after changing or moving them. They're told nothing of who has or hasn't heard them.
- Notes that their own runner heard stay delivered for good, as does any delivery whose arrival is already gone. Correcting an arrival's times doesn't make it another arrival.
- A delivery that was saved before arrivals had ids counts as under the arrival that was there at the upgrade, unless it's earlier than that arrival's time was then.
- Removals are listed newest first, each with its runner, its checkpoint, who removed it, when, and how many notes became unread again. An entry has the names as they were then, and doesn't stop its runner or checkpoint from being removed.
- Pace is the distance over the time of all the legs that were timed, leaving out rests. Until there's one, it's taken to be 5 km/h. The first leg is only timed if the race has a start time. An estimate is to the nearest minute.
- With no departure recorded, a runner is taken to have gone straight on, except from an overnight camp. There the next arrival is only given as a time after setting off, and the next leg isn't timed.
- A runner who's still at any other checkpoint is expected at the next one at their pace, "plus any rest". Once that time has passed, every screen gives the travel time "after setting off", as for a camp. That affects neither their pace nor the order of any list.
- Distances are in kilometers, to one decimal place. Times are recorded to the minute, and each person sees and types them in their device's time zone.
- No arrival can be recorded before the race starts, or for a runner who has withdrawn, except by entering them in a pack. They stay withdrawn. Only an organizer withdraws a runner.
- A pasted start list is added whole or not at all. Each line is one runner's bib, name and country, in that order. The first is taken for headings if it begins with the word "bib", and has no number in that column. README.md says what the other headings have to be.
- A marshal who's given another role, is disabled or has their invitation withdrawn loses their posts.
- Disabling an account deletes nothing. An organizer can then delete all of its waiting and returned notes, including those on paper, after a confirmation that gives their number and names the checkpoints whose packs have any. That's refused if the number has changed meanwhile. Enabling the account restores nothing.
- A pack's time is to the minute. Its time sheet has the runners who were there or expected then, by bib, and its notes are numbered from 1, by bib and then oldest first.
- A reprint has the same time sheet, less anyone who has been taken off the start list, and the notes that are still on paper, with the same numbers. It goes by today's names and bibs. A closed pack can't be printed or entered.
- A note that's on paper waits or is returned like any other. Its writer is told for which checkpoint it's on paper and since when, but never its number.
- The desk where such a note waits says whose pack has it, with neither its words nor its signature, and doesn't count it as unread. An organizer also sees its number and its writer there.
- Anyone on the start list can be entered in a pack, even if they aren't on its time sheet. Removing their arrival doesn't let them be entered again.
- An entry has to say of each of the runner's notes whether it was read, with neither answer chosen beforehand. It's refused if their times there, or their notes on paper, have changed since the screen showed them.
- An entry's times each have a date and a time of day. Where no arrival is recorded, its date starts as that of the arrival in the last entry that had one and was saved from that screen, or else today's. Reloading or leaving the screen forgets it, and times that were typed but not saved are then quoted, and not put back. A date with no time of day counts as blank, and a time of day with no date is refused.
- Where no departure is recorded, its date is the arrival's, and follows it until the marshal changes the departure's date, even if its time of day has been typed. A departure before the arrival is refused.
- Saving an entry clears the bib and puts the cursor there, unless the marshal has typed in it since pressing, or it's no longer that runner's. If they go on to another bib from an entry that's refused, before or after the refusal comes, a warning under the bib names the runner and gives the reason, until it's dismissed or that runner is tried again.
- An entry can't clear an arrival that's already recorded. The marshal removes it at the desk.
- A note that was read from paper is delivered in the name of whoever enters it, at the arrival or the pack's time, whichever is later. It counts as marked under that arrival. One that wasn't read comes off paper, and needs no times.
- "Read" is refused with no arrival, or if the runner had left before the pack's minute. An arrival at a later checkpoint shows that as well as a departure does.
- Closing a pack takes its remaining notes off paper as not read, after a confirmation that gives their number. That's refused if the number has changed meanwhile.
