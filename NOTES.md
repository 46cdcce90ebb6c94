# Notes

## Rules that always hold
Who may see and do what:
1. **A visitor** can join or sign in, and sees nothing of the race.
2. **A supporter** is anyone who joins. They see the course, where every runner is and their own notes, and learn nothing of anyone else's notes.
3. **A marshal** is also a supporter, and works the desks that they're posted to. Only those who work a desk record or correct its times, see the notes that are waiting or were delivered there, deliver notes there, and see, make, print, enter or close its pack.
4. **An organizer** works every desk. Only an organizer changes the race, the course, the start list, the roles or the posts, or withdraws a runner. Only they see the removed arrivals, the list of open packs, and how many notes a new distance would affect.

Notes:

5. A note waits at the first checkpoint that meets its distance and that its runner hasn't left. If none remains, it's shown as returned. None remains while a runner is withdrawn.
6. A note is delivered only once, to the one runner whom it's for, and never before its distance, even if people act together. If it's off paper, that's where it's waiting, while its runner is there. If it's on paper, only its pack's entry delivers it, at that pack's checkpoint, and at a time when the entered times put its runner there.
7. A delivery is undone only by removing its arrival and saying that someone else heard it.
8. Only its writer can change, move or take back a note, and not while it's delivered or on paper, even if people act together. The one exception is that an organizer may delete a disabled account's undelivered notes, on paper or not.
9. One person may have 100 notes to each runner, whether written or moved to them, and 2,000 in all, counting those that were delivered. An organizer has only the first limit.

The race:

10. A runner has left a checkpoint when a marshal says so, or when they're recorded at any later one. Arriving isn't leaving.
11. No time is recorded in the future or before the race starts, and a runner's times run in the order of the course.
12. No two runners share a bib, and no two checkpoints share a distance.
13. A runner or a checkpoint isn't removed while a note, a time or a delivery depends on it.
14. Every arrival that's removed leaves a record, which nobody can change or erase.

Paper:

15. A checkpoint has one open pack at most. Meanwhile it isn't removed or given another distance.
16. A pack takes every note that's waiting at its checkpoint and isn't on paper, when it's made, and no note joins it later. So a note is in one pack at most. It comes off paper only when its runner is entered, its pack is closed, or an organizer deletes it.
17. What's printed is the whole pack, whatever its size and however printing is started.
18. A runner is entered once for each pack, whole or not at all.
19. Saving an entry never changes what has been typed for the next.

## Other rules that people will notice

### The course and the start list
- Distances are in kilometers, to one decimal place.
- The furthest checkpoint is the finish. Notes still wait there for a finisher until a marshal says that they've left.
- If a checkpoint's new distance would return any waiting notes, or make any wait at a different checkpoint, the organizer is first told how many of each, and confirms or cancels. That counts notes on paper, but not returned ones that would wait again. It's only a warning, so the change isn't refused if the numbers have altered meanwhile. Nothing is asked otherwise, or about a distance that's refused, or about a checkpoint that's being added.
- A pasted start list is added whole or not at all. Each line is one runner. The first is taken for headings if it begins with the word "bib", and has no number in that column.

### Times and estimates
- Times are recorded to the minute, as is a pack's. Each person sees and types them in their device's time zone.
- No arrival can be recorded for a runner who has withdrawn, except by entering them in a pack. They stay withdrawn.
- Pace is the distance over the time of all the legs that were timed, leaving out rests. Until there's one, it's taken to be 5 km/h. The first leg is only timed if the race has a start time. An estimate is to the nearest minute.
- With no departure recorded, a runner is taken to have gone straight on, except from an overnight camp. There the next arrival is only given as a time after setting off, and the next leg isn't timed.
- A runner who's still at any other checkpoint is expected at the next one at their pace, "plus any rest". Once that time has passed, every screen gives the travel time "after setting off", as for a camp. They keep their pace, and their place in every list.

### Writing, changing and moving a note
- A note has up to 800 characters.
- A note that has nowhere to wait is still accepted, after a warning. A returned note waits again as soon as it can, as when its distance, the course or its runner's times change, or its runner is put back in the race.
- A writer can move a waiting or returned note to any other runner, even one for whom it would be returned. They do so in My notes or on its runner's page, find the runner by part of a name or a bib, and are first told where it would wait or why it would be returned.
- A moved note keeps its words, its signature, its distance and the time when it was written, which gives its place among the new runner's notes.
- A move is refused if the note has been changed or moved since the screen showed it, even if it has been put back as it was.
- An edit or a taking back that has been begun stays open for as long as its note can be changed, even if the note is moved, or is no longer on that screen. The edit leaves it with its new runner. Once the note can't be changed, they close with a notice.

### What a writer is told
- A note is said to have missed its runner once it's beyond the checkpoint where it first waited, counting from when it was written, moved or given a new distance. That's never said if it had nowhere to wait then, if that checkpoint has been removed, if it has since been moved to before the note's distance, or while the note is in that checkpoint's pack.
- They see the name of the marshal who delivered a note.
- A note that's on paper waits or is returned like any other. They're told for which checkpoint it's on paper and since when, but never its number.
- If someone else heard a note, they're told that it was read to the wrong runner, until it's delivered, and even after changing or moving it. They're told nothing of who has or hasn't heard it.

### At a desk
- A marshal sees the name that a note is signed with, and is sent nothing of its writer's account. An organizer also sees the writer's name and email address.
- A delivery is refused if the writer has changed the note's words since the marshal saw them.
- A marshal who tries to deliver a note that's already been read out is only told who did so, and where, if they work that desk.
- The desk where a note on paper waits says whose pack has it, with neither its words nor its signature, and doesn't count it as unread. An organizer also sees its number and its writer there.

### Removing an arrival
- If notes were marked under it, the marshal is told how many, and is asked whether this runner heard them or someone else did, with neither chosen. It's refused if another was marked since the question was shown, or if someone else has removed the arrival by then.
- Notes that someone else heard are unread again. Those that their own runner heard stay delivered for good, as does any delivery whose arrival is already gone.
- Correcting an arrival's times doesn't make it another arrival. A delivery that was saved before arrivals had ids counts as under the arrival that was there at the upgrade, unless it's earlier than that arrival's time was then.
- Removals are listed newest first, each with its runner, its checkpoint, who removed it, when, and how many notes became unread again. A record has the names as they were then, and doesn't stop its runner or checkpoint from being removed.

### Printing and closing a pack
- Its time sheet has the runners who were there or expected when it was made, by bib. Its notes are numbered from 1, by bib and then oldest first.
- A reprint has the same time sheet, less anyone who has been taken off the start list. It goes by today's names and bibs.
- Closing it is confirmed with the number of notes that are still on paper, and is refused if that has changed meanwhile. A closed pack can't be printed or entered.

### Entering a runner from paper
- Anyone on the start list can be entered, even if they aren't on the time sheet. Removing their arrival doesn't let them be entered again.
- Neither answer about a note is chosen beforehand. An entry is refused if the runner's times there, or their notes on paper, have changed since the screen showed them.
- A note that was read is delivered in the name of whoever enters it, and counts as marked under that arrival. One that wasn't read needs no times.
- "Read" is refused with no arrival, or if the runner had left before the pack's minute. An arrival at a later checkpoint shows that as well as a departure does.
- An entry can't clear an arrival that's already recorded. A departure before the arrival is refused, and so is a time of day with no date.
- A recorded time keeps its own date. Otherwise the arrival's starts from the last entry that had an arrival and was saved from that screen. Reloading or leaving the screen forgets it, and times that were typed but not saved are then quoted, and not put back. The departure's date follows the arrival's even after its time of day has been typed.
- Saving an entry clears the bib and puts the cursor there, unless the marshal has typed in it since pressing, or it's no longer that runner's. If they go on to another bib from an entry that's refused, before or after the refusal comes, a warning under the bib names the runner and gives the reason, until it's dismissed or that runner is tried again.

### Accounts
- A marshal who's given another role, is disabled or has their invitation withdrawn loses their posts.
- Disabling an account deletes nothing. An organizer can then delete all of its waiting and returned notes, after a confirmation that gives their number and names the checkpoints whose packs have any. That's refused if the number has changed meanwhile. Enabling the account restores nothing.
