# Reviews
The bugs in both reviews of 2027-01-09 have been fixed, and their questions are settled. NOTES.md and README.md say what holds now.

## 2027-01-09, of ece007e
I ran the built server, and used its page in Chromium 156 with real clicks and keys. Unless a case says otherwise, Well is at 10 km, Ridge at 25 and Finish at 40, Mo works Well, Rosa has bib 17 and Omar 71.

### Bugs
**1. The Print button leaves most runners off a long time sheet.**
- **Input:** paste a start list of 200 runners ("1,Name1" to "200,Name200"). Mo makes Well's pack, follows Print from the desk, and presses the Print button on that screen. His window is 1280 by 800, and he saves to PDF.
- **Right answer:** a time sheet with all 200. NOTES.md says that it "has the runners who were there or expected then, by bib". It's where a checkpoint with no connection writes down its times.
- **What it did:** it printed bibs 1 to 19, then "[… +181]", and then ten pages with only the column headings. The page of notes after those was right. Lists of 90, 100 and 1,000 also printed 19 runners, the last on 51 pages. Lists of up to 81 printed whole.
- **To see it:** headless Chromium won't show it, and its `Page.printToPDF` printed all 200. I ran the full browser, with `--ozone-platform=headless --kiosk-printing` and "Save as PDF" as its printer. There, calling `print()` from outside the app printed all 200 too.

**2. A move does stop an edit or a taking back on another screen.** This is minor.
- **Input:** Ann has My notes open twice. On one screen she presses Edit on her note to Rosa, and types "New words". On the other she moves that note to Omar.
- **Right answer:** she can still save. NOTES.md says "A move doesn't stop an edit or a taking back that was begun on another screen."
- **What it did:** the editor closed by itself, and the note kept its old words. A notice quoted what she had typed, and the editor didn't have it when she opened it again. An open "Take this note back?" also closed, with "This page changed before you could answer", and the note stayed.

### For the owner to decide
Each of these is as README.md or NOTES.md describes, or follows from them. I saw each one, and it could hurt someone.
1. **Should an entry warn of a stay that's a day too long?** Mo enters yesterday's sheet. He changes the arrival's date to yesterday, and types 03:00 and 03:10. The departure keeps today's date, so a stay of 24 hours is saved with no warning. Ridge is then refused Rosa's true arrival, at 06:00 yesterday, until Well corrects it.
2. **Should correcting an entry's times correct its receipts?** After an arrival that was entered too late is put right, the writer is still told that the note was read at the wrong time, which was after the runner had left. Nothing can change that short of undoing the delivery.
3. **Should a runner who was entered by mistake be enterable again?** Mo enters Omar's note as read, and removes that arrival as someone else's. Omar's true entry is then refused. If he did hear the note, its writer is told that he hasn't, and it waits at Ridge to be read again.
4. **Has a moved note missed a runner whose departure was entered late?** Omar leaves Well, which is on paper, and an hour later Ann moves a note to him. Once he's entered, she's told "Sent on after missing them at Well". The ticket says that it isn't said to have missed them "anywhere that they'd already left".
5. **Should a runner on an open pack's time sheet be removable?** One with no notes or times yet can be taken off the start list, and their bib then finds nobody on the entry screen.
6. **Should a closed pack's notes be said to have missed their runner?** They come off as not read, and their writers are told "Sent on after missing them at Well", though a lost pack may have been read out.
7. **Should organizers see who recorded an arrival?** A finish marshal who records one is sent all of that runner's unread notes, even one that's held for the finish. Unless they remove it, nothing is listed.
8. **Should a pasted list be shown before it's added?** "9,Peru,Ana" with no headings adds a runner called Peru, and so does "7,Peru" under "Bib,Country name".

### What else I tried, and found right
- Two marshals marking a note while its writer moves it, 60 times. Just one of the three ever succeeded.
- A visitor, another supporter, a marshal and the organizer each moving and taking back someone's note, and calls to a desk by those who don't work it.
- The same request twice, before and after a restart, and killing the server among 8 callers who were writing. No note that was acknowledged was lost.
- Double clicks on a desk's buttons, bibs typed quickly on a slow connection, and a pack made while a note was being edited or taken back.
- Half-typed times, a two-digit year, and an arrival recorded during an entry. Odd distances, odd text in a note, and 24 pasted lists, with quotes, mixed separators and repeated bibs.
- 1,000 runners, 30 checkpoints and one supporter's 2,000 notes, through My notes, a move and a printout. Each took seconds at most.

## 2027-01-09, again, of 9a1c5d7
The code hasn't changed since the review above, so its bugs and questions stand. I looked where it didn't, with the built server and headless Chromium, and the same small race.

### Bugs
**1. A slow entry erases the start of the next bib, which can bring up another runner.** This is minor.
- **Input:** Kofi has bib 171. Mo is entering Well's pack, and each of his requests takes a second. He types Rosa's arrival and presses "Enter Rosa". While that's being saved, he clicks Bib number, deletes her bib and starts on Kofi's. He types "1" before the save ends, two seconds after his press, and "71" just after.
- **Right answer:** the field says 171 and the form is Kofi's, as it is on a fast connection. Or else he's told that his typing wasn't taken, as he is when he does the same at the desk.
- **What it did:** it showed the "1" and then erased it, with no notice. The field said 71, and the form was Omar's. The form does name him, but typing Kofi's arrival and pressing Enter saved it as Omar's, and Omar could then not be entered. A whole bib that's typed during the save is erased too.

### For the owner to decide
I saw each of these. None breaks a rule, but each could hurt someone.
1. **Should changing a checkpoint's distance warn of the notes that it returns?** Ann holds a note until the finish, at 40 km. The organizer corrects Finish to 39.8 km, and is told nothing. The note is returned, and when Rosa finishes the desk says "No notes are waiting here". Removing a checkpoint does warn.
2. **Should "Everyone has left" ask when they left?** It records the present minute. Mo presses it to tidy Well's desk, five hours after Omar arrived. Ridge is on paper, and is then refused Omar's true arrival of an hour before. Someone who works Well has to correct each runner in turn.
3. **Should "Everyone has left" follow the search beside it?** With 260 runners at Well and a search that shows 9, it sends off all 260, and their unread notes move on. The question does give the number, but there's no undoing it for all of them.
4. **Should notes in Arabic or Hebrew run from right to left?** The desk and the printout lay every note out from the left, so a name in Latin letters puts its parts out of order. Someone who reads "يا Rosa نحن فخورون بك" from the right meets its last three words first.
5. **Should posting a marshal show their address?** Two marshals called Mo are both offered as just "Mo", and nobody can change the name of an account that's in use. Also, one Backspace too many in that search box removes the last marshal's post, with no question.
6. **Does a race ever run on the night that the clocks go back?** A time that's typed in the repeated hour is taken as the first. In Berlin's zone, a runner who arrived at the second 02:10 on 25 October 2026 was refused a departure at 02:20, with "They can't leave before they arrive."

### What else I tried, and found right
- Estimates and where a note would wait, on the page and from the server, against sums of my own. That was 50 random journeys with camps, rests and missed checkpoints, some of them thousands of kilometers long.
- Invitations that were repeated, disabled or used twice, joining with an address that's taken, a password reset, and two organizers demoting each other at once, 30 times. Also a former organizer with 2,100 notes.
- A marshal who loses their post or is disabled with a desk open, and a second supporter on the same browser after a sign-out.
- Lost and late replies to an arrival, a delivery and an entry, a desk that goes offline, and a note that's changed or deleted under a marshal's screen.
- Upgrading from 7008402 after a kill, with a page left open, and undoing a delivery from before it. With its log cut in half, the server refuses to start and says why.
- 500 supporters following the board of 1,000 runners, with 10,000 notes and five arrivals a second. A marshal's arrival still took under a tenth of a second.
- Decimal commas, searching for accented names and long bibs, three distant time zones, a phone's width, printing in dark mode, and joining over plain http by a local name.

I couldn't try a backup, since `stet deploy docker` doesn't run with this copy of Stet.
