# Messages That Meet a Runner

A message desk for a desert race. Runners carry no phones, so notes from home are read out to them at checkpoints. Each note waits where its runner will be next, and moves on if it misses them.

- **Supporters** follow a runner, write to them, perhaps hold a note until a certain distance, and see where it's waiting or when it was delivered. If they wrote to the wrong runner, they can move the note.
- **Marshals** record arrivals and departures, see who's coming next, and read out the notes that wait at their checkpoint. With no connection, they take the notes out on paper.
- **The organizer** lists the checkpoints and the runners, invites the marshals and posts them, and sees every arrival that's removed and every pack that's open. To stop abuse, they see who wrote a note at its desk, and then disable that account and delete its undelivered notes under People.

[NOTES.md](NOTES.md) has the rules, and the questions that the brief left open.

## Starting it

    ADMIN_EMAIL=you@example.com ADMIN_PASSWORD=a-long-password stet run --watch

Open http://127.0.0.1:8081, sign in with those details, and go to Organize. It also starts with no settings, but then has no organizer. Supporters create their own accounts, and `stet run` prints the mail that it would send them. It needs Node 22.15 or later.

    stet prove              # proves the claims
    stet test --scripts     # runs the tests, some of them in Chromium, and the scripts in test/

## A day on paper
For a checkpoint with no connection:
1. **Make a pack** at its desk, as late as you can before setting out. It takes the notes that are waiting there. Their writers are told that they're on paper, and can't change or move them. Later notes don't join it.
2. **Print it.** You get a time sheet, and then each runner's numbered notes on a new page. A reprint has the notes that are still on paper, with the same numbers.
3. **At the checkpoint,** write down when each runner arrives and leaves, and tick each note as you read it out.
4. **Enter it** when you have a connection. Type a bib, then the times, and say of each note whether it was read. Those that were are delivered, and the rest come off paper and wait as usual. The arrival's date starts as that of the last one that you entered, or else today's, so check it around midnight. The departure's follows it until you change that, as you have to for a stay over midnight. A date with no time of day counts as blank. A runner can only be entered once, so put a wrong time or a wrong runner right at the desk, under "Fix a mistake".
5. **Close it.** Any notes that are still on paper come off as not read. That's also what to do if a pack is lost. Organizers see the open ones under Organize > Packs.

Enter a pack soon, since no other desk can read out its notes until you do.

**What the app can't know:**
- Whether a pack was printed, how many copies there are, or who has seen them. Closing a pack or deleting a note doesn't recall the paper, so destroy old copies, and tell the marshals of a deletion.
- Whether a note on paper has been read, until that's entered. One that was read, and is then entered as not read or left in a closed pack, can be read to its runner again.
- Where the runners are meanwhile. The board, the estimates and where notes wait all go by the times that have been entered so far.
- Whether the times and ticks are true, who did the reading, or just when. A receipt has the name of whoever entered it, and the time of the arrival or of the pack, whichever is later.
- Whether a date is wrong, if it fits the runner's other times.
- Whether a runner had already withdrawn at the time that's entered, since a withdrawal has no time.

## Pasting a start list
The columns have to be the bib, the name and the country, in that order. In a line of headings, the second has to contain "name" or "runner", and the third "country" or "nation", in any letter case, or nobody is added. A blank or missing heading passes.

That's the limit of the check. It doesn't reorder columns, and it can't notice the wrong ones in a list with no headings, or under a heading such as "Country name" in second place.

## Other limits
- Notes are laid out from left to right, even in Arabic or Hebrew, so a name in Latin letters can put one's parts out of order.
- On the night that the clocks go back, a time that's typed in the repeated hour is taken as the first.
- "Everyone has left" records the present minute for everyone who's there, whatever the search shows.

## What's proved
The proofs end at what the server saves and sends. They don't cover what the page then shows or prints, or the runners' names and bibs in a reply. They take Stet's store and sign-in on trust, and say nothing of a request that panics.

Those who *work a desk* are the marshals who are posted there, and every organizer. Where a runner is always goes by the times that were recorded, which may be wrong.

Where a note is:
- A note waits at the first checkpoint that meets its distance and that its runner hasn't left. It never waits behind a checkpoint where they've been seen. It's returned just when no checkpoint remains, as when they've withdrawn, and the reason given is true.
- A writer is sent all of their own notes and no others. Each truly says where it's waiting, why it was returned, or where, when and by whom it was delivered. It also says whether it's on paper, for which checkpoint and since when, and whether it was read to the wrong runner and is still undelivered.
- Those who work a desk are sent all of a runner's notes that are waiting or were delivered there, apart from any on paper, and no others. Each is as it was written, and a delivered one has its true receipt. Anyone else is refused.

Writing, moving and deleting:
- Nobody writes a note from someone else's account, and only its writer can change or move it. Only its writer can remove it, except that an organizer can delete a disabled account's undelivered one.
- Writing a note succeeds just when its runner is on the start list and its writer has room: fewer than 100 notes to that runner, and unless they're an organizer, fewer than 2,000 in all.
- Changing a note or taking it back succeeds just when its writer asks from an up-to-date screen, and it's undelivered and off paper. Writing and changing save just what the writer sent.
- A move succeeds on the same terms, if it's to another runner on the start list who has fewer than 100 of the writer's notes. It's refused if the note has been changed or moved since the screen showed it, even if that was undone.
- A moved note keeps its words, its signature, its distance, the time when it was written and any record that it was read to the wrong runner. No desk has it for anyone but its new runner. That it isn't said to have missed them somewhere that they'd already left is only tested.
- An organizer's deletion succeeds just when the account is disabled and the number that they confirmed is the server's count. It removes all of that account's undelivered notes.
- None of these touches any other note.

Delivering:
- Marking a note succeeds just when someone who works the desk marks it under the runner whom it's now for, while that runner is there. It has to be waiting there, off paper, and have the words that they saw. So any unread note that's off paper can be delivered once its runner is at a checkpoint that meets its distance.
- A note that's off paper is only ever delivered where it waits, while its runner is there, and has the time at which it was marked.
- No note is delivered before its distance. A delivery is in the name of whoever marked or entered it, who works that desk.
- A note never has two deliveries standing, and neither it nor its delivery changes while one does.
- A delivery is only undone along with the arrival that it was marked under. Whoever removes an arrival has to say who heard all of the notes marked under it. If someone else did, just those become unread, and are recorded as read to the wrong runner. Otherwise every delivery stands. Telling which arrival a note was marked under is only tested.

Packs:
- Only those who work a desk make, enter or close its pack. A checkpoint has one open pack at most, and meanwhile isn't moved or removed.
- Making a pack succeeds just when they ask and there's no open one. It takes every note that's waiting there and isn't on paper, and no others. No note joins it later.
- A note is on paper in one pack at most. It stays undelivered, with the same words and number, until its runner is entered, the pack is closed, or it's deleted as a disabled account's. The pack's checkpoint meets its distance.
- A pack's summary, printout and entry screen are only sent to those who work its desk, and the last two only while it's open.
- The printout that's sent has all of the notes that are still in the pack and no others, each under its own runner, with its number and as it was written. Who is on its time sheet is only tested.
- A note on paper is only delivered by entering its runner in that pack, which can happen once. An entry has to answer for all of that runner's notes in the pack. It takes them off paper, delivers just those that it says were read, and touches no other note.
- Such a note is delivered at the pack's checkpoint, under the runner's arrival there, at the later of the arrival and the pack's time. By the times that the entry leaves, the runner was there then. Correcting those afterward doesn't change the delivery's time.
- Closing succeeds just when someone who works the desk names its open pack and the right number of notes. All of them come off paper, no others do, and none is delivered.
- That a summary, a printout, an entry screen or an entry is never wrongly refused is only tested.

The race and its times:
- Only an organizer sets up the race.
- If the server says that a checkpoint's new distance would affect no notes, then every waiting note has the same checkpoint on a course with that distance, as things stand when it's asked. The numbers that it gives otherwise are only tested.
- Only those who work a desk record its times, and never in the future. A runner who has withdrawn only gets a new arrival by being entered in a pack.
- Every arrival that's removed is listed for the organizers, with its runner, its checkpoint, who removed it and when. Nobody can change or erase that. The names in the list are only tested.
- A runner isn't removed while they have a note or a time, nor a checkpoint while it has a time, a delivery or an open pack, nor a note while it's delivered. No marshal stays posted to a checkpoint that's gone. A runner can be removed while they're on a pack's time sheet, and a checkpoint while notes wait there.
- A marshal who's given another role, is disabled or has their invitation withdrawn loses all of their posts, and nobody else loses one by it. Inviting them again in another role is only tested.

Privacy:
- Nothing that a supporter can look up changes because someone else's note was written, changed, moved, taken back, delivered, read to the wrong runner or put on paper. That's proved of the queries in src/privacy.stet, which are listed by hand. It doesn't cover what a refused change says, how long a reply takes, or that an open page hears when something has changed.
- The server only opens a note for its writer, for those who work the desk where it's waiting or was delivered, and for those who work the desk whose pack has it. An organizer works every desk, and can have all of the waiting notes counted. Otherwise only the store's own rules and index read it. A marshal can bring a note to their desk by recording an arrival, so this doesn't stop one who's dishonest.

Estimates, as the functions in share/ work them out:
- A runner is expected at the nearest checkpoint beyond the last that saw them, and at none just when they've finished or withdrawn, or there's no course. They're never expected before they were last seen.
- Their pace is the distance over the time of the legs that were timed, or a walking pace until there's one. The estimate is at that pace from when they set off, and is to the nearest minute for anyone with up to 100 days of timed running.

## What's only checked or tested
- **Checked on every change:** that a runner's times run in order and begin no earlier than the race. It's proved that a change which passes this check leaves every runner's times in order. Also that bibs and distances are unique, which the routing checks again whenever it reads the course, and that only an organizer sets someone else's name.
- **Tested against a plain model,** on generated races (src/model.tests): that recording, correcting and removing a time succeed when they should and save what was sent, that a desk lists each runner with the right count of unread notes, that its notes come once each, oldest first, that removals are listed newest first, with the right names and counts, and how many notes an organizer is told that a new distance would return or send elsewhere. For packs: that an entry succeeds when it should and saves the times that were sent, who is on a time sheet, how notes are numbered and ordered, whose pack a desk says that a note is in, and that open packs are listed oldest first, with the right counts.
- **Tested for leaks:** that no refused change, and nothing that a marshal is sent, gives away a note that they may not see, and that only an organizer can learn an email address, or how many notes a new distance would affect.
- **Tested by examples:** that the board and a runner's page are given the right times to estimate from, when a note is said to have missed a checkpoint, that times are recorded to the minute, whom an organizer is told wrote a note, which checkpoints they're told have a deleted one on paper, who can be posted, that a marshal who's invited again as something else loses their posts, that a pasted start list loses no runner and is refused if its headings don't fit, the accounts, and all that the page draws, including the search for a runner, where a move says that a note would wait, the warning about a new distance, an entry's dates, what's typed while an entry is being saved, and an edit that outlasts a move. The scenes include marshals and writers who act together, stale screens, lost replies and restarts. test/large_race.py runs 1,000 runners and 10,000 notes through the built server, and then a supporter who writes as much as they may and moves it all, a removal for every runner, a pack of 7,000 notes, and the deletion of that supporter's notes.
- **Tested on paper:** test/printing.py prints packs of 90, 200 and 1,000 runners to PDF in Chromium, and reads back that the time sheet has each once and in order, that none of its sheets is empty, and that the notes start a new one. No other browser has been tried.

## What a dishonest marshal can still do unseen
Organizers see every arrival that's removed and every pack while it's open, and nothing else that a marshal does is listed. At their own desks, a marshal can still:
- Read or copy every note that's waiting there, or pass one over.
- Record a false arrival and leave it there. That brings them all of the runner's unread notes that their distance meets, which at the finish is every one. The board shows the arrival, but not who recorded it, and if they correct its time when the runner really comes, no sign is left.
- Clear a departure, read the notes that come back, and put the departure back.
- Make a pack, which keeps its notes from their writers' changes and from every other desk until it's closed, and lets them read those notes after the runner has moved on. They can enter any of them as read, with made-up times that fit. A closed pack leaves no record of its own.
- Mark a note without reading it out, or give the wrong answer about who heard it. The receipt and the removal have their name, but nothing shows that they're untrue. If they answer that the runner heard the notes, the removal says 0, however many were marked.

A removal's entry doesn't say which notes they looked at.

## Where things are
- share/ has the logic that both sides use. Start at share/routing.stet, and then share/pace.stet.
- src/ is the server. state.stet has the data, rules.stet what every change has to follow, invariants.stet what's true of all the rows, and access.stet who may see what.
- site/ is the page, which starts in site/src/app.stet.

The page uses Stet's look, data tables, dialogs, toasts, tabs, menus, tooltips, MultiSelect and SelectField. It leaves out extra/sortable, since checkpoints are ordered by their distances, and widgets/relative_time, since people plan around the time of day. The organizer's five screens have addresses, so they're links and not tabs. The drawing of the course is its own, as Stet has no part for charts.

## Putting it online
Stet's pages are experimental, and `stet doc KNOWN.pages` lists their known bugs.

For a hosting service, run `stet release --verify --target x86_64-linux-gnu` and then `stet deploy docker`, which adds a Dockerfile and out/backup. Ship everything in out/, and give it these settings. `stet doc DEPLOY BACKUPS` has the rest.
- HOST=0.0.0.0 serves other machines, and PORT is 8080 by default. HOSTS lists the names that people call it by, separated by commas, such as notes.example.com or a router's nas.lan or nas.fritz.box. The server refuses any other, apart from an address or a local name such as localhost.
- STET_BEHIND_PROXY=https says that a proxy in front of it handles TLS. With no proxy, as on a local network, set it to `none`. Passwords and cookies then travel unencrypted.
- DATA is the folder that it saves in, which has to be on a disk that lasts. After the first start, set DATA_THERE=1, so that it won't start empty if that disk is missing. Back it up with `out/backup --from FOLDER --to NEW_FOLDER`, and never with cp. Do that before an upgrade too, since an earlier release may refuse what a later one has saved.
- ADMIN_EMAIL and ADMIN_PASSWORD add an organizer. Use an address that's yours, since its mail can reset the password. If no organizer can sign in, a new address adds another. Any organizer can demote or disable the others.
- SMTP is the mail relay's HOST:PORT, and SMTP_LOGIN is user:password@HOST if it needs a login. MAIL_FROM is the sender's address, and SITE_URL is where a mail's links lead.
