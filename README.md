# Messages That Meet a Runner

A message desk for a desert race. Runners carry no phones, so notes from home are read out to them at checkpoints. Each note waits where its runner will be next, and moves on if it misses them.

- **Supporters** follow a runner, write to them, perhaps hold a note until a certain distance, and see where it's waiting or when it was delivered. If they wrote to the wrong runner, they can move the note.
- **Marshals** record arrivals and departures, see who's coming next, and read out the notes that wait at their checkpoint. With no connection, they take the notes out on paper.
- **The organizer** lists the checkpoints and the runners, invites the marshals and posts them, and sees every arrival that's removed and every pack that's open. To stop abuse, they see who wrote a note at its desk, and then disable that account and delete its undelivered notes under People.

Those who *work a desk* are the marshals who are posted there, and every organizer. [NOTES.md](NOTES.md) has the rules in full.

## Sending a first note
You need Stet, and Node 22.15 or later. Start the app from this folder:

    ADMIN_EMAIL=you@example.com ADMIN_PASSWORD=a-long-password stet run --watch

Open http://127.0.0.1:8081, and sign in with that address and password. You're now the organizer of an empty race. An organizer can also write notes and work any desk, so you can play every part:

1. **Lay out the course.** Go to Organize. Add a checkpoint called Well at 10 km, and then one called Ridge at 25 km.
2. **List a runner.** Go to Start list, and add Rosa with bib 17.
3. **Write to her.** Go to Runners, choose Rosa and type a note. The form says "It will wait at Well, 10 km." Press "Send note", and the note appears as "Waiting at Well".
4. **Let it miss her.** Go to Desk and choose Well. Type 17 and press "Record arrival". Her row says "1 to read", but press "Mark as left" instead. You're warned that 1 unread note will move on, so answer "Yes, they've left".
5. **See where it went.** My notes now says "Waiting at Ridge" and "Sent on after missing them at Well."
6. **Deliver it.** Go to Desk and choose Ridge. Type 17 and press "Record arrival". Follow "1 to read" to see the note, and press "Mark as delivered".
7. **See the receipt.** My notes now says "Delivered at Ridge" and "Read out by Race Office", with the time.

In a real race, supporters create their own accounts. You invite marshals under Organize > People, and post them to checkpoints under Organize > Race and course. `stet run` prints the mail that it would send them. The app also starts with no settings, but then has no organizer.

## A day on paper
For a checkpoint with no connection:
1. **Make a pack** at its desk, as late as you can before setting out. It takes the notes that are waiting there. Their writers are told that they're on paper, and can't change or move them. Later notes don't join it.
2. **Print it.** You get a time sheet, and then each runner's numbered notes on a new page. A reprint has the notes that are still on paper, with the same numbers.
3. **At the checkpoint,** write down when each runner arrives and leaves, and tick each note as you read it out.
4. **Enter it** when you have a connection. Type a bib, then the times, and say of each note whether it was read. Those that were are delivered, and the rest come off paper and wait as usual. The arrival's date starts as that of the last one that you entered, or else today's, so check it around midnight. The departure's follows it until you change that, as you have to for a stay over midnight. A date with no time of day counts as blank. A runner can only be entered once, so put a wrong time or a wrong runner right at the desk, under "Fix a mistake".
5. **Close it.** Any notes that are still on paper come off as not read. That's also what to do if a pack is lost. Organizers see the open ones under Organize > Packs.

Enter a pack soon, since no other desk can read out its notes until you do.

**What the app can't know:**
- Whether a pack was printed, how many copies there are, or who has seen them. Closing a pack or deleting a note doesn't recall the paper, so destroy old copies, and tell the marshals of a deletion.
- Whether a note on paper has been read, until that's entered. One that was read, and is then entered as not read or left in a closed pack, can be read to its runner again.
- Where the runners are meanwhile. The board, the estimates and where notes wait all go by the times that have been entered so far.
- Whether the times and ticks are true, who did the reading, or just when. A receipt has the name of whoever entered it, and the time of the arrival or of the pack, whichever is later.
- Whether a date is wrong, if it fits the runner's other times.
- Whether a runner had already withdrawn at the time that's entered, since a withdrawal has no time.

## Pasting a start list
The columns have to be the bib, the name and the country, in that order. In a line of headings, the second has to contain "name" or "runner", and the third "country" or "nation", in any letter case, or nobody is added. A blank or missing heading passes.

That's the limit of the check. It doesn't reorder columns, and it can't notice the wrong ones in a list with no headings, or under a heading such as "Country name" in second place.

## Other limits
- Notes are laid out from left to right, even in Arabic or Hebrew, so a name in Latin letters can put one's parts out of order.
- On the night that the clocks go back, a time that's typed in the repeated hour is taken as the first.
- "Everyone has left" records the present minute for everyone who's there, whatever the search shows.

## What's proved
`stet prove` proves these of the server, for every input:

- **Where a note waits.** It waits at the first checkpoint that meets its distance and that its runner hasn't left, and is returned just when none remains.
- **Delivery.** A note is never delivered before its distance, and never has two deliveries standing. Only someone who works the desk delivers it, when the recorded times put its runner there. A delivery is only undone by removing an arrival, and every removal leaves a record that nobody can change.
- **What people are sent.** A writer gets all of their own notes and no others, each with where it waits, why it was returned, or its receipt. A desk gets a runner's notes that are waiting or were delivered there, apart from any on paper, and no others.
- **Privacy.** Nothing that a supporter can look up depends on anyone else's notes. That covers the queries that are listed by hand in src/privacy.stet. It doesn't cover what a refused change says, how long a reply takes, or that an open page hears when something has changed.
- **Who may change what.** Only its writer can change, move or take back a note, and not while it's delivered or on paper. The exception is that an organizer can delete a disabled account's undelivered notes. Only an organizer sets up the race, and only those who work a desk record its times, which are never in the future.
- **Refusals.** Writing, changing, moving, taking back and marking a note succeed just when the rules allow, and so do making and closing a pack.
- **Packs.** A pack takes just the notes that are waiting at its checkpoint and aren't on paper. The printout that's sent has all that are still in it, as they were written. A runner can only be entered once for each pack, and that delivers just the notes that are said to have been read.
- **A new distance.** If the organizer is told that it affects no notes, then no waiting note would change checkpoint, as things stand.
- **Estimates.** Given a runner's times, they're expected at the next checkpoint at the pace of their timed legs, or else at a walk, and never before they were last seen. The arithmetic is proved for up to 100 days of timed running.

The proofs end at what the server saves and sends, and leave out the runners' names and bibs in a reply. They take Stet's store and sign-in on trust, and say nothing of a request that panics. Where a runner is always goes by the times that were recorded, which may be wrong.

## What's only checked or tested
Every change is checked, and refused if it would put a runner's times out of order, repeat a bib or a distance, or let anyone but an organizer set someone else's name.

`stet test --scripts` tests the rest:

- **Everything that the page shows is only tested,** by scenes that include people who act together, stale screens, lost replies and restarts. So are the accounts, pasted start lists, when a note is said to have missed its runner, and that an estimate is given the right times.
- **A plain model** in src/model.tests is compared with the server on generated races. It covers when times and entries are accepted and what they save, which arrival a note was marked under, who is on a time sheet, the order and numbering of notes, and the counts that desks and organizers are given.
- **Tests for leaks** look for a refusal, or a reply to a marshal, that gives away a note or an email address.
- **test/large_race.py** runs 1,000 runners and 12,000 notes through the built server, including a pack of 7,000.
- **test/printing.py** prints packs of up to 1,000 runners to PDF in Chromium, and reads them back. No other browser has been tried.

## What a dishonest marshal can still do unseen
Organizers see every arrival that's removed and every pack while it's open, and nothing else that a marshal does is listed. At their own desks, a marshal can still:
- Read or copy every note that's waiting there, or pass one over.
- Record a false arrival and leave it there. That brings them all of the runner's unread notes that their distance meets, which at the finish is every one. The board shows the arrival, but not who recorded it, and if they correct its time when the runner really comes, no sign is left.
- Clear a departure, read the notes that come back, and put the departure back.
- Make a pack, which keeps its notes from their writers' changes and from every other desk until it's closed, and lets them read those notes after the runner has moved on. They can enter any of them as read, with made-up times that fit. A closed pack leaves no record of its own.
- Mark a note without reading it out, or give the wrong answer about who heard it. The receipt and the removal have their name, but nothing shows that they're untrue. If they answer that the runner heard the notes, the removal says 0, however many were marked.

A removal's record doesn't say which notes they looked at.

## Where things are
- share/ has the logic that both sides use. Start at share/routing.stet, and then share/pace.stet.
- src/ is the server. state.stet has the data, rules.stet what every change has to follow, invariants.stet what's true of all the rows, and access.stet who may see what.
- site/ is the page, which starts in site/src/app.stet.
- Tests are in the .tests files beside the code. To write one, start at src/support/races.tests.

The page uses Stet's look, data tables, dialogs, toasts, tabs, menus, tooltips, MultiSelect and SelectField. It leaves out extra/sortable, since checkpoints are ordered by their distances, and widgets/relative_time, since people plan around the time of day. The organizer's five screens have addresses, so they're links and not tabs. The drawing of the course is its own, as Stet has no part for charts.

## Putting it online
Stet's pages are experimental, and `stet doc KNOWN.pages` lists their known bugs.

For a hosting service, run `stet release --verify --target x86_64-linux-gnu` and then `stet deploy docker`, which adds a Dockerfile and out/backup. Ship everything in out/, and give it these settings. `stet doc DEPLOY BACKUPS` has the rest.
- HOST=0.0.0.0 serves other machines, and PORT is 8080 by default. HOSTS lists the names that people call it by, separated by commas, such as notes.example.com or a router's nas.lan or nas.fritz.box. The server refuses any other, apart from an address or a local name such as localhost.
- STET_BEHIND_PROXY=https says that a proxy in front of it handles TLS. With no proxy, as on a local network, set it to `none`. Passwords and cookies then travel unencrypted.
- DATA is the folder that it saves in, which has to be on a disk that lasts. After the first start, set DATA_THERE=1, so that it won't start empty if that disk is missing. Back it up with `out/backup --from FOLDER --to NEW_FOLDER`, and never with cp. Do that before an upgrade too, since an earlier release may refuse what a later one has saved.
- ADMIN_EMAIL and ADMIN_PASSWORD add an organizer. Use an address that's yours, since its mail can reset the password. If no organizer can sign in, a new address adds another. Any organizer can demote or disable the others.
- SMTP is the mail relay's HOST:PORT, and SMTP_LOGIN is user:password@HOST if it needs a login. MAIL_FROM is the sender's address, and SITE_URL is where a mail's links lead.
