# Before the Van Leaves

This is a task list for a bookmobile service. At a rural stop, the driver promises a reader something, such as a box of large-print mysteries. The app turns that promise into a job for the depot, with a deadline: the next trip that visits the stop. It also shows how many more days the village will wait if the job misses that trip.

Three kinds of people sign in. Drivers record promises and confirm deliveries. Depot staff claim each job, prepare it and load it. Coordinators keep the timetable, and may cover for anyone.

## From a promise to a delivered box
You need Stet, and Node 22.15 or later. Start the server from this folder:

    ADMIN_EMAIL=you@example.com ADMIN_PASSWORD=van-leaves-at-two stet run --watch

Open http://127.0.0.1:8081, and sign in as `you@example.com` with the password `van-leaves-at-two`. You're a coordinator, so you can play every part.

1. On **Stops**, press "Add a stop". Enter Ashby as the village, and save.
2. On **Trips**, press "Add a trip". Name it Valley, and have it leave today at 2:00 PM, even if that time has passed. Type Ashby in "Add a stop…", and pick it from the list. Turn on "Repeat this trip", ask for 1 week between trips and 2 trips in all, and save.
3. On **Van**, press "Record a promise". Enter Mysteries as what you promised, choose Ashby, and save.
4. On **Depot**, the board now has Mysteries under its deadline, "Valley, today at 2:00 PM". Beside it is the wait, "+7 days if missed", with the date of next week's trip.
5. Press "Claim", then "Mark prepared", and then the Load button, which has today's date. Each is dimmed for a second as it appears. The board then says "1 of 1 on board".
6. On **Van**, press "Mark departed". The question says "No job is waiting for this trip." Answer "Yes, it has left".
7. Press "Confirm delivery". Mysteries is now "Delivered", and its title leads to its whole history.

What you enter is saved in the folder data/. To bring in the others, invite them from People, in the menu under your name. `stet run` prints each invitation instead of mailing it.

## What else it does
The depot's board puts the soonest departure first, and then the village that would wait longest. A job that no coming trip will take is shown as *stranded*.

A promise can be *standing*: for every visit, or every 2nd, 3rd or 4th. Once its latest box has been delivered and enough trips have gone, its next job appears by itself. The van's screen says when that box is expected, and Standing lists them all.

When the van is off the road, a coordinator can cancel the trips for a stretch of days together, from Trips. One question comes first. It lists the trips, counts the jobs on board, and names each village that would have no coming trip.

NOTES.md has the rest of the rules.

## Limits
**Stray taps.** When a change on the screen brings a question's yes or a job's button to a place, it's dimmed, and takes no tap or click there for one second. Scrolling isn't such a change, and a key never has to wait. A stray tap that comes later is taken like any other, and a meant one within the second has to be made again.

**Names that look alike.** Nobody can take a name that someone else has, and nor can a stop. But letters from different alphabets that merely look alike count as different, so "Dai" with a Cyrillic "а" is another name. So is one that's spelled backward behind a character that reverses the direction of writing.

**Warnings that go stale.** A question's warnings are from when it opened. So a job that's loaded before the yes to canceling isn't mentioned, and nor is a village's wait that has changed before the yes to a departure.

## What's proved
`stet prove --thorough` proves everything in this section, for every input.

### Every change that the server can make
These rules are in src/rules.stet, and also cover any change that's added later.
- Nobody loads a job onto a trip that has been marked departed. Undoing a delivery only puts a job back on the trip that it left on.
- A departed trip is never changed, and a job is only delivered from one.
- A job is only ever on a trip that visits its stop, so none is left on one that's canceled. A stop that a trip or a promise uses isn't removed.
- A job skips no stage and is never deleted.
- Nobody claims a job for someone else, while another holds it, or while they're disabled or a driver.
- Each step is taken by the role whose work it is, or by a coordinator. Only its holder or a coordinator prepares or releases a job.
- Only a coordinator changes stops, trips' plans or someone else's name. Only a driver or a coordinator records a promise, rewords one, changes how often it's for or marks a departure.
- No person or stop is given a name that another has. No new name or title is invisible, unless a standing promise's next job copies an old one.
- A promise is only reworded or moved while it waits at the depot, and then has to be prepared again. It keeps the time when it was recorded.
- Each change to a job adds a line to its history, with who made it and when. A new line fits what happened, and no line is changed or removed.
- A miss is only recorded as a trip to the job's stop is marked departed, and has that trip's date.
- A promise never has two jobs that are waiting or on board at once. A job that an undo withdrew is never reopened.
- Whatever makes a standing promise's next job due also makes that job, and it's made at no other time. It's unclaimed, and has the latest job's stop, title and note.
- Changing how often a promise is for adds a line to its latest job's history.

### What the server accepts
- Recording a promise, taking a step, loading a job and marking a departure succeed exactly when NOTES.md allows them, as long as the person's screen was up to date.
- A new promise's stop, title and note are saved as they were entered, and so is how often it's for.
- An edit alters no job unless it rewords or moves one. Correcting who a promise is for adds no line of history.
- A job is only loaded for the trip, day and time that the page asked for.
- A trip is only marked departed if the yes lists every job that it leaves behind, and no other job gets a miss. Each job that missed it gets one line of history, and no other job that was already there gets any.
- Canceling a stretch of days succeeds exactly when a coordinator asks, there's a trip to cancel, and those days' trips are still just as the page lists them. Every listed trip is then canceled, no other trip changes, and the server says how many went.
- Each job that was on board one of those trips is prepared again, and its history grows. No other job changes.
- When someone is disabled or made a driver, each job that they held becomes unclaimed, with one more line of history, and no other job changes. Enabling someone, or giving them another role, changes no job. No other code in the app can disable someone or set a role.

### What the server sends
- The depot's board has each waiting job exactly once, under its deadline or as stranded, and no other job as waiting. They go by departure, then by longest wait, then oldest first.
- On the board, a job's deadline is the soonest of all the saved trips that's still going to its stop, and there's none only if no trip is. The wait is the days until the following one, and is never negative.
- For each trip on the van's screen, the server lists just the jobs that it would leave behind. Those include all that would count as having missed it.
- For a stretch of days, the server lists each trip that hasn't departed, in timetable order, and no other. It names just those of their stops that would have no coming trip.
- Changing a reader's name changes no reply or refusal that depot staff get from the board, the van, a promise, the list of promises, the standing promises, the stops, the timetable, a step or a load.

### The page
- It only marks a departure, cancels one trip or several, or removes a stop after a yes in a dialog.
- It only saves a trip after a check that refuses any text in "Add a stop…" but spaces.

### Where the proofs stop
- They take it that Stet's store works as it says, and say nothing of a call that panics.
- They don't cover rows that another release saved, which may still have namesakes, invisible names, or a job that's held by someone who has left. A start checks that their stops and trips agree, and that no promise has two jobs under way or one that's due and not made.
- The proof about readers' names doesn't cover how long a reply takes, or a new export until it's listed in src/privacy.stet. A name that's typed into a title or a note isn't hidden.
- A yes in a dialog doesn't show that the person had time to read the question.

## What's only tested
`stet test --thorough --scripts` runs the tests. Nothing in this section is proved.

- **Dates.** Tests cover working out the depot's date, and the moment that a trip is due, in its time zone. The proofs start from those.
- **Access.** Tests check that visitors and people who have left see nothing, that only coordinators see email addresses, that a search leaves nothing in the browser, and that a refused invitation mails nothing.
- **Names.** Tests check which spellings count as the same, and which characters as invisible.
- **Edits.** Tests check which edits to stops, trips and promises are accepted, and that an edit saves what was entered, including how often. They also check that no two trips leave in the same minute, as the store does on every change.
- **Deadlines and lists.** Tests check the deadlines on screens other than the board, the wait on the van's screen, the count of missed trips, and every list of jobs or trips that isn't named above.
- **Standing promises.** Tests check that a next job has the same reader, and that a withdrawal, an undo or another step leaves how often alone. They also check when a next box is expected, the list on Standing, and the links between a promise's jobs.
- **Canceling a stretch.** Tests check the question's count of jobs on board, that each of those gets just one line of history, and that a refusal or a crash cancels nothing.
- **What the page sends.** Tests check that a yes sends just the jobs or trips that its question was about, which trip a Load button asks for, and that the check on "Add a stop…" is given what the field shows.
- **What the page shows.** Tests check all that the screens show, including what each question asks and how Load names its trip. They also check which taps are ignored, and that a form asks before its typing is thrown away.

These are the main tests. Others have races, stale screens, lost replies and crashes.
- src/walkthrough.tests follows the seven steps above.
- src/long_run.tests has four people take long runs of mixed actions over several days, and compares the server with the plain model in src/model.tests after each. src/action_mix.tests says how likely each action is.
- src/access.tests plays scenes that differ only in readers' names, and compares what depot staff get from every route.
- src/old_data.tests starts the server on data that an earlier release saved.
- src/stray_taps.tests taps places on a phone's screen in Chromium. Any scene that shows a job's button or a question needs Chromium too, and no other browser is tested.
- test/play.sh opens the built app's first screen in Chromium, which it starts by scripts/chromium.sh.
- test/shared_browser.py searches for a reader in Chromium, and then looks for their name in every file of its profile.
- test/red_refusals.py has eight forms refused in Chromium, and reads the color of what they say.
- test/busy_year.py checks the built server's board with 250 trips and 1,000 jobs. It then makes the next jobs of 1,000 standing promises, and cancels 982 trips at once.

## Reading the code
The server is in src/, the screens are in site/src/, and what both use is in share/. Start with share/schedule.stet for deadlines, src/state.stet for the data and src/rules.stet for its rules. src/board.stet makes the depot's board, src/manifests.stet makes the driver's screen, and src/van.stet marks a departure. For standing promises, start with src/standing.stet.

AGENTS.md says what to keep in mind when you change it. After changing a saved type, run `stet accept`.

## The page's parts
It uses Stet's look, data tables, sortable list, combobox, dialogs, menus, toasts and icons. It leaves these:
- **MultiSelect,** since a trip's stops have an order. A combobox adds them to a sortable list.
- **A data table** for the board and the timetable, whose order is the point and shouldn't be sorted away, for the trips in a question, which has only text, and for the short list of people.
- **A data table's search and sorting** on Standing, whose order is fixed, and where a search could leave a reader's name in the browser.
- **Tabs,** since the board's three buttons filter one list, and **tooltips** and **shortcuts,** since the van and the depot floor use phones.

## Putting it online
Stet's pages are experimental.

For a hosting service, run `stet release --verify --target x86_64-linux-gnu` and then `stet deploy docker`, which adds a Dockerfile and out/backup. Ship everything in out/, and give it these settings. `stet doc DEPLOY BACKUPS` has the rest.
- HOST=0.0.0.0 serves other machines, and PORT is 8080 by default. HOSTS lists the names that people call it by, separated by commas, such as notes.example.com or a router's nas.lan or nas.fritz.box. The server refuses any other, apart from an address or a local name such as localhost.
- STET_BEHIND_PROXY=https says that a proxy in front of it handles TLS. With no proxy, as on a local network, set it to `none`. Passwords and cookies then travel unencrypted.
- DATA is the folder that it saves in, which has to be on a disk that lasts. After the first start, set DATA_THERE=1, so that it won't start empty if that disk is missing. Back it up with `out/backup --from FOLDER --to NEW_FOLDER`, and never with cp. Do that before you upgrade to standing promises, since an earlier release refuses what this one saves.
- ADMIN_EMAIL and ADMIN_PASSWORD add a coordinator. Use an address that's yours, since its mail can reset the password. If no coordinator can sign in, a new address adds another. Any coordinator can demote or disable the others.
- TZ is the depot's time zone, such as Europe/London. Every date and time is in it, and it decides when a trip's day ends. Without it the machine's zone is used, which is often UTC.
- SMTP is the mail relay's HOST:PORT, and SMTP_LOGIN is user:password@HOST if it needs a login. MAIL_FROM is the sender's address, and SITE_URL is where a mail's links lead.
