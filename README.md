# Before the Van Leaves

A task list for a bookmobile. The driver records promises at rural stops, the coordinator keeps the timetable, and depot staff claim, prepare and load each job. The depot's board puts the soonest departure first, and then the village that would wait longest if its job were missed. A job that no coming trip will take is shown as stranded.

A promise can be *standing*: for every visit, or every 2nd, 3rd or 4th. Once its latest box has been delivered and enough trips have gone, its next job appears by itself. The van says when that box is expected, and Standing lists them all.

When the van is off the road, a coordinator can cancel the trips for a stretch of days together, from Trips. One question lists them, and names each village that would have no coming trip.

    ADMIN_EMAIL=you@example.com ADMIN_PASSWORD=… stet run --watch

Open http://127.0.0.1:8081 and sign in as that coordinator. Add the stops and the trips, and invite the others from People, in the menu under your name. `stet run` prints the mail that it would send, and needs Node 22.15 or later.

Nobody can take a name that someone else has, and nor can a stop. But letters from different alphabets that merely look alike count as different, so "Dai" with a Cyrillic "а" is another name. So is one that's spelled backward behind a character that reverses the direction of writing.

When a change on the screen brings a question's yes or a job's button to a place, it's dimmed, and takes no tap or click there for one second. Scrolling isn't such a change, and a key never has to wait. That's the limit of it: a stray tap that comes later is taken like any other, and a meant one within the second has to be made again.

NOTES.md has the rules. To read the code, start with share/schedule.stet for deadlines, src/state.stet for the data and src/rules.stet for its rules. src/standing_series.stet says when a standing promise's next job is due, and src/standing.stet makes it. src/stretches.stet cancels a stretch of days. The screens are in site/src/, where stray_taps.stet ignores a tap that comes too soon.

## What's proved and what's tested
Run `stet prove --thorough` and `stet test --thorough --scripts`. After changing a saved type, run `stet accept`.

The proofs take it that Stet's store works as it says, and say nothing of a call that panics. They start from the depot's date and the moment that a trip is due, and working those out in its time zone is only tested.

**Proved for every change that the server can make,** including any that's added later (src/rules.stet):
- Nobody loads a job onto a trip that has been marked departed. Undoing a delivery only puts a job back on the trip that it left on.
- A departed trip is never changed, and a job is only delivered from one.
- A job is only ever on a trip that visits its stop, however the trip is changed, so none is left on one that's canceled. A stop that a trip or a promise uses isn't removed.
- A job skips no stage and is never deleted. Nobody claims one for someone else, or while another holds it.
- Nobody claims a job while they're disabled or a driver, even by a call that began before they were.
- No person or stop is given a name that another has. No new name or title is invisible, unless a standing promise's next job copies an old one. Which spellings count as the same, and which characters as invisible, is only tested (src/spelling.tests).
- Each step is taken by the role whose work it is, or by a coordinator. Only its holder or a coordinator prepares or releases a job.
- Only a coordinator changes stops, trips' plans or someone else's name. Only a driver or a coordinator records a promise, rewords one, changes how often it's for or marks a departure.
- A promise is only reworded or moved while it waits at the depot, and then has to be prepared again. It keeps the time when it was recorded.
- Each change to a job adds a line to its history, with who made it and when. Correcting who it's for adds none. A new line fits what happened to the job, and no line is changed or removed. A miss is only recorded as a trip to the job's stop is marked departed, and has that trip's date.
- A promise never has two jobs that are waiting or on board at once. A job that an undo withdrew is never reopened.
- A standing promise is never forgotten: whatever makes its next job due also makes that job.
- A next job is only made when it's due. It's unclaimed, and has the latest job's stop, title and note. That it has the same reader is only tested.
- Changing how often a promise is for adds a line to its latest job's history. That a driver's other steps, such as a withdrawal or an undo, leave how often alone is only tested.

Rows that another release saved aren't covered, so they may still have namesakes, invisible names, or a job that's held by someone who has left. A start checks that their stops and trips agree, and that no promise has two jobs under way or one that's due and not made.

**Proved of what the server accepts:**
- Recording a promise, taking a step, loading a job and marking a departure succeed exactly when NOTES.md allows them, as long as the person's screen was up to date.
- A job is only loaded for the trip, day and time that the page asked for. Which trip a Load button asks for, and how it names that trip, is only tested.
- A trip is only marked departed if the yes lists every job that it leaves behind, and no other job gets a miss. That the page lists just the jobs that its question counted is only tested.
- A departure adds one line of history to each job that missed it, and none to any other job that was already there.
- A new promise's stop, title and note are saved as they were entered, and so is how often it's for.
- An edit alters no job unless it rewords or moves one. That an edit saves what was entered, including how often, is only tested.

**Proved of canceling a stretch of days** (src/stretches.stet):
- For the question, the server lists each trip on those days that hasn't departed, in timetable order, and no other. It names just those of their stops that would have no coming trip. Its count of jobs on board is only tested.
- Canceling succeeds exactly when a coordinator asks, there's a trip to cancel, and those days' trips are still just as the page lists them. That the page sends back the list that it showed is only tested.
- Then every listed trip is canceled, no other trip changes, and the server says how many went. That a refusal or a crash cancels none is the store's doing, and is tested.
- Each job that was on board one of them is prepared again, and no other job changes. Its history grows, but that it's by just one line is only tested.

**Proved of changes to accounts** (src/people.stet): someone who is disabled or made a driver is left holding no job. Each that they held becomes unclaimed, with one more line of history, and no other job changes. Enabling someone, or giving them another role, changes no job. No other code in the app can disable someone or set a role.

**Proved of what the server sends:**
- The depot's board has each waiting job exactly once, under its deadline or as stranded, and no other job as waiting. They go by departure, then by longest wait, then oldest first.
- Of all the saved trips, a job's deadline is the soonest that's still going to its stop, and there's none only if no trip is. The wait is the days until the following one, and is never negative. That's proved for the board. The other screens use the same function, but the deadlines that they end up with are only tested.
- For each trip on the van's screen, the server lists just the jobs that it would leave behind. Those include all that would count as having missed it. The wait that's shown with them is only tested.
- Changing a reader's name changes no reply or refusal that depot staff get from the board, the van, a promise, the ledger, the standing promises, the stops, the timetable, a step or a load (src/privacy.stet). A new export isn't covered until it's listed there, and nor is how long a reply takes. A name that's typed into a title or a note isn't hidden.

**Proved of the page:** it only marks a departure, cancels one trip or several, or removes a stop after a yes in a dialog. That doesn't show that the person had time to read the question, or that its warnings still hold. They're from when it opened, so a job that's loaded before the yes to canceling isn't mentioned, and nor is a village's wait that has changed before the yes to a departure. What the dialog asks is only tested, and so is asking before a form's typing is thrown away. It only saves a trip after a check that refuses any text in "Add a stop…" but spaces. That the check is given what the field shows is only tested.

**Checked on every change, and tested:** no two trips leave in the same minute.

**Only tested:** that visitors and people who have left see nothing, that only coordinators see email addresses, that a search leaves nothing in the browser, that a refused invitation mails nothing, which edits to stops, trips and promises are accepted, the count of missed trips that's shown, when a next box is expected, the list of standing promises, the links between a promise's jobs, which taps are ignored, any other list of jobs or trips, and all that the screens show.
- src/long_run.tests has four people take long runs of mixed actions over several days, and compares the server with the plain model in src/model.tests after each. A driver's yes may come long after its question. Some runs keep to a few standing promises.
- src/access.tests plays scenes that differ only in readers' names, with jobs at every stage, and compares what depot staff get from every route.
- src/old_data.tests starts the server on data that an earlier release saved, with namesakes and invisible names.
- src/stray_taps.tests taps places on a phone's screen in Chromium, after drawn changes and scrolls, and checks which taps are taken. Any scene that shows a job's button or a question needs Chromium too.
- test/shared_browser.py searches for a reader in Chromium, and then looks for their name in every file of its profile. No other browser is tested.
- test/red_refusals.py has eight forms refused in Chromium, and reads the color of what they say.
- Others have races, stale screens, lost replies and crashes. test/busy_year.py checks the built server's board with 250 trips and 1,000 jobs, then repeats 1,000 standing promises, and then cancels 982 trips at once with 1,000 jobs on board.

## The page's parts
It uses Stet's look, data tables, sortable list, combobox, dialogs, menus, toasts and icons. It leaves these:
- **MultiSelect,** since a trip's stops have an order. A combobox adds them to a sortable list.
- **A data table** for the board and the timetable, whose order is the point and shouldn't be sorted away, for the trips in a question, which has only text, and for the short list of people.
- **A data table's search and sorting** on Standing, whose order is fixed, and where a search could leave a reader's name in the browser.
- **Tabs,** since the board's three buttons filter one list, and **tooltips** and **shortcuts,** since the van and the depot floor use phones.

## Putting it online
Stet's pages are experimental.

For a hosting service, run `stet release --verify --target x86_64-linux-gnu` and then `stet deploy docker`, which adds a Dockerfile and out/backup. Ship everything in out/, and give it these settings. `stet doc DEPLOY BACKUPS` has the rest.
- HOST=0.0.0.0 serves other machines, and PORT is 8080 by default. HOSTS lists the names that people call it by, separated by commas, such as notes.example.com or a router's nas.lan or nas.fritz.box. The server refuses any other, apart from an address or a local name such as localhost.
- STET_BEHIND_PROXY=https says that a proxy in front of it handles TLS. With no proxy, as on a local network, set it to `none`. Passwords and cookies then travel unencrypted.
- DATA is the folder that it saves in, which has to be on a disk that lasts. After the first start, set DATA_THERE=1, so that it won't start empty if that disk is missing. Back it up with `out/backup --from FOLDER --to NEW_FOLDER`, and never with cp. Do that before you upgrade to standing promises, since an earlier release refuses what this one saves.
- ADMIN_EMAIL and ADMIN_PASSWORD add a coordinator. Use an address that's yours, since its mail can reset the password. If no coordinator can sign in, a new address adds another. Any coordinator can demote or disable the others.
- TZ is the depot's time zone, such as Europe/London. Every date and time is in it, and it decides when a trip's day ends. Without it the machine's zone is used, which is often UTC.
- SMTP is the mail relay's HOST:PORT, and SMTP_LOGIN is user:password@HOST if it needs a login. MAIL_FROM is the sender's address, and SITE_URL is where a mail's links lead.
