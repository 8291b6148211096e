# Before the Van Leaves

A task list for a bookmobile. The driver records promises at rural stops, the coordinator keeps the timetable, and depot staff claim, prepare and load each job. The depot's board puts the soonest departure first, and then the village that would wait longest if its job were missed. A job that no coming trip will take is shown as stranded.

    ADMIN_EMAIL=you@example.com ADMIN_PASSWORD=… stet run --watch

Open http://127.0.0.1:8081 and sign in as that coordinator. Add the stops and the trips, and invite the others from People, in the menu under your name. `stet run` prints the mail that it would send, and needs Node 22.15 or later.

NOTES.md has the rules and the open questions. To read the code, start with share/schedule.stet for deadlines, src/state.stet for the data and src/rules.stet for its rules. The screens are in site/src/.

## What's proved and what's tested
Run `stet prove --thorough` and `stet test --thorough --scripts`. After changing a saved type, run `stet accept`.

**Proved for every change that the server can make,** given that Stet's store works as it says:
- Nobody loads a job onto a trip that has been marked departed, or onto one that doesn't visit its stop. Undoing a delivery only puts a job back on the trip that it left on.
- A departed trip is never changed, and a job is only delivered from one.
- A job skips no stage and is never deleted. Nobody claims one in another's name, or while another holds it.
- Only a coordinator changes stops or trips' plans. Only a driver or a coordinator records a promise, rewords one or marks a departure.
- A line of history is never changed or removed. That each step adds one is only tested.

**Proved for the functions that decide:**
- Of the trips that it's given, a stop's deadline is the soonest that's still going there, and there's none only if no trip is. The wait is the days until the following one, and is never negative.
- Sorting the depot's jobs puts them by departure and then by longest wait, and loses none.
- The one function that can read a reader's name gives depot staff nothing. A name that's typed into a title or a note isn't hidden.

Fetching the trips and jobs for those functions, and grouping the answer on the board, are only tested.

**Checked on every change, and tested:** a trip keeps the stops of the jobs on board, and a stop that's in use isn't removed.

**Only tested:** which role may take each step on a job, that allowed steps succeed, that visitors see nothing, counts of missed trips, time zones, and all that the screens show. The tests include races, stale screens, lost replies and crashes. test/busy_year.py compares the built server's board with a separate model, for 250 trips and 1,000 jobs.

## The page's parts
It uses Stet's look, data tables, sortable list, combobox, dialogs, menus, toasts and icons. It leaves these:
- **MultiSelect,** since a trip's stops have an order. A combobox adds them to a sortable list.
- **A data table** for the board and the timetable, whose order is the point and shouldn't be sorted away, and for the short list of people.
- **Tabs,** since the board's three buttons filter one list, and **tooltips** and **shortcuts,** since the van and the depot floor use phones.

## Putting it online
Stet's pages are experimental.

For a hosting service, run `stet release --verify --target x86_64-linux-gnu` and then `stet deploy docker`, which adds a Dockerfile and out/backup. Ship everything in out/, and give it these settings. `stet doc DEPLOY BACKUPS` has the rest.
- HOST=0.0.0.0 serves other machines, and PORT is 8080 by default. HOSTS lists the names that people call it by, separated by commas, such as notes.example.com or a router's nas.lan or nas.fritz.box. The server refuses any other, apart from an address or a local name such as localhost.
- STET_BEHIND_PROXY=https says that a proxy in front of it handles TLS. With no proxy, as on a local network, set it to `none`. Passwords and cookies then travel unencrypted.
- DATA is the folder that it saves in, which has to be on a disk that lasts. After the first start, set DATA_THERE=1, so that it won't start empty if that disk is missing. Back it up with `out/backup --from FOLDER --to NEW_FOLDER`, and never with cp.
- ADMIN_EMAIL and ADMIN_PASSWORD add a coordinator. Use an address that's yours, since its mail can reset the password. If no coordinator can sign in, a new address adds another. Any coordinator can demote or disable the others.
- TZ is the depot's time zone, such as Europe/London. Every date and time is in it, and it decides when a trip's day ends. Without it the machine's zone is used, which is often UTC.
- SMTP is the mail relay's HOST:PORT, and SMTP_LOGIN is user:password@HOST if it needs a login. MAIL_FROM is the sender's address, and SITE_URL is where a mail's links lead.
