# Reviews
The five bugs below have been fixed. The owner has settled each of the questions as the program behaved then.

## 2027-01-08, at ad3721c
I ran the built server with Chromium, at phone and desktop sizes, and used scenes to let days pass. Dai is the driver, and Pia is depot staff.

### Bugs, worst first
**1. On a slow connection, a second tap on "Show the trips" cancels the trips unread.**
- **Input:** a touch screen of 390 × 760, with replies that take a second. There's a trip named "Valley" to Ashby on each of ten days in a row. In "Cancel trips", choose those days and tap the middle of "Show the trips". Since no question has come, tap the same place again, 1.2 s after the first tap.
- **Right answer:** the question stays open, and nothing is canceled. The ticket says that no trip is canceled that the coordinator wasn't shown, and that it must be easy on a phone.
- **What it did:** the question opened with "Cancel the trips" under the finger, and took that tap as a yes 0.17 s later. It said "10 trips were canceled", which can't be undone. It's the same with 7 or 8 trips, but not with 6. On a fast connection, taps about half a second apart do it too, as they do with 3 trips at 320 × 568. A quicker double tap is ignored.

**2. On the van's screen, Load puts a job on a different trip from the one that it's under, with the same words.**
- **Input:** two trips go to Ashby today, Early at 20:00 and Late at 22:00, and neither is marked departed. Maps is prepared, so Van lists it under both. Pia presses "Load for Jan 8" in Late's card.
- **Right answer:** Maps is on board Late, or else the button says that it's for Early. NOTES.md allows two visits in a day, and loading for the later one.
- **What it did:** it loaded Maps on Early, and said "“Maps” is on board for Fri, Jan 8". The row that she pressed then read "On another trip, Jan 8". Once Early is marked departed, unloading is refused with "This job has already left on the van". The board doesn't tell such trips apart either: its choices are "Load for Jan 8" and "Load for Jan 8 instead".

**3. A driver can be told "No job is waiting for this trip" while their yes leaves one behind.**
- **Input:** Poems is on board today's trip, and was promised before that's due out. Dai presses "Mark departed". While the question is open, Pia unloads Poems. Four seconds later, Dai presses "Yes, it has left".
- **Right answer:** Dai is told of Poems before the trip is marked, which can't be undone. NOTES.md says that a driver who is leaving is shown each job that stays behind.
- **What it did:** the question still said "No job is waiting for this trip", though the card behind it had changed to "1 still at the depot". The yes was taken with no notice, and Poems was recorded as having missed the trip.

### For the owner to decide
The program does each of these as NOTES.md or README.md says, but each could hurt someone.
- **Should undoing a delivery throw away edits to the next job?** Dai delivers Maps, which is for every visit, and changes its next job to Westerns, at Brook, for another reader. He undoes the delivery and confirms it again. The new next job is Maps, at Ashby, for the old reader. Nothing warns him, and the edited job can't be reopened.
- **Should a yes to canceling a stretch stand when its warnings are out of date?** This is NOTES.md's open question. While the question said "No job is on board" and named only Brook, Maps was loaded and Ashby's last other trip was canceled. The yes left Maps stranded, and said only "3 trips were canceled". It also happens with nobody else involved, if midnight passes and Ashby's other trip was that day's.
- **Should a next box be expected on a day that's gone?** It's loaded for March 8, and nobody marks that trip. On March 11, the delivered job's page says "The next box is expected on Mon, Mar 8", and Standing has that day too.
- **Should correcting a reader reach a next job that's already made?** After a correction on the delivered job, the next job and Standing keep the wrong name. The form does say so.
- **Should names that only look alike be refused?** Dai could take "pia" with a Cyrillic "а", or backward behind a direction override, so his steps would read as Pia's.

### Tried, with no fault found
- **Access:** the main screens and queries as a visitor, a driver and depot staff, looking for readers' names and email addresses. Inviting an address that's in use, accepting an invitation while disabled, and signing in as Pia over a disabled driver's open form.
- **Canceling a stretch:** lists that were reversed, doubled, partial or empty, eight yeses at once, the same yes after a kill and a restart, mistyped years, and Back during the question. Trips at 23:59 and 00:00, with the depot in Auckland and the browser in Honolulu.
- **Forms:** editing or canceling a trip that someone else moves, saving with no signal, a reload, and a session that ends partway through.
- **Odd input:** accents, ß, emoji and invisible characters in names, the limits on dates and times, and absurd pages of Promises. A data file that's cut short, or a misspelled TZ, stops the start with a clear message.
- **Size:** with 700 trips and 2,000 standing promises, the queries for the board, Van, Stops, Promises and Standing each took under 0.2 s. The board took 4.5 s to open in Chromium, and canceling every trip took 0.3 s.

## 2027-01-08, a second review, at 98b4a04
I looked where the review above didn't, with the built server and Chromium. The code hasn't changed since, so its three bugs stand.

### Bugs, worst first
**1. A second tap on Load puts another job on board.**
- **Input:** a touch screen of 390 × 760, with replies that take a second. Maps and Poems are prepared for today's trip to Ashby. On the depot's board, Pia taps Maps's "Load for Jan 8". Since nothing has happened, she taps the same place again, 1.2 s after the first tap.
- **Right answer:** only Maps is on board. Poems is still at the depot, so Dai is warned of it before he leaves.
- **What it did:** Poems's row slid up under her finger, and its Load took the tap 0.2 s later. Both jobs were on board, each with a toast. Dai's question then said "No job is waiting for this trip", so the van would leave with that box on the shelf, and no miss was recorded. On a fast connection, taps 0.6 s apart do it too, but not 0.3 s. A second tap on Claim does no harm.

**2. A stop that's typed into a trip's form, but not picked from the list, is dropped without a word.**
- **Input:** Hymns is stranded, since no trip visits Dale. A coordinator edits a trip, types "Dale" in "Add a stop…", presses Tab, and presses Save. The field still says "Dale".
- **Right answer:** the trip visits Dale, or else the form stays open and says that Dale hasn't been added. Every deadline comes from these stops, and NOTES.md has even Escape ask before typing is thrown away.
- **What it did:** the form closed as it does for any save, with no notice. The trip didn't visit Dale, and Hymns stayed stranded. It's the same with no Tab, or with Enter after the misspelling "Dael". On a phone, a new trip with three stops picked and Dale typed last was repeated ten times, all without Dale. Each of those has to be corrected by itself.

### For the owner to decide
None of these breaks a rule in NOTES.md or README.md, but each could hurt someone.
- **Should disabling a coordinator end the invitations that they sent?** Bo invites a second address of his own as a coordinator, and is then disabled. He uses the link afterward, and is a coordinator again. People lists the invitation, but not who sent it.
- **Should "Bring back" ask first, or have an undo?** Dai chooses it by mistake, from the menu beside "Confirm delivery". Maps has "missed 1 trip" for good, and can't be confirmed as delivered until it's been loaded on another trip and that has left.
- **Should whoever holds a job be told that it's been reworded?** Pia claims Westerns, whose note says "Ordinary print", and Dai changes that to "Large print". If her board stayed open, her first "Mark prepared" is stopped. If she's opened it since, it's taken, and nothing on the row points out the change.
- **Should a clash over a trip's stops say what the other person changed?** One coordinator adds Brook, and Atlas is loaded for it. Another, who is adding Carr, is told only "This changed while you were editing", and the form never names Brook. "Keep mine" drops Brook, which unloads Atlas and strands it.
- **Should a standing promise be movable between jobs?** Maps is for every 3rd visit, and has just been delivered at Ashby. Changing its stop to Brook is refused, since no job is waiting. If Ashby has too few trips left to bring another box, Standing says so, but the board has no warning.
- **Should "No later trip" count as the longest wait on Stops?** Sorted by "Wait if missed", longest first, it comes after +28 and +7 days. The board puts it first.
- **Should People say that an invitation bounced?** The mail relay refuses the address, and the server gives up. The invitation is accepted and listed as "Invited" like any other, and only the log says that it never went.

### Tried, with no fault found
- **Accounts:** two coordinators demoting each other at once, 20 times. Changing one's own role, withdrawing someone who has joined, and an old session or reset link after a new password. Restarting with ADMIN_EMAIL set to a driver's or an invited address. Making a driver depot staff in the middle of a search for a reader.
- **Mail:** a relay that refuses or defers one address among good ones, an outage with a restart, odd addresses, and a SITE_URL that ends in a slash.
- **Pages:** plain http under a host name, nine tabs, a 45-second outage, and midnight passing under the board and under "Has it left?". A reload or Back with a reader's name typed, and what the browser stores after a sign-out. Two people editing one promise, and removing a stop that an open form has chosen.
- **Lists and odd input:** searches with accents, curly apostrophes or 3,000 letters, from a later page and with no signal. Paging Standing as it changes, and a trip with 1,200 stops. The longest names and notes fit 320 pixels, except that a job's page scrolls sideways when they have no spaces.
- **Size:** with 1,300 departed trips and 32,500 delivered jobs, a restart took 1.4 s, and the queries for the board, Van, Trips, Stops, Promises and Standing each took under 0.1 s.

I couldn't try README.md's backup, since the toolchain here doesn't have the tool that out/backup is made from.
