# Reviews

## 2027-01-08, at ad3721c
I ran the built server with Chromium, at phone and desktop sizes, and used scenes to let days pass. Dai is the driver, and Pia is depot staff.

### Bugs, worst first
**1. On a slow connection, a second tap on "Show the trips" cancels the trips unread.**
- **Input:** a touch screen of 390 × 760, with replies that take a second. There's a trip named "Valley" to Ashby on each of ten days in a row. In "Cancel trips", choose those days and tap the middle of "Show the trips". Since no question has come, tap the same place again, 1.2 s after the first tap.
- **Right answer:** the question stays open, and nothing is canceled. The ticket says that no trip is canceled that the coordinator wasn't shown, and that it must be easy on a phone.
- **What it did:** the question opened with "Cancel the trips" under the finger, and took that tap as a yes 0.17 s later. It said "10 trips were canceled", which can't be undone. It's the same with 7 or 8 trips, but not with 6. On a fast connection, taps about half a second apart do it too, as they do with 3 trips at 320 × 568. A quicker double tap is ignored.

**2. On the van's screen, Load puts a job on a different trip from the one that it's under, with the same words.**
- **Input:** two trips go to Ashby today, Early at 20:00 and Late at 22:00, and neither is marked departed. Maps is prepared, so Van lists it under both. Pia presses "Load for Jan 8" in Late's card.
- **Right answer:** Maps is on board Late, or else the button says that it's for Early. NOTES.md allows two visits in a day, and loading for the later one.
- **What it did:** it loaded Maps on Early, and said "“Maps” is on board for Fri, Jan 8". The row that she pressed then read "On another trip, Jan 8". Once Early is marked departed, unloading is refused with "This job has already left on the van". The board doesn't tell such trips apart either: its choices are "Load for Jan 8" and "Load for Jan 8 instead".

**3. A driver can be told "No job is waiting for this trip" while their yes leaves one behind.**
- **Input:** Poems is on board today's trip, and was promised before that's due out. Dai presses "Mark departed". While the question is open, Pia unloads Poems. Four seconds later, Dai presses "Yes, it has left".
- **Right answer:** Dai is told of Poems before the trip is marked, which can't be undone. NOTES.md says that a driver who is leaving is shown each job that stays behind.
- **What it did:** the question still said "No job is waiting for this trip", though the card behind it had changed to "1 still at the depot". The yes was taken with no notice, and Poems was recorded as having missed the trip.

### For the owner to decide
The program does each of these as NOTES.md or README.md says, but each could hurt someone.
- **Should undoing a delivery throw away edits to the next job?** Dai delivers Maps, which is for every visit, and changes its next job to Westerns, at Brook, for another reader. He undoes the delivery and confirms it again. The new next job is Maps, at Ashby, for the old reader. Nothing warns him, and the edited job can't be reopened.
- **Should a yes to canceling a stretch stand when its warnings are out of date?** This is NOTES.md's open question. While the question said "No job is on board" and named only Brook, Maps was loaded and Ashby's last other trip was canceled. The yes left Maps stranded, and said only "3 trips were canceled". It also happens with nobody else involved, if midnight passes and Ashby's other trip was that day's.
- **Should a next box be expected on a day that's gone?** It's loaded for March 8, and nobody marks that trip. On March 11, the delivered job's page says "The next box is expected on Mon, Mar 8", and Standing has that day too.
- **Should correcting a reader reach a next job that's already made?** After a correction on the delivered job, the next job and Standing keep the wrong name. The form does say so.
- **Should names that only look alike be refused?** Dai could take "pia" with a Cyrillic "а", or backward behind a direction override, so his steps would read as Pia's.

### Tried, with no fault found
- **Access:** the main screens and queries as a visitor, a driver and depot staff, looking for readers' names and email addresses. Inviting an address that's in use, accepting an invitation while disabled, and signing in as Pia over a disabled driver's open form.
- **Canceling a stretch:** lists that were reversed, doubled, partial or empty, eight yeses at once, the same yes after a kill and a restart, mistyped years, and Back during the question. Trips at 23:59 and 00:00, with the depot in Auckland and the browser in Honolulu.
- **Forms:** editing or canceling a trip that someone else moves, saving with no signal, a reload, and a session that ends partway through.
- **Odd input:** accents, ß, emoji and invisible characters in names, the limits on dates and times, and absurd pages of Promises. A data file that's cut short, or a misspelled TZ, stops the start with a clear message.
- **Size:** with 700 trips and 2,000 standing promises, the queries for the board, Van, Stops, Promises and Standing each took under 0.2 s. The board took 4.5 s to open in Chromium, and canceling every trip took 0.3 s.
