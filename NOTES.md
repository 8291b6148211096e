# Notes

## Open questions
None.

## Rules that must always hold
Who may see and do what:
- Only people whom a coordinator has invited can sign in. A visitor sees no stop, trip or job.
- Everyone who is signed in sees the stops, the trips, the jobs and each job's history.
- **Drivers** record, edit and withdraw promises, choose how often they repeat, mark trips departed, and confirm deliveries.
- **Depot staff** claim jobs, prepare them and load them.
- **Coordinators** enter the stops and trips, manage people, and may cover for anyone.
- Depot staff never see which reader a promise is for, even a standing one. Only coordinators see email addresses.
- Searching for a reader leaves no trace of them in the browser.
- No rename or invitation gives two people the same name.

Deadlines:
- A job's deadline is the next departure that visits its stop. It's stranded if there is none.
- The wait if it's missed is the number of days from that departure to the following one that visits its stop.
- The depot's work is ordered by next departure, and then by the longest wait. A job with no following trip goes first under its departure. Stranded jobs go last.
- A trip that nobody has marked departed counts until its day ends. A job that's loaded on it isn't stranded afterward.
- A job that's loaded for a later trip hasn't missed a sooner one.

Jobs and trips:
- There's one van, so two trips can't leave in the same minute.
- Nobody loads a job onto a trip that has been marked departed.
- No trip is marked departed while it leaves behind a job that the question didn't count.
- A trip that has departed is never changed, canceled or called back.
- The trips of a stretch of days are canceled all together or not at all.
- No trip is canceled that the coordinator wasn't shown.
- No job is lost, or left on a trip that's been canceled.
- A trip is never saved while a stop is typed but not picked.
- A job is only ever on a trip that visits its stop.
- A job is only loaded on the trip that its button was for.
- A job is claimed, prepared, loaded and delivered in that order, and skips none of them.
- Nobody claims a job in someone else's name, or one that someone else holds.
- Only its holder or a coordinator prepares or releases a claimed job.
- Nobody who is disabled or made a driver is left holding a job.
- A job is only delivered from a trip that has departed.
- A promise is reworded, moved or withdrawn only while it waits at the depot, and keeps the time when it was recorded.
- No promise is ever deleted. Each change to a job adds a line to its history, which is never rewritten.
- A stop that a trip or a promise uses isn't removed.

Standing promises:
- A promise is for once, or is *standing*: for every visit, or every 2nd, 3rd or 4th. Each box is a job of its own, and the choice belongs to the whole promise.
- A promise never has two jobs that are waiting or on board at once.
- For every Nth visit, the next job is due when the latest is delivered, and N − 1 trips to its stop that are later in the timetable than the one that delivered it have been marked departed.
- A standing promise is never forgotten: the delivery, departure or choice that makes its next job due also makes that job.
- A job that was withdrawn by undoing the delivery before it is never reopened.

## Other rules that people will notice
- Jobs with the same departure and the same wait go oldest first.
- The top of the board warns of stranded jobs.
- Once an unmarked trip's day is over, it's nobody's deadline and takes no more jobs. The board asks for it to be marked departed, moved or canceled, and counts the jobs on it.
- Any driver may act on any trip.
- A wait counts calendar days, so a second visit on the same day is a wait of 0 days.
- Anyone at the depot can load a prepared job, unload it, or take it back for more work.
- As someone is disabled or made a driver, each job that they hold becomes unclaimed, with one line of history saying that the coordinator released it. Their other jobs are untouched, and enabling them gives nothing back. Moving between depot staff and coordinator releases nothing.
- A claim that an earlier release left with such a person stays until a coordinator releases it.
- A load is refused if its trip has been moved to another day or time since the screen showed it.
- On Van, Load under a trip that can still take jobs is for that trip. Anywhere else it's for the job's deadline. The job's menu has whichever of its next two visits that leaves.
- Where two coming trips to a job's stop share a day, its load choices, the notice afterward and "On another trip" give the time too. A trip that has its day to itself is named by the day alone.
- A job can be loaded for a later trip than its deadline. The board then says that a trip goes sooner.
- A trip can't be marked departed before its day, but can be afterward.
- A job has missed a trip if it was promised before that trip was due to leave, and was still at the depot when it was marked departed. Being brought back undelivered counts too, and the job is then ready to load again.
- A delivery can be undone, which leaves the job on the trip that it was on. If the promise's next job has been made, that's withdrawn with a line of history, and the one on board is the latest again. Unless that next job is unclaimed, the undo is refused and says why, even if the promise is now for once. If it's withdrawn, the refusal says to reopen it first.
- If a prepared promise is reworded or moved, it's unclaimed again. A withdrawn job can be reopened if it's its promise's latest.
- Who a promise is for can be corrected at any stage. That adds no line to its history, which depot staff can read.
- How often can be changed from any of a promise's jobs, at any stage. That adds one line to the job that was then the latest, and alters no stage. Setting it to once ends the repeats, and leaves its jobs alone. Promises that an earlier release saved are for once.
- A next job is unclaimed, and copies the stop, title, note and reader that the latest has then. Its first line of history says that it repeats an earlier job, and names whoever made it due. It counts as promised at that moment, and hasn't missed the trip whose departure made it. Editing one job leaves the others alone.
- Withdrawing the latest job pauses a standing promise, and reopening it resumes it. There's no pause between jobs, since a promise can be set to once and back.
- A standing promise's job says how often wherever it's listed. A job's page links to the job before and the job after, and one that an undo withdrew isn't the job after any.
- On the van and on its page, a standing promise's latest delivery says when the next box is expected, that no trip is planned for it, or that the promise is paused. The day is the next job's deadline, or its trip if it's loaded. If it isn't made yet, it's the deadline that it would get if every coming trip ran, which leaves out an unmarked trip whose day is over.
- Everyone who is signed in has the list of standing promises, by their latest job's stop and then by when they were first recorded. Each appears once, with its latest job's title and reader, how often, and its expected day or that it's paused.
- Canceling a trip, or dropping one of its stops, puts the jobs concerned back to prepared.
- On Trips, a coordinator can cancel the trips from a first day to a last. Both are included, by the depot's calendar, and they may be the same day or in the past. Trips that have departed stay, and aren't listed. A last day before the first is refused at that field, and if there's nothing to cancel the form says so.
- One question comes first. It lists the trips in timetable order, counts the jobs on board, and names each of their stops that would then have no coming trip, before those days or after. That includes a stop with no job waiting, and one that has no coming trip already.
- The yes cancels nothing, and says that the timetable has changed, unless the trips on those days are still just as they were listed. So one that's been edited, canceled, marked departed, added or moved there stops it. Nothing else does, even if the question's warnings are out of date. After that or a no, the form keeps its days.
- Afterward the page says how many trips were canceled. The days aren't closed, so trips can still be added on them.
- A yes has to fit in the server's 2 MB for a request, which is about 6,000 trips of six stops, or for a departure 55,000 jobs that stay behind. A larger one is refused whole.
- A trip needs at least one stop, lists each once, and is planned for today or up to two years ahead. Repeating it adds up to 26 separate trips, 1 to 12 weeks apart, or none if any is refused.
- While "Add a stop…" holds anything but spaces, Save saves nothing. The form stays as it was, and that field says to pick the stop or clear it.
- A day is shown with its year, unless that's the year in which the page was opened.
- Two names are the same if they differ only in capitals, invisible characters, white space at the ends, or the amount or kind of it between words.
- A name is refused if another account has it, whether that's active, invited or disabled. The field says so, and nothing is changed or mailed. Withdrawing an invitation frees its name.
- People may restyle their own name, and an invitation may be sent again under its name, even if an earlier release let someone else share it.
- A coordinator who is added at startup gets the first free name of "Coordinator", "Coordinator 2" and so on.
- A stop isn't given a name that another stop has.
- A person's, stop's or trip's name or a promise's title is refused if it has nothing visible, as an empty one is. A joiner inside a real name is kept.
- A name that an earlier release saved may stay while the rest is edited, and can be corrected. As with any other change, that isn't so for a trip that has departed, or a promise that isn't waiting at the depot. A standing promise's next job copies such a title too.
- A driver who is leaving is shown each job for the trip's stops that stays behind, even one that's loaded for another trip that hasn't departed, and the wait from this trip to the next. For a trip whose day is over, that leaves out promises made after it was due.
- If the driver's yes would leave behind such a job that the question didn't count, it marks nothing, records no miss, and says that what's staying behind has changed. Asking again counts that job. One that's been loaded on this trip or withdrawn meanwhile doesn't stop the yes, and nor does a job that this departure makes.
- The van's screen has today's trips, earlier ones that aren't finished, and the next to leave. The timetable shows the ten latest trips that have departed.
- A reload or Back forgets what's typed in the search on Promises. Its filter, order and page stay in the address.
- A tap that's ignored in a button's first second isn't acted on later, even if the finger is still down. A button is brought to a place if it's new, moved or reworded, or if a dialog, menu or notice that covered it goes.
- A job's menu takes a tap as soon as it's opened, since it never opens under the finger. It waits its second if a change then moves or rewords it.
- A field's refusal looks like an error, and not like a hint.
- Saving needs a connection. With no signal, what was typed stays in the open form, to be sent again.
- Escape, or a tap beside a form, asks before it throws away what was typed. Cancel doesn't ask.
