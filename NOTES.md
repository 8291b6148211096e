# Notes

## Open questions
None.

## Rules that must always hold
Who may see and do what:
- Only people whom a coordinator has invited can sign in. They all see the stops, the trips, the jobs, each job's history and the list of standing promises. A visitor sees none of those.
- **Drivers** record, edit and withdraw promises, choose how often they're for, mark trips departed, and confirm deliveries. Any driver may act on any trip.
- **Depot staff** claim jobs, prepare them and load them. Nobody claims a job in someone else's name, or one that someone else holds. Only its holder or a coordinator prepares or releases a claimed job, but anyone at the depot can load a prepared one, unload it, or take it back for more work.
- **Coordinators** enter the stops and trips, manage people, and may cover for anyone. Only they see email addresses.
- Depot staff never see which reader a promise is for, and searching for a reader leaves no trace of them in the browser.
- Nobody who is disabled or made a driver is left holding a job. Each that they hold becomes unclaimed, with one line of history saying that the coordinator released it, and no other job changes. Enabling them gives nothing back, and moving between depot staff and coordinator releases nothing.
- No rename or invitation gives someone a name that another account has, whether that's active, invited or disabled. The field says so, and nothing is changed or mailed.

Deadlines:
- A job's deadline is the next departure that visits its stop. It's stranded if there is none.
- The wait if it's missed is the number of calendar days from that departure to the following one that visits its stop, so a second visit on the same day is a wait of 0 days.
- The depot's work is ordered by next departure, then by the longest wait, and then oldest first. A job with no following trip goes first under its departure. Stranded jobs go last, and the top of the board warns of them.
- A trip that nobody has marked departed counts until its day ends. After that it's nobody's deadline and takes no more jobs, though a job that's on it isn't stranded. The board asks for it to be marked departed, moved or canceled, and counts the jobs on it.
- A job can be loaded for a later trip than its deadline, and then hasn't missed the sooner one. The board says that a trip goes sooner.

Trips:
- There's one van, so two trips can't leave in the same minute.
- A trip that has been marked departed is never changed, canceled or called back, and nobody loads a job onto it.
- No trip is marked departed while it leaves behind a job that the driver's question didn't count. The question counts each job for the trip's stops that stays behind, even one that's loaded for another trip that hasn't departed, and gives the wait from this trip to the next. For a trip whose day is over, it leaves out promises made after that was due. If another such job has come up since, the yes marks nothing, records no miss, and says that what's staying behind has changed. A job that's been loaded on this trip or withdrawn meanwhile doesn't stop the yes, and nor does one that this departure makes.
- No trip is canceled that the coordinator wasn't shown, and the trips of a stretch of days are canceled all together or not at all. If one on those days has been edited, canceled, marked departed, added or moved there since the question, the yes cancels nothing and says that the timetable has changed. Nothing else stops it.
- A trip is never saved while a stop is typed but not picked. While "Add a stop…" holds anything but spaces, Save leaves the form as it was, and that field says to pick the stop or clear it.
- A stop that a trip or a promise uses isn't removed.

Jobs:
- A job is claimed, prepared, loaded and delivered in that order, and skips none of them. It's only delivered from a trip that has departed.
- A job is only ever on a trip that visits its stop. Canceling a trip, or dropping one of its stops, puts the jobs concerned back to prepared, so none is lost.
- A job is only loaded on the trip that its button was for, and not if that has been moved to another day or time since the screen showed it. On Van, Load under a trip that can still take jobs is for that trip. Anywhere else it's for the job's deadline. The job's menu has whichever of its next two visits that leaves.
- A promise is reworded, moved or withdrawn only while it waits at the depot, and keeps the time when it was recorded. If it's reworded or moved once it's prepared, it's unclaimed again.
- No promise is ever deleted. Each change to a job adds a line to its history, which is never rewritten.

Standing promises:
- A promise is for once, or is *standing*: for every visit, or every 2nd, 3rd or 4th. Each box is a job of its own, and the choice belongs to the whole promise.
- A promise never has two jobs that are waiting or on board at once.
- A standing promise is never forgotten: the delivery, departure or choice that makes its next job due also makes that job. For every Nth visit, it's due when the latest job is delivered, and N − 1 trips to its stop that are later in the timetable than the one that delivered it have been marked departed.
- A job that was withdrawn by undoing the delivery before it is never reopened.

## Other rules that people will notice
Trips:
- A trip needs at least one stop, lists each once, and is planned for today or up to two years ahead. Repeating it adds up to 26 separate trips, 1 to 12 weeks apart, or none if any is refused.
- A trip can't be marked departed before its day, but can be afterward.
- A stretch of days to cancel includes its first and last, by the depot's calendar. They may be the same day or in the past. A last day before the first is refused at that field, and if there's nothing to cancel the form says so.
- The question about a stretch names a stop if it would have no coming trip, before those days or after, even if it has no job waiting or has no coming trip already. After a no or a refusal, the form keeps its days. After a yes, the page says how many trips were canceled, and trips can still be added on those days.
- A yes has to fit in the server's 2 MB for a request, which is about 6,000 trips of six stops, or for a departure 55,000 jobs that stay behind. A larger one is refused whole.

Jobs:
- A job has missed a trip if it was promised before that trip was due to leave, and was still waiting when it was marked departed. Being brought back undelivered counts too, and the job is then ready to load again.
- A delivery can be undone, which leaves the job on the trip that it was on. If the promise's next job has been made, that's withdrawn with a line of history, and the one on board is the latest again. Unless that next job is unclaimed, the undo is refused and says why, even if the promise is now for once. If it's withdrawn, the refusal says to reopen it first.
- A withdrawn job can be reopened if it's its promise's latest. Withdrawing the latest pauses a standing promise, and reopening it resumes it. There's no pause between jobs, since a promise can be set to once and back.
- Who a promise is for can be corrected at any stage. That adds no line to its history, which depot staff can read.

Standing promises:
- How often can be changed from any of a promise's jobs, at any stage. That adds one line to the job that was then the latest, and alters no stage. Setting it to once leaves its jobs alone, and no more are made.
- A next job is unclaimed, and copies the stop, title, note and reader that the latest has then. Its first line of history says that it repeats an earlier job, and names whoever made it due. It counts as promised at that moment, and hasn't missed the trip whose departure made it. Editing one job leaves the others alone.
- A standing promise's job says how often wherever it's listed. A job's page links to the job before and the job after, and one that an undo withdrew isn't the job after any.
- On the van and on its page, a standing promise's latest delivery says when the next box is expected, that no trip is planned for it, or that the promise is paused. The day is the next job's deadline, or its trip if it's loaded. If it isn't made yet, it's the deadline that it would get if every coming trip ran, which leaves out an unmarked trip whose day is over.
- The list of standing promises goes by their latest job's stop, and then by when they were first recorded. Each appears once, with its latest job's title and reader, how often, and its expected day or that it's paused.

Names:
- Two names are the same if they differ only in capitals, invisible characters, white space at the ends, or the amount or kind of it between words.
- A person's, stop's or trip's name or a promise's title is refused if it has nothing visible, as an empty one is. A joiner inside a real name is kept.
- People may restyle their own name. An invitation may be sent again under its name, and withdrawing it frees the name.
- A coordinator who is added at startup gets the first free name of "Coordinator", "Coordinator 2" and so on.

Screens:
- The van's screen has today's trips, earlier ones that aren't finished, and the next to leave. The timetable shows the ten latest trips that have departed.
- A day is shown with its year, unless that's the year in which the page was opened. Where two coming trips to a job's stop share a day, its load choices, the notice afterward and "On another trip" give the time too.
- A reload or Back forgets what's typed in the search on Promises. Its filter, order and page stay in the address.
- A button starts the second in which it ignores taps if it's new, moved or reworded, or if a dialog, menu or notice that covered it goes. An ignored tap isn't acted on later, even if the finger is still down. A job's menu takes a tap as soon as it's opened, since it never opens under the finger, but waits if a change then moves or rewords it.
- A field's refusal looks like an error, and not like a hint.
- Saving needs a connection. With no signal, what was typed stays in the open form, to be sent again.
- Escape, or a tap beside a form, asks before it throws away what was typed. Cancel doesn't ask.

What an earlier release saved:
- Its promises are for once, and a claim that it left with someone who is disabled or a driver stays until a coordinator releases it. A shared or invisible name that it let in may stay while the rest is edited, and can be corrected wherever a change is allowed. People who share one may still restyle it or be invited again, and a standing promise's next job copies such a title.
