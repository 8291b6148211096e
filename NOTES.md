# Notes

## Open questions
The brief doesn't settle these. Each says what the app does for now.
- **Does a trip still count once its time has passed, if nobody marked it departed?** Yes, until its day ends, since vans run late. After that it's nobody's deadline and takes no more jobs, and the app asks for it to be marked departed, moved or canceled.
- **Where does a job go in the order if no trip follows its next one?** First among that departure's jobs, since the village would wait with no end in sight.
- **Where do stranded jobs go?** Last, since they have no departure, with a warning at the top of the board.
- **Is there more than one van?** The app assumes one, so two trips can't leave in the same minute, and any driver may act on any trip.
- **May the coordinator do the others' work?** Yes, since a small service needs cover.

## Rules that must always hold
Who may see and do what:
- Only people whom a coordinator has invited can sign in. A visitor sees no stop, trip or job.
- Everyone who is signed in sees the stops, the trips, the jobs and each job's history.
- **Drivers** record, edit and withdraw promises, mark trips departed, and confirm deliveries.
- **Depot staff** claim jobs, prepare them and load them.
- **Coordinators** enter the stops and trips, manage people, and may stand in for either of the others.
- Depot staff never see which reader a promise is for. Only coordinators see email addresses.

Deadlines:
- A job's deadline is the next departure that visits its stop. It's stranded if there is none.
- The wait if it's missed is the number of days from that departure to the following one that visits its stop.
- The depot's work is ordered by next departure, and then by the longest wait.

Jobs and trips:
- Nobody loads a job onto a trip that has been marked departed.
- A trip that has departed is never changed, canceled or called back.
- A job is only ever on a trip that visits its stop.
- A job is claimed, prepared, loaded and delivered in that order, and skips none of them.
- Nobody claims a job in someone else's name, or one that someone else holds.
- A job is only delivered from a trip that has departed.
- No promise is ever deleted, and its history is never rewritten.
- A stop that a trip or a promise uses isn't removed.

## Other rules that people will notice
