// A plain model of the service, written from SPEC.md and NOTES.md. It calls none of the app's code,
// so that a slip there isn't made here too. long_run.tests compares the two.

pub type Person = coordinator | dai | pia | omar
pub type Village = ashby | brook | carr | dale

// Times are in hours from the start of March 1.
pub data Outing {
  hour: Int,
  route: List<Village>,
  has_left: Bool = false,
  is_canceled: Bool = false,
}

// A trip is known by its place in `trips`, and a job by its place in `jobs`.
pub type Progress = unclaimed | held(Person) | ready | aboard(Int) | handed_over(Int) | dropped

pub data Errand {
  village: Village,
  promised_hour: Int,
  progress: Progress = :unclaimed,
  misses: Int = 0,
  authors: List<Person>,  // of its lines of history
  promise: Int,
  is_called_off: Bool = false,
}

pub type Action =
  | promise(village: Village, visits_apart: Int)
  | set_frequency(job: Int, visits_apart: Int)
  | move_promise(job: Int, to: Village)
  | step(job: Int, name: Text)
  | load(job: Int, trip: Int)
  | add_trip(hour: Int, route: List<Village>)
  | replan(trip: Int, hour: Int, route: List<Village>)
  | cancel(trip: Int)
  | cancel_days(first: Int, last: Int)  // March 1 is day 0.
  | depart(trip: Int)                   // The question is asked and answered at once.
  | ask(trip: Int)
  | answer(trip: Int)                            // a yes to the last question that was asked of it
  | stand_down(whom: Person, is_disabled: Bool)  // or else made a driver, and then put back

// A promise is known by its place in `visits_apart`, which has 0 if it's for once.
pub data Model {
  hour: Int = 9,
  trips: List<Outing> = [],
  jobs: List<Errand> = [],
  visits_apart: List<Int> = [],
  counted: Map<Int, List<Int>> = Map(),  // the jobs in each trip's last question
}

pub type Forecast = on_day(Int) | unplanned | on_hold

pub fn day_of(hour: Int) -> Int { hour.floor_div(24) }

pub fn Progress.is_at_depot(self) -> Bool { self is :unclaimed | :held(_) | :ready }

// ## Changes

// Returns false, and changes nothing, if the action is refused.
pub fn Model.act(edit self, who: Person, action: Action) -> Bool {
  (drives, plans) = (who is :dai | :coordinator, who is :coordinator)
  match action {
    :promise(village, visits_apart) => {
      if not drives { return false }
      @jobs.push(Errand {
        village,
        promised_hour: @hour,
        authors: [who],
        promise: @visits_apart.size,
      })

      @visits_apart.push(visits_apart)
    }
    :set_frequency(job, visits_apart) => {
      if not drives { return false }
      promise = @jobs[job].promise
      if @visits_apart[promise] != visits_apart { @jobs[@latest(promise)].authors.push(who) }
      @visits_apart[promise] = visits_apart
    }
    :move_promise(job, to) => {
      if not drives { return false }
      if to == @jobs[job].village { return true }
      if not @jobs[job].progress.is_at_depot() { return false }
      @jobs[job].village = to
      @advance(
        job,
        who,
        if @jobs[job].progress is :ready { :unclaimed } else { @jobs[job].progress },
      )
    }
    :step(job, name) => {
      progress = @after_step(who, @jobs[job].progress, name) else return false
      if @jobs[job].is_called_off { return false }
      if name == "undeliver" and @job_after(job) is some(next) {
        if @jobs[next].progress is not :unclaimed { return false }
        @advance(next, who, :dropped)
        @jobs[next].is_called_off = true
      }

      if name == "bring_back" { @jobs[job].misses += 1 }
      @advance(job, who, progress)
    }
    :load(job, trip) => {
      if who is :dai or @jobs[job].progress is not :ready { return false }
      if not @visits(@jobs[job].village).has(trip) { return false }
      @advance(job, who, :aboard(trip))
    }
    :add_trip(hour, route) => {
      if not plans or day_of(hour) < day_of(@hour) or not @fits(none, hour, route) { return false }
      @trips.push(Outing { hour, route })
    }
    :replan(trip, hour, route) => {
      is_backdated = day_of(hour) < day_of(@hour) and day_of(hour) != day_of(@trips[trip].hour)
      if not plans or not @is_planned(trip) or is_backdated { return false }
      if not @fits(trip, hour, route) { return false }
      @trips[trip] = Outing { hour, route }
      @give_back(who, trip, kept: route)
    }
    :cancel(trip) => {
      if not plans or not @is_planned(trip) { return false }
      @trips[trip].is_canceled = true
      @give_back(who, trip, kept: [])
    }
    :cancel_days(first, last) => {
      chosen = @planned_between(first, last)
      if not plans or chosen.is_empty() { return false }
      for trip in chosen {
        @trips[trip].is_canceled = true
        @give_back(who, trip, kept: [])
      }
    }
    :depart(trip) => {
      Outing { hour, route, .. } = copy @trips[trip]
      if not drives or not @is_planned(trip) or day_of(hour) > day_of(@hour) { return false }
      @trips[trip].has_left = true
      for edit job in @jobs {
        if job.progress.is_at_depot() and route.has(job.village) and job.promised_hour < hour {
          job.misses += 1
          job.authors.push(who)
        }
      }
    }
    :ask(trip) => @counted[trip] = @all_left_behind(trip)
    :answer(trip) => {
      is_all_counted = @all_left_behind(trip).all(job => @counted.get(trip)?.has(job) == true)
      return is_all_counted and @act(who, :depart(trip))
    }
    :stand_down(whom, _) => {
      if not plans or whom == who { return false }
      for job in @jobs_where(it => it.progress == :held(whom)) { @advance(job, who, :unclaimed) }
    }
  }

  // Whatever was done, no standing promise is forgotten.
  for promise in 0..@visits_apart.size {
    if @is_due(promise) {
      village = @jobs[@latest(promise)].village
      @jobs.push(Errand { village, promised_hour: @hour, authors: [who], promise })
    }
  }

  true
}

fn Model.is_due(self, promise: Int) -> Bool {
  Errand { progress, village, .. } = @jobs[@latest(promise)]
  :handed_over(trip) = progress else return false
  since = @trips.count(it => it.has_left and it.route.has(village) and it.hour > @trips[trip].hour)
  @visits_apart[promise] > 0 and since >= @visits_apart[promise] - 1
}

pub fn Model.accepts(take self, who: Person, action: Action) -> Bool { @act(who, action) }

pub fn Model.after_step(self, who: Person, progress: Progress, name: Str) -> Progress? {
  (packs, drives) = (who is not :dai, who is :dai | :coordinator)
  match (name, progress) {
    ("take_on", :unclaimed) | ("unprepare", :ready) if packs => Progress.held(who)
    ("prepare", :held(holder)) if who == holder or who is :coordinator => Progress.ready
    ("release", :held(holder)) if who == holder or who is :coordinator => Progress.unclaimed
    ("unload", :aboard(trip)) if packs and not @trips[trip].has_left => Progress.ready
    ("deliver", :aboard(trip)) if drives and @trips[trip].has_left => Progress.handed_over(trip)
    ("bring_back", :aboard(trip)) if drives and @trips[trip].has_left => Progress.ready
    ("undeliver", :handed_over(trip)) if drives => Progress.aboard(trip)
    ("withdraw", _) if drives and progress.is_at_depot() => Progress.dropped
    ("reopen", :dropped) if drives => Progress.unclaimed
    else => none
  }
}

fn Model.advance(edit self, job: Int, who: Person, progress: Progress) {
  @jobs[job].progress = progress
  @jobs[job].authors.push(who)
}

fn Model.give_back(edit self, who: Person, trip: Int, kept: [Village]) {
  for job in @jobs_where(it => it.progress == :aboard(trip) and not kept.has(it.village)) {
    @advance(job, who, :ready)
  }
}

fn Model.fits(self, trip: Int?, hour: Int, route: [Village]) -> Bool {
  not route.is_empty()
    and route.all(village => route.count(it => it == village) == 1)
    and @timetable().all(other => other == trip or @trips[other].hour != hour)
}

// ## What the screens should show

pub fn Model.is_planned(self, trip: Int) -> Bool {
  not @trips[trip].has_left and not @trips[trip].is_canceled
}

pub fn Model.is_coming(self, trip: Int) -> Bool {
  @is_planned(trip) and day_of(@trips[trip].hour) >= day_of(@hour)
}

// Every trip that hasn't been canceled, soonest first.
pub fn Model.timetable(self) -> List<Int> {
  kept = List.filled_by(@trips.size, i => i).filter(trip => not @trips[trip].is_canceled)
  kept.sorted_by(trip => @trips[trip].hour)
}

pub fn Model.planned_between(self, first: Int, last: Int) -> List<Int> {
  @timetable().filter(trip => @is_planned(trip) and first <= day_of(@trips[trip].hour) <= last)
}

pub fn Model.visits(self, village: Village) -> List<Int> {
  @timetable().filter(trip => @is_coming(trip) and @trips[trip].route.has(village))
}

pub fn Model.extra_days(self, village: Village) -> Int? {
  [next, following, ..] = @visits(village) else return none
  day_of(@trips[following].hour) - day_of(@trips[next].hour)
}

// The days that a job's row has to give with a time.
pub fn Model.shared_days(self, job: Errand) -> List<Int> {
  days = @visits(job.village).map(trip => day_of(@trips[trip].hour))
  named: List<Int> = match job.progress {
    :ready => days[..min(2, days.size)]
    :aboard(trip) => [day_of(@trips[trip].hour)]
    else => []
  }

  named.filter(day => days.count(it => it == day) > 1)
}

// Oldest first.
pub fn Model.jobs_where(self, is_wanted: fn(Errand) -> Bool) -> List<Int> {
  List.filled_by(@jobs.size, i => i).filter(job => is_wanted(@jobs[job]))
}

// The waiting jobs whose deadline is this trip, or for none the stranded ones, in the order of
// work.
pub fn Model.due_on(self, trip: Int?) -> List<Int> {
  due = @jobs_where(it => it.progress.is_at_depot() and @visits(it.village).first() == trip)
  due.sorted_by(job => -(@extra_days(@jobs[job].village) else 1_000_000))
}

// The jobs for a village that would stay at the depot if this trip left now: those that are
// waiting, and then those on each other trip that hasn't left.
pub fn Model.left_behind(self, trip: Int, village: Village) -> List<Int> {
  if not @is_planned(trip) { return [] }
  others = @timetable().filter(other => other != trip and @is_planned(other))
  here = @jobs_where(it => it.progress.is_at_depot())
    + others.flat_map(other => @jobs_where(it => it.progress == :aboard(other)))
  here.filter(job => {
    @jobs[job].village == village
      and (@is_coming(trip) or @jobs[job].promised_hour < @trips[trip].hour)
  })
}

fn Model.all_left_behind(self, trip: Int) -> List<Int> {
  @trips[trip].route.flat_map(village => @left_behind(trip, village))
}

pub fn Model.days_after(self, trip: Int, village: Village) -> Int? {
  following = try @visits(village).first_where(other => @trips[other].hour > @trips[trip].hour)
  day_of(@trips[following].hour) - day_of(@trips[trip].hour)
}

fn Model.jobs_of(self, promise: Int) -> List<Int> {
  @jobs_where(it => it.promise == promise and not it.is_called_off)
}

pub fn Model.latest(self, promise: Int) -> Int {
  @jobs_of(promise).last() else panic("it has a job")
}

pub fn Model.job_after(self, job: Int) -> Int? {
  if @jobs[job].is_called_off { return none }
  @jobs_of(@jobs[job].promise).first_where(other => other > job)
}

pub fn Model.is_latest_delivery(self, job: Int) -> Bool {
  @jobs_of(@jobs[job].promise).last_where(other => @jobs[other].progress is :handed_over(_)) == job
}

// If the next job isn't made yet, this runs the coming trips until it is.
pub fn Model.forecast(take self, promise: Int) -> Forecast {
  loop {
    Errand { progress, village, .. } = copy @jobs[@latest(promise)]
    if progress is :dropped { return :on_hold }
    if progress is :aboard(trip) { return :on_day(day_of(@trips[trip].hour)) }
    next = @visits(village).first() else return :unplanned
    if progress.is_at_depot() { return :on_day(day_of(@trips[next].hour)) }
    @hour = @trips[next].hour
    if not @act(:dai, :depart(next)) { panic("a coming trip can leave on its day") }
  }
}

// Today's trips, earlier ones that aren't finished, and the next to leave.
pub fn Model.on_the_van(self) -> List<Int> {
  next = @timetable().first_where(trip => @is_coming(trip))
  @timetable().filter(trip => {
    days_ago = day_of(@hour) - day_of(@trips[trip].hour)
    is_unfinished = @is_planned(trip) or @jobs.any(it => it.progress == :aboard(trip))
    days_ago == 0 or (days_ago > 0 and is_unfinished) or trip == next
  })
}
