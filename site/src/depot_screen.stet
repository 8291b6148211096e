// The depot's board: each coming departure with the jobs that are due on it, and then those that no
// trip will take.
import icons { Icon }
import locale
import time { Date }
import widgets/relative_time { RelativeTime }
import ../../src/board { Board, Deadline }
import ../../src/jobs { ListedJob }
import ./dates { DateStamp }
import ./job_row { JobRow, Wait }
import ./layout { Shell }

table Filter | label: Str {
  everything | "All"
  unclaimed  | "Unclaimed"
  mine       | "Mine"
}

fn Filter.shows(self, listed: ListedJob) -> Bool {
  match self {
    :everything => true
    :unclaimed => listed.job.stage is :open
    :mine => listed.is_mine
  }
}

view DepotScreen(edit show: Filter = :everything) at "/depot" in Shell {
  live work = await Server.board.show()

  <title>"Depot"</title>
  <header>
    <hgroup>
      <h1>"At the depot"</h1>
      <p>"{locale.date(@work.today, :full)}. Soonest departure first, then the longest wait."</p>
    </hgroup>
    <div class="segmented" role="group" aria-label="Jobs to show">
      for filter in Filter.all key filter {
        <button aria-pressed={filter == @show} on.click={@show = filter}>{filter.label}</button>
      }
    </div>
  </header>
  <Totals work={@work}/>
  <Warnings work={@work}/>
  if not @work.has_stops {
    <p class="empty">
      <span>
        "To begin, a coordinator adds the "
        <a href="/stops">"stops"</a>
        ", and then the trips that visit them."
      </span>
    </p>
  } else if @work.deadlines.is_empty() and @work.stranded.is_empty() {
    <p class="empty">"Nothing is waiting. New promises appear here as the driver records them."</p>
  }
  for deadline in @work.deadlines key deadline.listed.trip.id {
    <DeadlineCard deadline={deadline} today={@work.today} filter={@show}/>
  }
  if not @work.stranded.is_empty() { <StrandedCard stranded={@work.stranded} filter={@show}/> }
}

view Totals(work: Board) {
  live waiting = work.deadlines.flat_map(deadline => deadline.waiting) + work.stranded

  <dl class="stats">
    <div><dt>"Unclaimed"</dt><dd>"{@waiting.count(it => it.job.stage is :open)}"</dd></div>
    <div>
      <dt>"Being prepared"</dt><dd>"{@waiting.count(it => it.job.stage is :claimed(_))}"</dd>
    </div>
    <div><dt>"Ready to load"</dt><dd>"{@waiting.count(it => it.job.stage is :prepared)}"</dd></div>
    <div><dt>"On board"</dt><dd>"{work.deadlines.sum(it => it.on_board.size)}"</dd></div>
  </dl>
}

view Warnings(work: Board) {
  for lapsed in work.lapsed key lapsed.trip.id {
    <p class="alert warning">
      <Icon name={icons.clock_alert}/>
      <span>
        "{lapsed.trip.plan.name} on {dates.day(lapsed.trip.plan.date)} was never marked departed, and has {lapsed.on_board.with_noun("job", "jobs")} on board. "
        "The driver can "
        <a href="/van">"mark it"</a>
        ", or a coordinator can "
        <a href="/trips">"move or cancel it"</a> "."
      </span>
    </p>
  }
  if not work.stranded.is_empty() {
    villages = Map.of(work.stranded, it => (it.stop_name, true)).keys().sorted()
    <p class="alert danger">
      <Icon name={icons.map_pin_off}/>
      <span>
        <a href="#stranded">"{work.stranded.size.with_noun("job is", "jobs are")} stranded"</a>
        ". No coming trip visits {locale.list(villages, list_type: :disjunction)}."
      </span>
    </p>
  }
}

view DeadlineCard(deadline: Deadline, today: Date, filter: Filter) {
  live plan = deadline.listed.trip.plan
  live total = deadline.waiting.size + deadline.on_board.size

  <article class="card trip-card">
    <header>
      <DateStamp date={@plan.date}/>
      <hgroup>
        <h2>"{@plan.name}, {dates.leaving(@plan.date, @plan.time, today)}"</h2>
        <p>
          if @plan.date == today {
            <b>"Due out " <RelativeTime at={deadline.leaves_at}/></b> " · "
          }
          {deadline.listed.stop_names.join(" → ")}
        </p>
      </hgroup>
      <label class="loading">
        "{deadline.on_board.size} of {@total} on board"
        <progress value={deadline.on_board.size} max={@total}></progress>
      </label>
    </header>
    <WaitingJobs waiting={deadline.waiting} filter={filter}/>
    if filter is :everything and not deadline.on_board.is_empty() {
      <ul class="jobs settled" aria-label="On board">
        for listed in deadline.on_board key listed.job.id {
          <JobRow listed={listed}>
            if listed.visits.next is some(next) and next.trip_id != deadline.listed.trip.id {
              <span class="badge warning">"A trip goes sooner, on {dates.short(next.date)}"</span>
            }
          </JobRow>
        }
      </ul>
    }
  </article>
}

view StrandedCard(stranded: List<ListedJob>, filter: Filter) {
  <article class="card trip-card" id="stranded">
    <header>
      <Icon name={icons.map_pin_off} class="danger"/>
      <hgroup>
        <h2>"Stranded"</h2>
        <p>"These get a deadline as soon as a trip to their stop is planned."</p>
      </hgroup>
      <a class="button" href="/trips">"See the trips"</a>
    </header>
    <WaitingJobs waiting={stranded} filter={filter}/>
  </article>
}

view WaitingJobs(waiting: List<ListedJob>, filter: Filter) {
  live shown = waiting.filter(listed => filter.shows(listed))

  <ul class="jobs waiting" tabindex="-1">
    for listed in @shown key listed.job.id {
      <JobRow listed={listed}><Wait visits={listed.visits}/></JobRow>
    }
    if @shown.is_empty() and filter is not :everything {
      <li class="job muted">"None of these match the filter."</li>
    }
  </ul>
}
