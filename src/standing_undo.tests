// Undoing the delivery of a standing promise, and the links between its jobs.
import tasks
import test_tabs { css }
import server/scenarios
import ../share/stage { Step }
import ./main { play }
import ./promises { Story }
import ./service { look_and_click, refusal, set_frequency }
import ./standing_scene { StandingScene, mysteries_on_board }

with scenarios, test_tabs

fn stories(scene: StandingScene) -> List<Story> {
  scene.job_ids().map(id => scene.service.driver.send(Server.promises.story(id)))
}

// Returns what the driver is told, having checked that nothing has changed.
fn refused(scene: StandingScene, id: Str, step: Step) -> Text {
  before = stories(scene)
  told = refusal(scene.service.driver, scene.service.stepping(id, step))
  expect stories(scene) == before
  told
}

const for_good =
  "This job was withdrawn by undoing the delivery before it, so it can't be reopened."

test "an undo withdraws the next job for good, but only if it's unclaimed" {
  play(() => {
    scene = mysteries_on_board(:every_visit)
    StandingScene { service, first, trips } = scene
    for step in [Step.deliver, :undeliver] { scene.drive(first, step) }
    second = scene.job_ids()[1]
    expect service.job(first).job.stage == :loaded(trips[0].id)
    expect service.job(second).job.stage is :withdrawn and service.job(second).steps.is_empty()
    expect scene.service.happenings(second) == [:repeated, :called_off]
    expect refused(scene, second, :reopen) == for_good

    scene.drive(first, :deliver)
    [_, _, third] = scene.job_ids() else panic("there's exactly one more job")
    expect scene.is_fresh(third, 8) and refused(scene, second, :reopen) == for_good
    service.pia.send(service.stepping(third, :take_on))
    expect refused(scene, first, :undeliver)
      == "pia has claimed the next job, so this delivery can't be undone."
    service.pia.send(service.stepping(third, :release))
    scene.drive(first, :undeliver)
    expect service.job(third).job.stage is :withdrawn

    // They stay withdrawn even when the promise has no other job.
    for step in [Step.bring_back, :withdraw] { scene.drive(first, step) }
    expect [second, third].all(id => refused(scene, id, :reopen) == for_good)
    scene.drive(first, :reopen)
  })
}

test "an undo says why it's refused at each stage of the next job, even if the promise is for once" {
  play(() => {
    scene = mysteries_on_board(:every_visit)
    StandingScene { service, first, trips } = scene
    scene.drive(first, :deliver)
    second = scene.job_ids()[1]
    set_frequency(service.driver, first, each(:once, :every_visit))
    scene.drive(second, :withdraw)
    expect refused(scene, first, :undeliver)
      == "The next job is withdrawn. Reopen it to undo this delivery."
    scene.drive(second, :reopen)
    service.prepare(second)
    expect refused(scene, first, :undeliver).starts_with("The next job has been prepared, so")
    service.pia.send(service.loading(second, trips[1]))
    expect refused(scene, first, :undeliver).starts_with("The next job is on board, so")
    scene.next_week(1)
    scene.drive(second, :deliver)
    expect refused(scene, first, :undeliver).starts_with("The next job has been delivered, so")
  })
}

test "while a delivery is undone no job is due, and confirming it again counts the trips since" {
  play(() => {
    scene = mysteries_on_board(:every_second)
    for step in [Step.deliver, :undeliver] { scene.drive(scene.first, step) }
    scene.next_week(1)
    expect scene.job_ids().size == 1
    scene.drive(scene.first, :deliver)
    expect scene.is_fresh(scene.job_ids()[1], 15)
  })
}

test "if an undo races a claim of the next job, just one of them is saved" {
  play(() => {
    scene = mysteries_on_board(:every_visit)
    StandingScene { service, first, .. } = scene
    scene.drive(first, :deliver)
    second = scene.job_ids()[1]
    racers = [
      (service.driver, service.stepping(first, :undeliver)),
      (service.pia, service.stepping(second, :take_on)),
    ]
    told = simulate(only: [], () => tasks.map_index(2, i => refusal(racers[i].0, racers[i].1)))
    stages = (service.job(first).job.stage, service.job(second).job.stage)
    expect (told[0] == "") != (told[1] == "")
    expect if told[0] == "" {
      stages is (:loaded(_), :withdrawn)
    } else {
      stages is (:delivered(_), :claimed(_))
    }
  })
}

test "a job's page links to the jobs before and after it, and says why an undo is refused" {
  play(() => {
    scene = mysteries_on_board(:every_visit)
    for step in [Step.deliver, :undeliver, :deliver] { scene.drive(scene.first, step) }
    [first, called_off, third] = scene.job_ids() else panic("there are three jobs")
    scene.service.prepare(third)
    tab = scene.service.driver.open_tab("/promises/{called_off}")
    expect tab.texts(css(".history span")) == [
      "It repeats an earlier job, and dai made it due",
      "dai undid the delivery before it, which withdrew it for good",
    ]
    expect not tab.is_visible("More: Mysteries") and not tab.is_visible("Job after")

    tab.click("Job before")
    expect tab.address() == "/promises/{first}" and not tab.is_visible("Job before")
    for button in ["More: Mysteries", "Undo delivery"] { look_and_click(tab, button) }
    expect tab.is_visible("The next job has been prepared, so this delivery can't be undone.")
    tab.click("Job after")
    expect tab.address() == "/promises/{third}" and not tab.is_visible("Job after")
    expect tab.attribute("Job before", "href") == "/promises/{first}"
  })
}
