// A tap may be meant for whatever was there a moment ago. So when a change on the screen brings a
// question's yes or a job's button to a place, it's *settling* for a second, and takes no tap or
// click. Only the browser knows where things are, so this watches the page itself.
import browser
import page { Rect }

const settling_time = 1s

// Where a control was in the window, and what it said.
data Sighting { control: Element, box: Rect, label: Text }

// These are as of the last change. A cover is anything that's drawn over the page.
var rows: List<Element> = []
var yeses: List<Element> = []
var covers: List<(Element, Rect)> = []
var changes = 0

// These are as of the last change or scroll.
var sightings: List<Sighting> = []

var is_press_stray = false

pub fn watch() {
  MutationObserver(_ => note_change()).observe(
    document,
    child_list: true,
    character_data: true,
    attribute_filter: ["class", "style", "open"],
    subtree: true,
  )
  window.on_resize(_ => note_change())
  window.on_scroll(_ => note_scroll(), capture: true)
  window.on_pointerdown(event => note_press(event), capture: true)
  window.on_mousedown(event => ignore_if_stray(event), capture: true)  // It would take the focus.
  window.on_click(event => ignore_if_stray(event), capture: true)
  note_change()
}

// ## Presses

fn is_on_settling(event: Event) -> Bool {
  event.target_element?.closest("[data-settling]") is not none
}

fn note_press(event: Event) {
  @is_press_stray = is_on_settling(event)  // It stays so, however long it's held.
  @sightings = look()  // A scroll's event may not come until after the change that this makes.
}

// A key's click has no `detail`. It goes to the focus, and not to a place.
fn ignore_if_stray(event: MouseEvent) {
  if event.detail > 0 and (@is_press_stray or is_on_settling(event)) {
    event.prevent_default()
    event.stop_immediate_propagation()
  }
}

// ## Changes

fn note_change() {
  @rows = document.query_selector_all(".job-buttons")
  @yeses = document.query_selector_all("dialog.confirm :is(.primary, .danger)")
  now = look()
  bared = @covers.filter(cover => not cover.0.is_connected).map(cover => cover.1)
  arrived = now.filter(it => has_arrived(it, bared)).map(it => it.control)
  if not arrived.is_empty() {
    settle(arrived)
    show_change()
  }

  // A screen with nothing to guard isn't measured, so its scenes don't need Chromium.
  @covers = if now.is_empty() { [] } else { find_covers() }
  @sightings = now
}

action show_change() {
  restart if running

  _ = await Window.next_frame()
}

// Back draws a screen and then scrolls it, all before it's shown. That's part of the change.
fn note_scroll() {
  now = look()
  if show_change.running {
    settle(now.map(it => it.control).filter(control => last_sighting(control) is none))
  }

  @sightings = now
}

fn last_sighting(control: Element) -> Sighting? {
  @sightings.first_where(it => it.control == control)
}

// `bared` is where the covers were that have just gone.
fn has_arrived(now: Sighting, bared: [Rect]) -> Bool {
  // A menu opens beside the finger that asked for it, and never under it.
  was = last_sighting(now.control) else return not is_menu(now.control)
  was.label != now.label
    or (was.box.x - now.box.x).abs() >= 1.0
    or (was.box.y - now.box.y).abs() >= 1.0
    or bared.any(box => box.overlaps(now.box))
}

action settle(controls: List<Element>) {
  overlap if running

  @changes += 1
  change = "{@changes}"
  for control in controls {
    control.dataset.settling = change
    control.aria_disabled = "true"
  }

  await sleep(settling_time)

  // One that a later change has moved again is left for that one.
  for control in controls.filter(it => it.dataset.settling == change) {
    control.remove_attribute("data-settling")
    control.aria_disabled = none
  }
}

// ## Measuring

fn look() -> List<Sighting> {
  var found =
    @yeses.map(yes => Sighting { control: yes, box: box_of(yes), label: yes.text_content })
  for row in rows_near_window() {
    for control in row.query_selector_all(":scope > button, [role=menu]") {
      box = box_of(if is_menu(control) { row } else { control })  // A menu goes where its row does.
      found.push(Sighting { control, box, label: control.text_content })
    }
  }

  found
}

// A board may have thousands of jobs. They run down the page, so few have to be measured.
fn rows_near_window() -> List<Element> {
  first = @rows.partition_point(row => box_of(row).y < -F64(window.inner_height))
  end = @rows.partition_point(row => box_of(row).y < 2.0 * F64(window.inner_height))
  @rows[first..end]
}

fn find_covers() -> List<(Element, Rect)> {
  found = document.query_selector_all("dialog, .floating-panel, .toast, #notices")
  found.map(cover => (cover, box_of(cover)))
}

fn is_menu(control: Element) -> Bool { control.role == "menu" }

fn box_of(element: Element) -> Rect {
  box = element.get_bounding_client_rect()
  Rect { x: box.x, y: box.y, width: box.width, height: box.height }
}
