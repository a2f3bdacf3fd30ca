// Ignores a glove's bounce: a finger that comes down again just after it lifts, in about the same
// place. This hears each finger before the rest of the page does, so a bounce presses nothing.
//
// The mouse and the keys never bounce. The guards against a double click are in quick_press.stet.
import browser
import ./frame { Pixel }
import ./geometry { Point }
import ./gesture

const bounce_time = 400ms
const bounce_pixels = 40.0

// Where a finger meets the glass, which is also known in meters if it's on the map.
data Contact { pixel: Pixel, on_map: Point? }

// Whether one could be the other's bounce. Two on the map go by meters.
fn Contact.is_near(self, other: Contact) -> Bool {
  match (@on_map, other.on_map) {
    (some(here), some(there)) => gesture.is_same_place(here, there)
    else => @pixel.distance_to(other.pixel) <= bounce_pixels
  }
}

data Lift { place: Contact, time_stamp: F64 }

// A finger sends a pointer event, and then a touch event that doesn't say which pointer it's from.
// Once the browser has taken the finger to scroll with, it sends only the touch events.
type TouchSource = pointer(Int) | scroll

// Each lift stays here until its timer ends, so the earliest is first.
var timed_lifts: List<Lift> = []

// A busy page ends a timer late, and may only then hear of a touch that came in time. So those
// lifts are kept here, and judged by the events' time stamps.
var lifts_timed_late: List<Lift> = []

// Where each bounce came down, by its pointer. It stays after lifting, since its click comes later.
var bounces = Map<Int, Contact>()

var next_touch_source = TouchSource.scroll

pub fn is_bounce(pointer: Int) -> Bool { @bounces.has(pointer) }

pub fn listen() {
  window.on_pointerdown(event => come_down(event), capture: true)
  window.on_pointermove(event => slide(event), capture: true)
  window.on_pointerup(event => lift(event), capture: true)
  window.on_pointercancel(_ => @next_touch_source = :scroll, capture: true)
  window.on_touchstart(event => start_touch(event), capture: true)
  window.on_touchend(event => end_touch(event), capture: true)

  // A touch's end isn't heard if what it began on has gone, but its click still comes.
  window.on_click(event => if is_bounce(event.pointer_id) { drop(event) }, capture: true)
}

fn come_down(event: browser.PointerEvent) {
  @next_touch_source = :pointer(event.pointer_id)
  _ = @bounces.swap_remove(event.pointer_id)
  if event.pointer_type != "touch" { return }
  here = contact_of(event)
  if not lifts_just_before(event.time_stamp).any(lifted => here.is_near(lifted.place)) { return }
  @bounces[event.pointer_id] = here

  // The map has to follow it, in case it becomes a drag.
  if here.on_map is none { drop(event) }
}

// A bounce that slides away is a touch in its own right, and may have a bounce of its own.
fn slide(event: browser.PointerEvent) {
  start = @bounces.get(event.pointer_id) else return
  if not contact_of(event).is_near(start) { _ = @bounces.swap_remove(event.pointer_id) }
}

fn lift(event: browser.PointerEvent) {
  @next_touch_source = :pointer(event.pointer_id)
  if event.pointer_type == "touch" and not is_bounce(event.pointer_id) {
    time_lift(contact_of(event), event.time_stamp)
  }
}

// A bounce can still scroll a sheet, but can't push it shut.
fn start_touch(event: TouchEvent) {
  if @next_touch_source is :pointer(pointer) and is_bounce(pointer) {
    event.stop_immediate_propagation()
  }
}

fn end_touch(event: TouchEvent) {
  match @next_touch_source {
    :pointer(pointer) => if is_bounce(pointer) { drop(event) }

    // `lift` never hears of a finger that has scrolled.
    :scroll => {
      for touch in event.changed_touches {
        place = Contact { pixel: Pixel(touch.client_x, touch.client_y), on_map: none }
        time_lift(place, event.time_stamp)
      }
    }
  }
}

action time_lift(place: Contact, time_stamp: F64) {
  overlap if running

  due = Clock.monotonic() + bounce_time
  @timed_lifts.push(Lift { place, time_stamp })
  await sleep(bounce_time)
  lifted = @timed_lifts.remove(0)
  if Clock.monotonic() > due { @lifts_timed_late.push(lifted) }
}

// The lifts that a touch at this time could be the bounce of. It forgets those that are too old.
fn lifts_just_before(time_stamp: F64) -> List<Lift> {
  @lifts_timed_late.retain(lifted => time_stamp - lifted.time_stamp <= F64(bounce_time.ms()))
  @timed_lifts + @lifts_timed_late
}

fn drop(event: Event) {
  event.prevent_default()
  event.stop_immediate_propagation()
}

// While a sheet is open, its backdrop is the target of a touch on the map.
fn contact_of(event: browser.PointerEvent) -> Contact {
  pixel = Pixel(event.client_x, event.client_y)
  point = frame.point_under(frame.map_box(), pixel)
  is_on_map = event.target_element?.closest("#map") is not none and frame.shows(point)
  Contact { pixel, on_map: if is_on_map { point } else { none } }
}
