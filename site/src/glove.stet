// Hears each finger before the rest of the page does, so that a glove's bounce presses nothing.
import browser
import ./frame { Pixel }
import ./gesture { Contact }

data Lift { place: Contact, time_stamp: F64 }

// The fingers that have only just lifted, the earliest first.
var lifts: List<Lift> = []

// Those whose time ran out while the page was busy, so that a bounce may be waiting to be heard.
var overdue: List<Lift> = []

// Where each bounce came down, by its pointer. It stays after lifting, since its click comes later.
var bounces = Map<Int, Contact>()

// A touch event doesn't name its pointer, but follows that pointer's own event. There's none once
// the browser has taken the finger to scroll with.
var latest_pointer: Int? = none

pub fn is_bounce(pointer: Int) -> Bool { @bounces.has(pointer) }

pub fn listen() {
  window.on_pointerdown(event => come_down(event), capture: true)
  window.on_pointermove(event => slide(event), capture: true)
  window.on_pointerup(event => lift(event), capture: true)
  window.on_pointercancel(_ => @latest_pointer = none, capture: true)
  window.on_touchstart(event => start_touch(event), capture: true)
  window.on_touchend(event => end_touch(event), capture: true)

  // A touch's end isn't heard if what it began on has gone, but its click still comes.
  window.on_click(event => if is_bounce(event.pointer_id) { drop(event) }, capture: true)
}

fn come_down(event: browser.PointerEvent) {
  @latest_pointer = event.pointer_id
  _ = @bounces.swap_remove(event.pointer_id)
  if event.pointer_type != "touch" { return }
  here = contact_of(event)
  @overdue.retain(lifted => event.time_stamp - lifted.time_stamp <= F64(gesture.bounce_time.ms()))
  if not (@lifts + @overdue).any(lifted => here.is_near(lifted.place)) { return }
  @bounces[event.pointer_id] = here

  // The map has to follow it, in case it becomes a drag.
  if here.on_map is none { drop(event) }
}

// A bounce that slides away is a touch in its own right, and may have a bounce of its own.
fn slide(event: browser.PointerEvent) {
  start = @bounces.get(event.pointer_id) else return
  if not contact_of(event).is_near(start) { _ = @bounces.swap_remove(event.pointer_id) }
}

fn lift(event: browser.PointerEvent) {
  @latest_pointer = event.pointer_id
  if event.pointer_type == "touch" and not is_bounce(event.pointer_id) {
    watch(contact_of(event), event.time_stamp)
  }
}

// A bounce can still scroll a sheet, but can't push it shut.
fn start_touch(event: TouchEvent) {
  if @latest_pointer is some(pointer) and is_bounce(pointer) { event.stop_immediate_propagation() }
}

fn end_touch(event: TouchEvent) {
  if @latest_pointer is some(pointer) {
    if is_bounce(pointer) { drop(event) }
    return
  }

  for touch in event.changed_touches {
    watch(Contact { pixel: Pixel(touch.client_x, touch.client_y), on_map: none }, event.time_stamp)
  }
}

action watch(place: Contact, time_stamp: F64) {
  overlap if running

  due = Clock.monotonic() + gesture.bounce_time
  @lifts.push(Lift { place, time_stamp })
  await sleep(gesture.bounce_time)
  lifted = @lifts.remove(0)
  if Clock.monotonic() > due { @overdue.push(lifted) }
}

fn drop(event: Event) {
  event.prevent_default()
  event.stop_immediate_propagation()
}

// While a sheet is open, its backdrop is the target of a touch on the map.
fn contact_of(event: browser.PointerEvent) -> Contact {
  pixel = Pixel(event.client_x, event.client_y)
  point = frame.point_under(frame.map_box(), pixel)
  is_on_map = event.target_element?.closest("#map") is not none and frame.shows(point)
  Contact { pixel, on_map: if is_on_map { point } else { none } }
}
