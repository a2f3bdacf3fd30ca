// Ignores a quick press: one that follows another so soon that it's unlikely to be meant, such as
// the second half of a double click.
//
// That isn't the same as a glove's bounce, which glove.stet stops before it gets here. These guards
// take any pointer, so they're for a mouse or a pen, and for a finger that lands too far from its
// last to be a bounce. Each says what a mouse would do without it.
//
// Two more things help. Stet drops a double click's second half if another control has moved under
// it, and the style sheets keep risky buttons from appearing under the one that brings them up.
import ./frame { Pixel }
import ./geometry { Point }
import ./gesture

const pause_time = 400ms

// Where a press on the map was let go, and whether it had picked up a trap.
data Release { point: Point, ends_move: Bool }

// There's none once the pause after it is over.
var latest_release: Release? = none

// The pointer that's still down after its move was called off. The map no longer follows it.
var called_off: Int? = none

// The map ignores a press here, unless it becomes a drag. Otherwise a double click would remove a
// second piece, pull out the peg that it had just set, or be refused for its own trap.
pub fn is_where_press_ended(point: Point) -> Bool {
  @latest_release is some(release) and gesture.is_same_place(release.point, point)
}

// A move can end outside the fence, or right off the map and over Undo. A press there would replace
// "Trap 1 moved." with a refusal, or undo an earlier step.
pub fn is_where_move_ended(point: Point) -> Bool {
  @latest_release?.ends_move == true and is_where_press_ended(point)
}

pub action pause_map(point: Point, ends_move: Bool = false) {
  restart if running

  @latest_release = Release { point, ends_move }
  await sleep(pause_time)
  @latest_release = none
}

pub fn resume_map() { @latest_release = none }

// A move that's called off only ends when its pointer is let go. A press there would dig a trap.
pub fn note_called_off(pointer: Int) { @called_off = pointer }

pub fn pause_map_if_called_off(pointer: Int, point: Point) {
  if @called_off != pointer { return }
  @called_off = none
  pause_map(point, ends_move: true)
}

// A double click would take back two steps, and there's no Redo.
pub fn guard_undo(click: PointerEvent, undo: fn()) {
  if is_from_key(click) { return undo() }
  point = frame.point_under(frame.map_box(), Pixel(click.client_x, click.client_y))
  if pause_undo.running or is_where_move_ended(point) { return }
  undo()
  pause_undo()
}

action pause_undo() {
  skip if running

  await sleep(pause_time)
}

// The next row moves up under a bin, and mustn't go too. The browser's count of clicks catches a
// double click that outlasts the pause, but it doesn't count every quick press.
pub fn guard_bin(click: PointerEvent, remove: fn()) {
  if click.click_count >= 2 or is_list_paused() { return }
  remove()
  pause_after_bin()
}

// The rows move under a tick too, so the next press could land on any of the list's buttons.
pub fn guard_tick(click: PointerEvent, tick: fn()) {
  if is_from_key(click) { return tick() }
  if is_list_paused() { return }
  tick()
  pause_after_tick()
}

// "Clear the site" is one of those. It doesn't wait after a bin.
pub fn guard_clearing(ask: fn()) {
  if not pause_after_tick.running { ask() }
}

// A list that has just opened owes nothing to the last one's presses.
pub fn resume_list() {
  pause_after_bin.stop()
  pause_after_tick.stop()
}

fn is_list_paused() -> Bool { pause_after_bin.running or pause_after_tick.running }

action pause_after_bin() {
  skip if running

  await pause_once_drawn()
}

action pause_after_tick() {
  skip if running

  await pause_once_drawn()
}

// Putting the list in order can outlast the pause, and a press meanwhile is only heard afterward.
fn pause_once_drawn() {
  await next_draw()
  await sleep(pause_time)
}

fn is_from_key(click: PointerEvent) -> Bool { click.click_count == 0 }
