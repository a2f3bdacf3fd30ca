// What the foreman is doing on the map. Nothing is built until his finger lifts.
import ./commands
import ./forecast { Scope }
import ./frame
import ./geometry { Point }
import ./gesture { Stroke, Tool }
import ./glove
import ./grid { Spot }
import ./layout { Layout, Move, Refusal }
import ./notices
import ./pieces { Piece, TrapCenter }
import ./plan
import ./quick_press
import ./signs

data Press {
  pointer: Int,
  stroke: Stroke,
  // A bounce or a quick press does nothing, unless it goes on to become a drag.
  is_ignored: Bool,
  // It stays a drag even if it comes back to where it began.
  is_drag: Bool = false,
  // The trap that it came down in with the Trap tool, which a drag picks up.
  trap: TrapCenter?,
}

pub var tool = Tool.raindrop
pub var scope = Scope.whole_plan
pub var peg: Spot? = none

// The raindrop stays where it was put, so that its path follows each change to the layout.
pub var raindrop: Spot? = none

var held: Press? = none

// Sliding right off the map before lifting calls the whole thing off.
pub live is_off_map = @held is some(held) and not frame.shows(held.stroke.to)

pub live draft: Piece? = if @held is some(held) and not (held.is_ignored or @is_off_map) {
  gesture.piece_for(@tool, held.stroke, @peg, plan.current)
} else {
  none
}

live carried: TrapCenter? = if @held is some(held) and held.is_drag { held.trap } else { none }

// While he carries a trap, the draft is that trap's new place.
pub live move: Move? = if (@carried, @draft) is (some(from), some(:trap(to))) {
  Move { from, to }
} else {
  none
}

// Why the draft would be refused.
pub live objection: Refusal? = if @move is some(move) {
  plan.current.move_refusal(move)
} else if @draft is some(piece) {
  plan.current.refusal(piece)
} else {
  none
}

// The layout as it would be if he lifted his finger now.
pub live preview = if @move is some(move) {
  with_move(plan.current, move)
} else {
  with_draft(plan.current, @draft)
}

pub live can_undo = @peg is not none or plan.can_undo

fn with_draft(take layout: Layout, draft: Piece?) -> Layout {
  claim if draft is some(piece) and (old layout).has_room_for(piece) {
    result.pieces == (old layout).pieces + [piece]
  } else {
    result == old layout
  }

  if draft is some(piece) {
    // The prompt says why a draft is refused.
    layout.place(piece) catch _ {}
  }

  layout
}

fn with_move(take layout: Layout, wanted: Move) -> Layout {
  claim if (old layout).allows(wanted) {
    result.pieces == (old layout).pieces_after(wanted)
  } else {
    result == old layout
  }

  _ = layout.move(wanted) catch _ {}
  layout
}

pub fn choose(chosen: Tool) {
  let_go()
  @tool = chosen
  if chosen != :raindrop { @scope = :whole_plan }
}

// "As dug" is only for looking, since a new piece would make no difference to its water.
pub fn look_at(chosen: Scope) {
  if chosen == :as_dug { choose(:raindrop) }
  @scope = chosen
}

pub fn let_go() {
  if @held is some(held) and @carried is not none { quick_press.note_called_off(held.pointer) }
  quick_press.resume_map()
  commands.drop_notice()
  (@held, @peg) = (none, none)
}

fn is_following(pointer: Int) -> Bool { @held?.pointer == pointer }

// A key's press always counts, however quick it is.
pub fn press(pointer: Int, point: Point, is_key: Bool = false) {
  // A second finger, or the side of a glove, doesn't disturb the first.
  if @held is not none and not is_following(pointer) { return }
  @held = none
  if not gesture.is_near_site(point) {
    if not (glove.is_bounce(pointer) or quick_press.is_where_move_ended(point)) {
      commands.show(notices.outside_fence)
    }

    return
  }

  is_ignored = glove.is_bounce(pointer) or (not is_key and quick_press.is_where_press_ended(point))
  trap = if @tool == :trap { gesture.trap_at(point, plan.current) } else { none }
  @held = Press { pointer, stroke: Stroke { from: point, to: point }, is_ignored, trap }
  slide(pointer, point)
}

pub fn slide(pointer: Int, point: Point) {
  if not is_following(pointer) { return }
  if edit @held is some(held) {
    if not gesture.is_same_place(held.stroke.from, point) { held.is_drag = true }
    if held.is_ignored and not held.is_drag { return }
    (held.stroke.to, held.is_ignored) = (point, false)
  }

  commands.drop_notice()
  if @tool == :raindrop { @raindrop = Spot.nearest(point) }
}

pub fn cancel(pointer: Int) {
  if is_following(pointer) { @held = none }
}

pub fn lift(pointer: Int, point: Point) {
  quick_press.pause_map_if_called_off(pointer, point)
  if not is_following(pointer) { return }
  slide(pointer, point)
  if @held?.is_ignored == true { return cancel(pointer) }
  if @is_off_map {
    @peg = none
    if @tool == :raindrop { @raindrop = none }
  } else if @move is some(move) {
    commands.move(move)
  } else if @draft is some(piece) {
    @peg = none
    commands.place(piece)
  } else if @tool is :berm | :ditch {
    @peg = if @peg is none { gesture.snapped(point, plan.current) } else { none }
  } else if @tool == :remove {
    remove_near(point)
  }

  quick_press.pause_map(point, ends_move: @carried is not none)
  @held = none
}

fn remove_near(point: Point) {
  tagged = signs.tags_at(point).map(position => plan.current.pieces[position])
  piece = gesture.piece_touched(point, tagged, plan.current)
    else return commands.show(notices.nothing_to_remove)
  commands.remove(piece)
}

// A line that's half laid is the first thing to go.
pub fn undo() {
  is_half_laid = @peg is not none or @draft is not none
  let_go()
  if not is_half_laid { commands.undo() }
}
