// Back in the site office, the keys can tap the map as a finger does. They can't drag, so they
// can't move a trap.
import widgets/shortcuts { Command }
import ./geometry { Point }
import ./gesture { Tool }
import ./grid { Spot }
import ./hand

pub type Shortcut = tool(Tool) | undo | let_go

// No real pointer has this id.
const keyboard_pointer = -2

pub live commands = Tool.all.map(tool => Command {
  id: Shortcut.tool(tool),
  label: tool.label,
  keys: "{Int(tool) + 1}",
})
  + [
    Command { id: Shortcut.undo, label: "Undo", keys: "mod+z" },
    Command { id: Shortcut.let_go, label: "Call off a piece", keys: "escape" },
  ]

pub var crosshair = Spot.nearest(Point(75, 45))

var listener = shortcuts.Listener()

pub fn press_anywhere(event: KeyEvent) {
  shortcut = @listener.press(event, @commands) else return
  match shortcut {
    :tool(tool) => hand.choose(tool)
    :undo => hand.undo()
    :let_go => hand.let_go()
  }
}

pub fn press_on_map(event: KeyEvent) {
  stride = F64(grid.patch_meters) * if event.shift { 5.0 } else { 1.0 }
  match event.key {
    "ArrowLeft" => move_by(Point(-stride, 0))
    "ArrowRight" => move_by(Point(stride, 0))
    "ArrowUp" => move_by(Point(0, -stride))
    "ArrowDown" => move_by(Point(0, stride))
    "Enter" | " " => if not event.repeat { tap() }
    else => return
  }

  event.prevent_default()
}

fn move_by(step: Point) { @crosshair = Spot.nearest(@crosshair.center() + step) }

fn tap() {
  hand.press(keyboard_pointer, @crosshair.center(), is_key: true)
  hand.lift(keyboard_pointer, @crosshair.center())
}
