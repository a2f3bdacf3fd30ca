// The words that stand on the map. They're HTML, so that they stay readable when the map is small.
import ./figures { show_liters }
import ./frame
import ./geometry { Point }
import ./runoff { Balance }
import ./terrain { Exit }

table place_of(exit: Exit) -> Point {
  :creek   => Point(109.5, 52)
  :wetland => Point(109.5, 19)
  :drain   => Point(12, 78)
  :gardens => Point(-9.5, 35)
}

view Sign(at: Point, children: view(), ...div) {
  <div
    class="sign"
    style.left="{frame.percent_across(at)}%"
    style.top="{frame.percent_down(at)}%"
    ...
  >
    children()
  </div>
}

pub view ExitSigns(balance: Balance) {
  for exit in Exit.all {
    <Sign
      at={place_of(exit)}
      class="exit to-{exit.name}"
      class.worst={balance.worst_exit() == exit}
    >
      "{exit.label} " <strong>{show_liters(balance.escaped_to(exit))}</strong>
    </Sign>
  }
}
