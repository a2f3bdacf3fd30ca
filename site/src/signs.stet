// The words that stand on the map. They're HTML, so that they stay readable when the map is small.
import ./figures { show_liters }
import ./forecast { Forecast }
import ./frame
import ./geometry { Point }
import ./report
import ./runoff { Balance }
import ./terrain { Exit }

table place_of(exit: Exit) -> Point {
  :creek   => Point(109.5, 52)
  :wetland => Point(109.5, 19)
  :drain   => Point(41.5, 78)
  :gardens => Point(-9.5, 35)
}

view Sign(at: Point, children: view(), ...div) {
  <div
    class="sign"
    style.left="{frame.percent_across(at)}%"
    style.top="{frame.percent_down(at)}%"
    ...
  >
    children()
  </div>
}

pub view ExitSigns(balance: Balance) {
  for exit in Exit.all {
    <Sign
      at={place_of(exit)}
      class="exit to-{exit.name}"
      class.worst={balance.worst_exit() == exit}
    >
      "{exit.label} " <strong>{show_liters(balance.escaped_to(exit))}</strong>
    </Sign>
  }
}

pub view PieceTags(forecast: Forecast) {
  for position, piece in forecast.layout.pieces key position {
    [from, to] = piece.line()
    <Sign at={from.toward(to, 0.5)} class="tag" class.at-top={from.y < 6.0}>
      "{piece.kind().letter}{forecast.layout.number_of(position)} "
      if report.pond_in(forecast, piece) is some(pond) {
        <span class="gauge" class.spilling={forecast.is_spilling(pond)}>
          {report.fullness(forecast, pond)}
        </span>
      }
    </Sign>
  }
}

// The exits' signs explain the other tints.
pub view Key() {
  <Sign at={Point(102, 78)} class="key">
    <div><i></i>"Held on site"</div>
    <div><i class="striped to-creek"></i>"Caught, then spills"</div>
  </Sign>
}
