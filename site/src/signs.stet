// The words that stand on the map. They're HTML, so that they stay readable when the map is small.
import browser
import icons { Icon }
import page
import ./credit
import ./figures { show_liters }
import ./forecast { Forecast }
import ./frame { Pixel }
import ./geometry { Point }
import ./layout { Layout }
import ./report
import ./runoff { Balance }
import ./terrain { Exit }

table place_of(exit: Exit) -> Point {
  :creek   => Point(109.5, 52)
  :wetland => Point(109.5, 19)
  :drain   => Point(41.5, 78)
  :gardens => Point(-9.5, 35)
}

view Sign(at: Point, children: view(), ...div) {
  <div
    class="sign"
    style.left="{frame.percent_across(at)}%"
    style.top="{frame.percent_down(at)}%"
    ...
  >
    children()
  </div>
}

pub view ExitSigns(balance: Balance) {
  for exit in Exit.all {
    <Sign
      at={place_of(exit)}
      class="exit to-{exit.name}"
      class.worst={balance.worst_exit() == exit}
    >
      "{exit.label} " <strong>{show_liters(balance.escaped_to(exit))}</strong>
    </Sign>
  }
}

// A line's tag goes as near to its middle as it can while keeping clear of traps and other tags.
fn tag_places(layout: Layout) -> List<Point> {
  var taken = layout.pieces.filter(piece => piece is :trap(_)).map(piece => piece.line()[0])
  var places = List<Point>()
  for piece in layout.pieces {
    [from, to] = piece.line()
    choices = [0.5, 0.7, 0.3, 0.85, 0.15].map(share => from.toward(to, share))
    clear = choices.first_where(choice => taken.all(other => other.distance_to(choice) > 8.0))
    place = clear else choices[0]
    places.push(place)
    taken.push(place)
  }

  places
}

pub view PieceTags(forecast: Forecast) {
  live places = tag_places(forecast.plan)

  for position, piece in forecast.plan.pieces key position {
    (at, name) = (@places[position], forecast.plan.name_of(position))
    <Sign at={at} class="tag" class.at-top={at.y < 6.0}>
      "{name.short()} "
      if forecast.plan.dug.has(piece) { <DugMark/> }
      if credit.pond_in(forecast, piece) is some(pond) {
        maker = credit.pond_name(forecast, pond)
        if maker == name {
          <span class="gauge" class.spilling={forecast.is_spilling(pond)}>
            {report.fullness(forecast, pond)}
          </span>
        } else {
          <span>"with {maker.short()}"</span>
        }
      }
    </Sign>
  }
}

// The positions of the pieces whose tags are drawn over a place, from the top down. A tag's size
// and layer come from the style sheet, so they're read back from the page.
pub fn tags_at(point: Point) -> List<Int> {
  map = frame.map_box()
  var found = List<(Int, Int)>()
  for position, tag in document.query_selector_all(".tag") {
    // A gauge or a tick sticks out of its tag.
    if is_over(point, tag, map) or tag.children.any(part => is_over(point, part, map)) {
      layer = window.get_computed_style(tag).get_property_value("z-index")
      found.push((layer.to_int() else panic("each tag has a layer"), position))
    }
  }

  found.sorted().reversed().map(((_, position)) => position)
}

fn is_over(point: Point, element: browser.Element, map: page.Rect) -> Bool {
  box = element.get_bounding_client_rect()
  from = frame.point_under(map, Pixel(box.left, box.top))
  to = frame.point_under(map, Pixel(box.right, box.bottom))
  from.x <= point.x <= to.x and from.y <= point.y <= to.y
}

view DugMark() {
  <b class="dug" role="img" aria-label="dug"><Icon name={icons.check}/></b>
}

// The exits' signs explain the other tints.
pub view Key() {
  <Sign at={Point(102, 78)} class="key">
    <div><i></i>"Held on site"</div>
    <div><i class="striped to-creek"></i>"Caught, then spills"</div>
  </Sign>
}
