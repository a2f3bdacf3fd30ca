// Puts a forecast into words.
import ./credit { pond_name }
import ./figures { show_liters, show_tenths }
import ./forecast { Forecast }
import ./grid { Patch }

pub fn headline(forecast: Forecast) -> Text {
  exit = forecast.balance.worst_exit() else return "No muddy water leaves the site."
  liters = forecast.balance.escaped_to(exit)
  opening = if forecast.scope == :as_dug { "Worst escape as dug" } else { "Worst escape" }
  water = "{opening}: {show_liters(liters)} of muddy water"
  match credit.source_of(forecast, exit) {
    :no_spill => "{water} runs straight into {exit.phrase}."
    :partly_spills => "{water} reaches {exit.phrase}."
    :mostly_from(pond) =>
      "{water} reaches {exit.phrase}, mostly spilling from {pond_name(forecast, pond)}."
  }
}

pub fn raindrop_story(forecast: Forecast, start: Patch) -> Text {
  var sink = forecast.drainage.sinks[start], passed = List<Text>()
  while sink is :pond(pond) and forecast.is_spilling(pond) {
    name = "{pond_name(forecast, pond)}"
    if not passed.has(name) { passed.push(name) }
    sink = forecast.drainage.ponds[pond].spills_to
  }

  // The story has to fit the strip under the map.
  if passed.size > 3 {
    passed = [passed[0], "{passed.size - 2} others", passed[passed.size - 1]]
  }

  spills = if passed.is_empty() { "" } else { "spills from {passed.join(", then ")}, and " }
  match sink {
    :pond(pond) => "This raindrop {spills}is held by {pond_name(forecast, pond)}."
    :exit(exit) if passed.is_empty() => "This raindrop runs straight into {exit.phrase}."
    :exit(exit) => "This raindrop {spills}reaches {exit.phrase}."
  }
}

pub fn performance(forecast: Forecast, position: Int) -> Text {
  match credit.role_of(forecast, position) {
    :holds(held, 0) => "Holds {show_tenths(held)}."
    :holds(held, spilled) => "Holds {show_tenths(held)} and spills {show_tenths(spilled)}."
    :helps(pond) => "Works with {pond_name(forecast, pond)}."
    :idle => "Holds no water of its own."
  }
}

pub fn fullness(forecast: Forecast, pond: Size) -> Text {
  if forecast.is_spilling(pond) { return "Spills" }
  "{forecast.balance.fills[pond].held * 100 / forecast.drainage.ponds[pond].capacity}%"
}
