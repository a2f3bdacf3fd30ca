// The panels beside the map.
import icons { Icon }
import ./figures { Figures, show_tenths }
import ./forecast { Forecast, Scope }
import ./hand
import ./job_words
import ./layout { Layout, afternoon_minutes }
import ./runoff { Storm }
import ./weather

pub view StormPicker() {
  <section aria-labelledby="storm-title">
    <h2 id="storm-title">"Tonight’s storm"</h2>
    <div class="storms">
      for storm in Storm.all {
        <button aria-pressed={storm == weather.storm} on.click={weather.choose(storm)}>
          "{storm.label} " <small>"{storm.rain} mm"</small>
        </button>
      }
      <PlayButton/>
    </div>
  </section>
}

view PlayButton() {
  <button class="play" on.click={if weather.is_playing { weather.stop() } else { weather.play() }}>
    if weather.is_playing {
      "{weather.rain} of {weather.storm.rain} mm "
      <Icon name={icons.skip_forward}/>
      <small>"Skip"</small>
    } else {
      <Icon name={icons.play}/>"Watch it rain"
    }
  </button>
}

pub view ScopeSwitch() {
  <div class="scopes" role="group" aria-label="Pieces that the rain falls on">
    for scope in Scope.all {
      <button aria-pressed={scope == hand.scope} on.click={hand.look_at(scope)}>
        {scope.label}
      </button>
    }
  </div>
}

pub view RainAccount(forecast: Forecast) {
  live shown = Figures(forecast)

  <section id="account">
    <h2>"Rain on site " <span>{show_tenths(@shown.fallen)}</span></h2>
    <div class="bar" aria-hidden="true">
      <div class="soaked" style.flex-grow={@shown.soaked}></div>
      <div class="held" style.flex-grow={@shown.held}></div>
      <div class="escaped" style.flex-grow={@shown.escaped}></div>
    </div>
    <dl>
      <div><dt><i class="soaked"></i>"Soaks in"</dt><dd>{show_tenths(@shown.soaked)}</dd></div>
      <div><dt><i class="held"></i>"Held"</dt><dd>{show_tenths(@shown.held)}</dd></div>
      <div><dt><i class="escaped"></i>"Leaves site"</dt><dd>{show_tenths(@shown.escaped)}</dd></div>
    </dl>
    <p>"{@shown.percent_caught()}% of the runoff is caught."</p>
  </section>
}

pub view DiggerTime(layout: Layout) {
  live left = layout.minutes_left()

  <section id="digger">
    <h2>"Digger " <span>"{job_words.duration(@left)} left"</span></h2>
    <div class="bar" aria-hidden="true">
      <div class="time-left" style.flex-grow={@left}></div>
      <div style.flex-grow={afternoon_minutes - @left}></div>
    </div>
  </section>
}
