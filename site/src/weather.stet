// Tonight's storm, which is saved in the browser, and can be played from its first drop.
import storage
import ./runoff { Rain, Storm }

const playing_time = 8s

// It's kept as the layout is, in plan.stet.
live inherited = storage.slot("storm", Storm.heavy)

live saved = storage.slot(
  "storm",
  @inherited.value,
  area: :unsent,
  shows_notice: false,
  on.outside_change: stop(),
)

var fallen: Rain = 0

pub live storm = @saved.value
pub live is_unsaved = @saved.has_failed
pub live is_playing = play.running

// The rain that the page accounts for: all of the storm's, or what has fallen so far.
pub live rain: Rain = if @is_playing { @fallen } else { @storm.rain }

pub fn choose(chosen: Storm) {
  stop()
  @saved.set(chosen)
}

pub action play() {
  restart if running

  depth = @storm.rain
  for millimeters in 0..=depth {
    @fallen = millimeters
    await sleep(playing_time / depth)
  }
}

pub fn stop() { play.stop() }
