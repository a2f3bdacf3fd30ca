// The afternoon's jobs, to read out to the digger's driver.
import icons { Icon }
import widgets/dialog
import ./commands
import ./figures { show_tenths }
import ./forecast { Forecast }
import ./hand
import ./job_words
import ./layout { afternoon_minutes }
import ./quick_press
import ./report
import ./schedule { Stop }
import ./unsaved { UnsavedWarning }

pub view JobList(forecast: Forecast, on.close) {
  live layout = forecast.layout
  live jobs = schedule.jobs(@layout, forecast.rain)
  live used = afternoon_minutes - @layout.minutes_left()

  action ask_to_clear() {
    skip if running

    counted = @layout.undug()
    question = "Clear {counted.size.with_noun("piece", "pieces")}?"
    if await dialog.confirm(question, accept: "Clear", decline: "Keep them", is_destructive: true) {
      hand.let_go()
      commands.clear(counted)
    }
  }

  // If another tab changes the pieces or their ticks, the question is no longer about them.
  task withdraw_question {
    restart on @layout

    ask_to_clear.stop()
  }

  <dialog.Sheet side={:right} id="job-list" aria-label="Job list" on.close={on.close()}>
    <header>
      <h2>"Job list"</h2>
      <UnsavedWarning/>
      <button on.click={on.close()}>"Close"</button>
    </header>
    if schedule.is_in_placing_order(@layout) {
      <p>"With over {schedule.most_to_order} jobs to dig, they’re in the order of placing."</p>
    }
    <ul id="jobs" tabindex="-1" on.mount={quick_press.resume_list()}>
      for job in @jobs key job.piece {
        piece = job.piece
        position = @layout.pieces.find(piece) else panic("each job is one of the pieces")
        name = @layout.name_of(position)
        is_dug = @layout.dug.has(piece)
        performance = report.performance(forecast, position)
        <li>
          <button
            role="checkbox"
            aria-label="Dug: {name}"
            aria-checked={is_dug}
            on.click={quick_press.guard_tick(event, () => commands.mark(piece, not is_dug))}
          >
            <Icon name={if is_dug { icons.square_check_big } else { icons.square }}/>"Dug"
          </button>
          <div>
            <h3><Spoken text="{name}: {job_words.size_and_time(piece)}"/></h3>
            for peg in job_words.pegs(piece) { <p><Spoken text={peg}/></p> }
            <p><Spoken text="{job_words.height_or_depth(piece)} {performance}"/></p>
            if job.stop is some(stop) { <IfWorkStops stop={stop}/> }
          </div>
          <button
            aria-label="Remove {name}"
            disabled={is_dug}
            on.click={quick_press.guard_bin(event, () => commands.remove(piece))}
          >
            <Icon name={icons.trash}/>
          </button>
        </li>
      }
    </ul>
    if @jobs.is_empty() {
      <p>"No jobs yet. Pick Berm, Ditch or Trap, and tap the map."</p>
    } else {
      (taken, afternoon) = (job_words.duration(@used), job_words.duration(afternoon_minutes))
      <p id="job-total"><Spoken text="That’s {taken} of the digger’s {afternoon}."/></p>
    }
    if not @layout.undug().is_empty() {
      <button on.click={quick_press.guard_clearing(() => ask_to_clear())}>"Clear the site"</button>
    }
  </dialog.Sheet>
}

view IfWorkStops(stop: Stop) {
  <p class="stop">
    "Finished after " <b>{job_words.duration(stop.minutes)}</b> ". If work stops there, "
    <b>{show_tenths(stop.escape.tenths)}</b> " leaves the site. "
    if stop.is_worse { <strong>"Makes it worse"</strong> }
  </p>
}

// Words to be read out, so no line ends between a number and its unit.
view Spoken(text: Str) {
  for i, phrase in job_words.phrases(text) key i {
    if i > 0 { " " }
    <span class="phrase">{phrase}</span>
  }
}
