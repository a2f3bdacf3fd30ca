// Before the Rain: a site map that shows where muddy water would escape in tonight's storm.
import icons { Icon }
import widgets/dialog
import ./commands
import ./forecast { Forecast }
import ./glove
import ./hand
import ./help { Help }
import ./job_list { JobList }
import ./keyboard
import ./panels
import ./plan
import ./report
import ./site_map { SiteMap }
import ./toolbar { Prompt, Toolbar }
import ./weather

// Whichever handler changes the layout, it starts from the latest one, and goes through plan.stet.
claim before plan.save(was, _) {
  any plan.latest returned found { found == was }
}

claim never uses Storage.set except [plan.save, plan.undo_last, weather.choose]
claim never uses plan.save except [plan.place, plan.move, plan.remove, plan.clear, plan.mark]

// Nothing is built or moved until a finger lifts, and each other change has just one way in.
claim never uses plan.place except [hand.lift]
claim never uses plan.move except [hand.lift]
claim never uses plan.remove except [commands.remove]
claim never uses plan.clear except [commands.clear]
claim never uses plan.mark except [commands.mark]
claim never uses plan.undo_last except [hand.undo]

// No control clears the site without asking, and getting a yes.
claim before plan.clear(_) { dialog.confirm returned true }

type Sheet = jobs | help

var sheet: Sheet? = none

live forecast = Forecast(hand.preview, weather.rain, scope: hand.scope)

fn open(chosen: Sheet) {
  weather.stop()
  hand.let_go()
  @sheet = chosen
}

view Page() {
  <main
    class="light"
    class.beside-jobs={@sheet == :jobs}
    on.mount={glove.listen()}
    on.keydown={keyboard.press_anywhere(event)}
  >
    <Headline/>
    <SiteMap forecast={@forecast}/>
    <Prompt forecast={@forecast}/>
    <Toolbar/>
    <aside>
      <hgroup>
        <h1><Icon name={icons.cloud_rain}/>"Before the Rain"</h1>
        <p>"A rough guide on a made-up site, not an engineer’s design."</p>
      </hgroup>
      <panels.StormPicker/>
      <div class="outcome">
        <panels.ScopeSwitch/>
        <panels.RainAccount forecast={@forecast}/>
      </div>
      <div class="digger">
        <panels.DiggerTime layout={hand.preview}/>
        <div class="pair">
          <button on.click={open(:jobs)}>"Job list"</button>
          <button on.click={open(:help)}>"Help"</button>
        </div>
      </div>
    </aside>
    if @sheet == :jobs {
      <JobList forecast={Forecast(plan.current, weather.storm.rain)} on.close={@sheet = none}/>
    }
    if @sheet == :help { <Help on.close={@sheet = none}/> }
    <dialog.ConfirmDialog/>
  </main>
}

view Headline() {
  live worst = @forecast.balance.worst_exit()

  <header class="headline to-{(@worst else :creek).name}" class.all-held={@worst is none}>
    <p id="headline" role="status" aria-busy={weather.is_playing}>
      if weather.is_playing and @worst is none {
        "Nothing has escaped yet."
      } else {
        {report.headline(@forecast)}
      }
    </p>
  </header>
}
