// Before the Rain: a site map that shows where muddy water would escape in tonight's storm.
import icons { Icon }
import ./forecast { Forecast }
import ./hand
import ./panels
import ./report
import ./site_map { SiteMap }
import ./toolbar { Prompt, Toolbar }
import ./weather

live forecast = Forecast(hand.preview, weather.rain)

view Page() {
  <main class="light">
    <Headline/>
    <SiteMap forecast={@forecast}/>
    <Prompt forecast={@forecast}/>
    <Toolbar/>
    <aside>
      <hgroup>
        <h1><Icon name={icons.cloud_rain}/>"Before the Rain"</h1>
        <p>"A rough guide on a made-up site, not an engineer’s design."</p>
      </hgroup>
      <panels.StormPicker/>
      <panels.RainAccount forecast={@forecast}/>
      <panels.DiggerTime layout={hand.preview}/>
    </aside>
  </main>
}

view Headline() {
  live worst = @forecast.balance.worst_exit()

  <header class="headline to-{(@worst else :creek).name}" class.all-held={@worst is none}>
    <p id="headline" role="status">{report.headline(@forecast)}</p>
  </header>
}
