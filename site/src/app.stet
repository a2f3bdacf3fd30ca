import ./forecast { Forecast }
import ./layout { Layout }
import ./runoff { Storm }
import ./site_map { SiteMap }

view Page() {
  <main><SiteMap forecast={Forecast(Layout(), Storm.heavy.rain)}/></main>
}
