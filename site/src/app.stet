import icons { Icon }
import widgets/tooltips
import ./views/city_map { CityMap }

view Page() {
  <div class="app">
    <header class="top dark">
      <h1><Icon name={icons.traffic_cone}/>"Pothole Crew Runs"</h1>
    </header>
    <main><CityMap/></main>
    <tooltips.Tooltips/>
  </div>
}
