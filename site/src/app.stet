import icons { Icon }
import widgets/tooltips
import ./views/dispatch { Dispatch }

view Page() {
  <div class="app">
    <header class="top dark">
      <h1><Icon name={icons.traffic_cone}/>"Pothole Crew Runs"</h1>
    </header>
    <main><Dispatch/></main>
    <tooltips.Tooltips/>
  </div>
}
