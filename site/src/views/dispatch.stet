// The screen on which a day is planned.
import ./board { Board }
import ./city_map { CityMap }

pub view Dispatch() {
  <div class="dispatch">
    <div class="overview"><CityMap/></div>
    <Board/>
  </div>
}
