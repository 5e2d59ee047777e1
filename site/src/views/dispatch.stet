// The screen on which a day is planned.
import ./board { Board }
import ./city_map { CityMap }
import ./day_chart { DayChart }

pub view Dispatch() {
  <div class="dispatch">
    <div class="overview"><CityMap/><DayChart/></div>
    <Board/>
  </div>
}
