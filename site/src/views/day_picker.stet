// Seven days to choose from. The pages of seven are counted from today.
import icons { Icon }
import locale
import time { Date }
import ../desk
import ../rules/hours { days_after }

const days_shown = 7

fn days_around(day: Date, today: Date) -> List<Date> {
  position = time.days_between(today, day).floor_mod(days_shown)
  List.filled_by(days_shown, i => days_after(day, i - position))
}

pub view DayPicker() {
  live days = days_around(desk.day, desk.today)

  <div class="days" role="group" aria-label="Day">
    <button
      class="ghost icon"
      aria-label="Earlier days"
      on.click={desk.show_day(days_after(@days[0], -1))}
    >
      <Icon name={icons.chevron_left}/>
    </button>
    for day in @days key day.day_number() {
      repairs = desk.sheet.stops.count(stop => stop.is_repair() and stop.slot?.day == day)
      <button
        class="plain day"
        aria-label={locale.date(day, :full)}
        aria-pressed={day == desk.day}
        on.click={desk.show_day(day)}
      >
        <b>
          if day == desk.today { "Today" } else { {locale.date(day, :short_weekday)} }
        </b>
        <small>{locale.date(day, :month_and_day)}</small>
        if repairs > 0 { <span class="count">"{repairs}"</span> }
      </button>
    }
    <button
      class="ghost icon"
      aria-label="Later days"
      on.click={desk.show_day(days_after(@days[0], days_shown))}
    >
      <Icon name={icons.chevron_right}/>
    </button>
  </div>
}
