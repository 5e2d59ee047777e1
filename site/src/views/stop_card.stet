// One stop on the board, with what's wrong with it and the ways to move it.
import icons { Icon }
import widgets/menus { Menu, MenuItem }
import ../desk
import ../rules/jobs { Job }
import ../rules/runs { Visit }
import ../rules/stops { Slot, Stop }
import ./words { Trouble }

// A repair that's waiting has no visit, and no number.
pub data Card { stop: Stop, visit: Visit? = none, number: Int = 0 }

fn icon_for(trouble: Trouble) -> icons.Drawing {
  match trouble {
    :short => icons.package_open
    :cold => icons.snowflake
    :lane => icons.octagon_minus
    :overtime => icons.clock_alert
  }
}

pub view StopCard(card: Card) {
  <div class="stop">
    <div class="heading">
      if card.visit is not none { <span class="order">"{card.number}"</span> }
      match card.stop.work {
        :repair(job) => <span class="title">{job.place().title()}</span>
        :refill(_) => <span class="title">{words.stop_name(card.stop)}</span>
      }
      <StopMenu stop={card.stop}/>
    </div>
    if card.stop.work is :repair(job) { <JobFacts job={job} card={card}/> }
    if card.visit is some(visit) { <VisitFacts visit={visit}/> }
  </div>
}

view JobFacts(job: Job, card: Card) {
  soonest = card.visit?.end_day(desk.day) else desk.today

  <p class="facts">
    "#{job.number()} · {job.place().corner.code()} · {words.kg(job.kg())} · "
    <span class.due={job.promised() == soonest} class.late={job.promised() < soonest}>
      if job.promised() < soonest { "late, " }
      "due {words.day_name(job.promised(), desk.today)}"
    </span>
    if job.reports.size > 1 { " · {job.reports.size} reports" }
  </p>
}

view VisitFacts(visit: Visit) {
  <p class="timing"><b>{words.times(visit)}</b> " · {words.kg(visit.departure.load.kg)} left"</p>
  for flag in words.flags(visit) {
    <p class="flag"><Icon name={icon_for(flag.trouble)}/>{flag.text}</p>
  }
}

fn move_to(id: Int, slot: Slot?) { desk.change(sheet => sheet.move_stop(id, slot)) }

view StopMenu(stop: Stop) {
  <Menu class="ghost icon small" aria-label="Options for {words.stop_name(stop)}">
    view label() { <Icon name={icons.ellipsis}/> }
    for crew in desk.sheet.crews {
      slot = Slot { crew: crew.id, day: desk.day }
      if stop.slot != slot {
        <MenuItem on.click={move_to(stop.id, slot)}>"Give to {crew.name}"</MenuItem>
      }
    }
    if stop.slot is not none {
      <MenuItem on.click={move_to(stop.id, none)}>"Take out of the run"</MenuItem>
    }
  </Menu>
}
