// One stop on the board, with what's wrong with it and the ways to move it.
import icons { Icon }
import ../desk
import ../edits
import ../rules/hours { clock, length }
import ../rules/jobs { Job }
import ../rules/lanes { first_clear_start }
import ../rules/promises { Obstacle }
import ../rules/runs { Visit }
import ../rules/stops { Stop }
import ./refill_offer { Offer, RefillOffer }
import ./stop_menu { StopMenu }
import ./words { Trouble }

// A repair that's waiting has no visit, and no number.
pub data Card {
  stop: Stop,
  visit: Visit? = none,
  number: Int = 0,
  // A refill that fits just before this stop.
  offer: Offer? = none,
  is_beyond_refill: Bool = false,
  obstacles: List<Obstacle> = [],
}

fn icon_for(trouble: Trouble) -> icons.Drawing {
  match trouble {
    :short => icons.package_open
    :cold => icons.snowflake
    :lane => icons.octagon_minus
    :overtime => icons.clock_alert
  }
}

pub view StopCard(card: Card) {
  if card.offer is some(offer) { <RefillOffer offer={offer} ahead_of={card.stop}/> }
  <div class="stop" class.refill={not card.stop.is_repair()}>
    <div class="heading">
      if card.visit is not none { <span class="order">"{card.number}"</span> }
      match card.stop.work {
        :repair(job) => <button class="plain title" on.click={desk.show_job(card.stop.id)}>
          {job.place().title()}
        </button>
        :refill(_) => <span class="title">{words.stop_name(card.stop)}</span>
      }
      if card.stop.is_repaired() {
        <span class="badge success">"Repaired"</span>
      } else {
        <StopMenu stop={card.stop}/>
      }
    </div>
    if card.stop.work is :repair(job) { <JobFacts job={job} card={card}/> }
    if card.visit is some(visit) { <VisitFacts visit={visit}/> }
    for obstacle in card.obstacles {
      <p class="flag"><Icon name={icons.ban}/>{words.obstacle_name(obstacle)}</p>
    }
    if card.is_beyond_refill {
      <p class="advice">"No refill fits for this stop. Try another crew or time."</p>
    }
  </div>
}

view JobFacts(job: Job, card: Card) {
  soonest = card.visit?.end_day(desk.day) else desk.today

  <p class="facts">
    "#{job.number()} · {job.place().corner.code()} · {words.kg(job.kg())} · "
    <span class.due={job.promised() == soonest} class.late={job.promised() < soonest}>
      if job.promised() < soonest { "late, " }
      "due {words.day_name(job.promised(), desk.today)}"
    </span>
    if job.reports.size > 1 { " · {job.reports.size} reports" }
  </p>
}

view VisitFacts(visit: Visit) {
  <p class="timing"><b>{words.times(visit)}</b> " · {words.kg(visit.departure.load.kg)} left"</p>
  if words.not_before(visit) is some(text) { <p class="not-before">{text}</p> }
  if visit.stop.held_minutes > 0 { <p class="held">{words.held_up(visit.stop)}</p> }
  if visit.stop.work is :refill(kind) { <p class="cooling">{words.cooling(kind, visit)}</p> }
  for flag in words.flags(visit) {
    <p class="flag"><Icon name={icon_for(flag.trouble)}/>{flag.text}</p>
  }
  if visit.stop.work is :repair(job) { <LaneWait job={job} visit={visit}/> }
}

view LaneWait(job: Job, visit: Visit) {
  (id, arrives) = (visit.stop.id, visit.arrival.time)
  clear = first_clear_start(desk.sheet.city.keep_open, job, arrives) else return

  if clear > arrives {
    <label class="wait">
      <input
        type="checkbox"
        checked={visit.stop.waits_for_lane}
        on.change={edits.set_waits(id, checked)}
      />
      "Wait {length(clear - arrives)}, until {clock(clear)}"
    </label>
  }
}
