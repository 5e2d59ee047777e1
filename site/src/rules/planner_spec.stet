// What the planner is proved against. None of this is built into the page.
import ./city { City }
import ./planner { Plan }
import ./run_spec { is_estimate, stops_of }
import ./runs { Run }
import ./sheet_spec { inserted }
import ./stops { Stop }

// The plan's run is the estimate of the old stops, in their order, with just the repair and the
// plan's refill added. Neither goes ahead of work that's been done.
pub spec fn is_plan_for(plan: Plan, run: Run, stop: Stop, city: City) -> Bool {
  was = stops_of(run)
  plain = inserted(was, plan.index, Stop { ..stop, waits_for_lane: plan.waits_for_lane })
  plan.run.crew == run.crew
    and is_estimate(plan.run, city)
    and is_ahead_of_no_work(was, plan.index)
    and match plan.refill {
      some((index, kind)) => is_ahead_of_no_work(plain, index)
        and stops_of(plan.run) == inserted(plain, index, Stop { id: 0, work: :refill(kind) })
      none => stops_of(plan.run) == plain
    }
}

spec fn is_ahead_of_no_work(stops: [Stop], index: Int) -> Bool {
  0 <= index <= stops.size and (every i in index..stops.size { stops[i].repaired_on is none })
}
