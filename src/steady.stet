// The promise to a sent day's crews, as claims about what a dispatcher is shown.
part proofs/steady

import ./booked_day { BookedCrew, BookedDay }
import ./place { straight_is_no_slower, travel_minutes }
import ./plan { CrewDay, Plan, PlanJob, is_plan_for, keeps_rules }
import ./record { SentStop, is_in_plan }

// What the record says of a job that's sent and unedited.
pub spec fn unedited(job: PlanJob, booked: BookedDay) -> SentStop? {
  sent = try booked.sent.get(job.id)
  is_same = job.building == sent.job.building
    and job.floor == sent.job.floor
    and job.window == sent.job.window
    and job.duration_minutes == sent.job.duration_minutes
  if is_same { sent } else { none }
}

// Each unedited sent job is with its recorded crew, in its recorded order, and isn't early.
pub spec fn is_steady(plan: Plan, booked: BookedDay) -> Bool {
  (every it in plan.unplaced { unedited(it.job, booked) is none })
    and every day in plan.crews { is_steady_day(day, booked) }
}

pub spec fn is_steady_day(day: CrewDay, booked: BookedDay) -> Bool {
  every later, stop in day.stops {
    if unedited(stop.job, booked) is some(sent) {
      day.id == sent.crew and stop.start.minute >= sent.start.minute and every i in 0..later {
        if unedited(day.stops[i].job, booked) is some(first) {
          first.start.minute <= sent.start.minute
        }
      }
    }
  }
}

// Whether today's crews, buildings and settings still allow the unedited sent jobs' recorded times.
// It asks about each job and each pair, so it stays true when others are cancelled or edited.
pub spec fn record_fits(booked: BookedDay) -> Bool {
  every i, job in booked.jobs {
    if unedited(job, booked) is some(sent) {
      booked.crews.find_where(it => it.id == sent.crew) is some(at)
        and is_in_reach(booked.crews[at], sent.job, sent.start.minute, booked)
        and every j, other in booked.jobs {
          if unedited(other, booked) is some(first) {
            if j != i and first.crew == sent.crew and first.start.minute <= sent.start.minute {
              leaves_time(first.job, first.start.minute, sent.job, sent.start.minute, booked)
            }
          }
        }
    }
  }
}

// Whether the crew could do the job at `start`, if it had no other.
pub spec fn is_in_reach(crew: BookedCrew, job: PlanJob, start: Int, booked: BookedDay) -> Bool {
  not crew.is_off
    and booked.travel_points.get(job.building) is some(there)
    and crew.shift.from.minute + travel_minutes(crew.depot, there, booked.settings.speed_kmh)
      <= start
    and job.window.from.minute <= start <= job.window.to.minute
    and start + job.duration_minutes <= crew.shift.to.minute
}

// Whether a crew could go straight from one job to the next, and find its floor dry.
pub spec fn leaves_time(
  first: PlanJob,
  first_start: Int,
  next: PlanJob,
  next_start: Int,
  booked: BookedDay,
) -> Bool {
  gap = next_start - first_start - first.duration_minutes
  booked.travel_points.get(first.building) is some(from)
    and booked.travel_points.get(next.building) is some(to)
    and gap >= travel_minutes(from, to, booked.settings.speed_kmh)
    and if first.building == next.building and first.floor == next.floor {
      gap >= booked.settings.drying_minutes
    }
}
