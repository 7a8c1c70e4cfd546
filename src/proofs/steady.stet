part of steady

// So the record of a plan that kept the rules fits for as long as the crews, the settings and the
// buildings' places stay as they were, whatever is booked, edited or cancelled.
pub proof fn only_crews_buildings_or_settings_upset(sent: Plan, then: BookedDay, now: BookedDay) {
  require is_plan_for(sent, then)
  require every day in sent.crews {
    every stop in day.stops { stop.job.duration_minutes >= 1 }
  }

  require every id, stop in now.sent { stop.job.id == id and is_in_plan(stop, sent) }
  require now.crews == then.crews and now.settings == then.settings
  require every job in now.jobs {
    now.travel_points.get(job.building) is some(point)
      and (then.travel_points.get(job.building) else point) == point
  }

  require every i, a in now.crews {
    every j, b in now.crews { i == j or a.id != b.id }
  }

  require every i, a in now.jobs {
    every j, b in now.jobs { i == j or a.id != b.id }
  }

  claim record_fits(now)

  prove every c, day in sent.crews { is_spaced_out(day, then.crews[c], then, day.stops.size) } by {
    spaces_out(day, then.crews[c], then, day.stops.size)
  }

  prove every job in now.jobs {
    if unedited(job, now) is some(it) {
      now.crews.find_where(crew => crew.id == it.crew) is some(at)
        and is_in_reach(now.crews[at], it.job, it.start.minute, now)
    }
  }

  prove every a in now.jobs {
    every b in now.jobs {
      if unedited(a, now) is some(first) and unedited(b, now) is some(next) {
        if a.id != b.id and first.crew == next.crew and first.start.minute <= next.start.minute {
          leaves_time(first.job, first.start.minute, next.job, next.start.minute, now)
        }
      }
    }
  }
}

// Whether each of the first `count` stops could be made with any of the others left out.
spec fn is_spaced_out(day: CrewDay, crew: BookedCrew, booked: BookedDay, count: Int) -> Bool {
  every later, next in day.stops {
    if later < count {
      is_in_reach(crew, next.job, next.start.minute, booked) and every i in 0..later {
        first = day.stops[i]
        leaves_time(first.job, first.start.minute, next.job, next.start.minute, booked)
      }
    }
  }
}

proof fn spaces_out(day: CrewDay, crew: BookedCrew, booked: BookedDay, count: Int) {
  require keeps_rules(day, crew, booked), 0 <= count <= day.stops.size
  require every stop in day.stops { stop.job.duration_minutes >= 1 }
  claim is_spaced_out(day, crew, booked, count)
  decreases count

  if count >= 2 {
    spaces_out(day, crew, booked, count - 1)
    (last, next) = (day.stops[count - 2], day.stops[count - 1])
    speed = booked.settings.speed_kmh
    (via, to) = (booked.travel_points[last.job.building], booked.travel_points[next.job.building])
    straight_is_no_slower(crew.depot, via, to, speed)
    prove every i in 0..count - 1 {
      leaves_time(day.stops[i].job, day.stops[i].start.minute, next.job, next.start.minute, booked)
    } by {
      if booked.travel_points.get(day.stops[i].job.building) is some(from) {
        straight_is_no_slower(from, via, to, speed)
      }
    }
  }
}
