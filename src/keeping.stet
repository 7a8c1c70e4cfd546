// The first step of rebuilding a sent day: each crew keeps what it can of the jobs it was sent.
import ./clock { Minute }
import ./planner { is_numbered, times_placed }
import ./route { Crew, Job, Route, Span, Stop, can_follow, can_make }

// What the record says of a sent job. `crew` is none if its crew has been deleted.
pub data Sent { crew: Size?, start: Minute, is_edited: Bool }

// Whether `job` is `booked` with its step, and with a later window if it's kept.
pub spec fn is_marked(job: Job, booked: Job, sent: Sent?) -> Bool {
  it = sent else return job == Job { ..booked, step: :unsent }
  job == Job { ..booked, step: :sent } or (not it.is_edited and job == held(booked, it.start))
}

// Whether the kept ones among a crew's jobs were sent to that crew, and in this order.
pub spec fn follows_record(jobs: [Job], crew: Int, sent: Map<Size, Sent>) -> Bool {
  every later, job in jobs {
    if job.step is :kept {
      sent.get(job.number) is some(it)
        and it.crew is some(to)
        and to == crew
        and every i in 0..later {
          if jobs[i].step is :kept {
            sent.get(jobs[i].number) is some(first) and first.start <= it.start
          }
        }
    }
  }
}

// Whether the crews could still do the unedited jobs at their recorded times.
pub spec fn still_fits(crews: [Crew], jobs: [Job], sent: Map<Size, Sent>) -> Bool {
  every number, it in sent {
    if not it.is_edited {
      it.crew is some(to)
        and crews.get(to) is some(crew)
        and jobs.get(number) is some(job)
        and can_make(crew, Stop { job, start: it.start })
        and every other, first in sent {
          if other != number
              and not first.is_edited
              and first.crew == it.crew
              and first.start <= it.start {
            jobs.get(other) is some(earlier)
              and can_follow(
                crew,
                Stop { job: earlier, start: first.start },
                Stop { job, start: it.start },
              )
          }
        }
    }
  }
}

// Returns each crew's kept jobs, and gives every job its step. `sent` is by the jobs' numbers.
pub fn keep(crews: [Crew], edit jobs: List<Job>, sent: Map<Size, Sent>) -> List<Route> {
  proved require is_numbered(jobs)
  claim result.map(route => route.crew) == crews
  claim jobs.size == old jobs.size
  claim every i, job in jobs { is_marked(job, (old jobs)[i], sent.get(i)) }
  claim every route in result {
    every job in route.jobs() { jobs.get(job.number) == job and job.step is :kept }
  }

  claim every job: Job {
    times_placed(result, job) == Int(jobs.get(job.number) == job and job.step is :kept)
  }

  claim every crew, route in result { follows_record(route.jobs(), crew, sent) }
  claim if still_fits(crews, old jobs, sent) {
    every number, it in sent { it.is_edited or jobs.get(number)?.step == :kept }
  }

  spec fits = still_fits(crews, jobs, sent)
  for edit job in jobs {
    job.step = if sent.has(job.number) { :sent } else { :unsent }
  }

  // A crew does one job at a time, so its recorded order is that of the recorded starts.
  var routes = crews.map(crew => Route(crew))
  entries = sent.entry_list().sorted_by(entry => entry.value.start)
  prove every later in 0..entries.size {
    every i in 0..later { entries[i].key != entries[later].key }
  }

  prove every entry in entries { sent.get(entry.key) == entry.value }
  for at, entry in entries {
    invariant routes.size == crews.size and every i, route in routes { route.crew == crews[i] }
    invariant jobs.size == old jobs.size and is_numbered(jobs)
    invariant every i, job in jobs { is_marked(job, (old jobs)[i], sent.get(i)) }
    invariant every i in at..entries.size { jobs.get(entries[i].key)?.step != :kept }
    invariant every route in routes {
      every job in route.jobs() { jobs.get(job.number) == job and job.step is :kept }
    }

    invariant every job: Job {
      times_placed(routes, job) == Int(jobs.get(job.number) == job and job.step is :kept)
    }

    invariant every crew, route in routes { follows_record(route.jobs(), crew, sent) }
    invariant every route in routes {
      every stop in route.stops {
        sent.get(stop.job.number) is some(first)
          and (not fits or stop.start == first.start)
          and every i in at..entries.size { first.start <= entries[i].value.start }
      }
    }

    invariant if fits {
      every i in 0..at {
        entries[i].value.is_edited or jobs.get(entries[i].key)?.step == :kept
      }
    }

    (number, it) = (entry.key, entry.value)
    crew = it.crew else continue
    job = held(jobs[number], it.start)
    prove if fits and not it.is_edited {
      job == held((old jobs)[number], it.start)
        and job.window.from == it.start
        and can_make(crews[crew], Stop { job, start: it.start })
        and every stop in routes[crew].stops {
          can_follow(crews[crew], stop, Stop { job, start: it.start })
        }
    }

    if not it.is_edited and routes[crew].append(job) { jobs[number] = job }
  }

  routes
}

// A kept job's window opens at its recorded start, so no later step can bring it forward.
fn held(job: Job, start: Minute) -> Job {
  Job { ..job, step: :kept, window: Span { from: max(job.window.from, start), to: job.window.to } }
}
