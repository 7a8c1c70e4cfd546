// A slow, plain version of the spec, for tests to compare the planner with. It shares only types
// with the planner. Places are on the samples' road, where a kilometer takes a minute.
import ./clock { Minute }
import ./place { Point }
import ./route { Crew, Job }

pub data TimedDay { starts: List<Int>, travel: Int, waiting: Int }

fn minutes_apart(a: Point, b: Point) -> Int { (a.x - b.x).abs() / 1000 }

// Walks through the day, and waits a minute at a time until each job may start.
pub fn time_day(crew: Crew, jobs: [Job]) -> TimedDay? {
  var day = TimedDay { starts: [], travel: 0, waiting: 0 }
  var now = Int(crew.shift.from), here = crew.depot
  for job in jobs {
    if crew.is_off { return none }
    day.travel += minutes_apart(here, job.point)
    now += minutes_apart(here, job.point)
    while now < job.window.from or is_wet(crew, jobs, day.starts, job, now) {
      now += 1
      day.waiting += 1
    }

    if now > job.window.to or now + job.minutes > crew.shift.to { return none }
    day.starts.push(now)
    now += job.minutes
    here = job.point
  }

  day.travel += minutes_apart(here, crew.depot)
  day
}

fn is_wet(crew: Crew, jobs: [Job], starts: [Int], job: Job, now: Int) -> Bool {
  for i, start in starts {
    if jobs[i].floor == job.floor and now < start + jobs[i].minutes + crew.drying { return true }
  }

  false
}

// `cost` is the travel and waiting that the job adds, and then the travel alone.
pub data Choice { position: Size, cost: (Int, Int) }

// Tries every position, from the last to the first.
pub fn best_choice(crew: Crew, jobs: [Job], job: Job) -> Choice? {
  before = time_day(crew, jobs) else panic("the day fitted before")
  var choices = List<Choice>()
  for position in reverse 0..jobs.size + 1 {
    var longer = copy jobs
    longer.insert(position, job)
    after = time_day(crew, longer) else continue
    travel = after.travel - before.travel
    choices.push(Choice { position, cost: (travel + after.waiting - before.waiting, travel) })
  }

  choices.min_by(choice => choice.cost)
}

// One of the jobs that a crew was sent, and that hasn't left the day.
pub data Recorded { number: Size, start: Minute, is_edited: Bool }

// Returns each crew's jobs, and then those that fit nowhere. `record` lists what each crew was
// sent, in order, and any further lists are those of crews that have been deleted.
pub fn plan(
  crews: [Crew],
  jobs: [Job],
  record: [List<Recorded>] = [],
) -> (List<List<Job>>, List<Job>) {
  var days = List.filled(crews.size, List<Job>()), unplaced = List<Job>()
  for i, crew in crews {
    for it in record.get(i) else continue {
      var job = jobs[it.number]
      job.window.from = it.start
      if not it.is_edited and time_day(crew, days[i] + [job]) is not none { days[i].push(job) }
    }
  }

  for job in jobs {
    recorded = record.find_where(sent => sent.any(it => it.number == job.number)) else continue
    if days.any(day => day.any(it => it.number == job.number)) { continue }
    is_placed = place(crews, edit days, job, only: recorded) or place(crews, edit days, job)
    if not is_placed { unplaced.push(job) }
  }

  for job in jobs {
    if record.any(sent => sent.any(it => it.number == job.number)) { continue }
    if not place(crews, edit days, job) { unplaced.push(job) }
  }

  (days, unplaced)
}

// Puts the job at its cheapest position, and returns whether it had one.
fn place(crews: [Crew], edit days: List<List<Job>>, job: Job, only: Size? = none) -> Bool {
  var choices = List<(Size, Choice)>()
  for i, crew in crews {
    if only is some(wanted) and wanted != i { continue }
    if best_choice(crew, days[i], job) is some(choice) { choices.push((i, choice)) }
  }

  (i, choice) = choices.min_by(((_, it)) => it.cost) else return false
  days[i].insert(choice.position, job)
  true
}
