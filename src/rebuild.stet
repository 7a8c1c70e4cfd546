// Rebuilds plans in the background. A day that's out of date has a saved job, which was added by
// the change that made it so, and so a crash can't leave it that way.
import json { Json }
import time { Date }
import server/http
import server/jobs
import server/saved_state { Operator, Tx }
import ./access
import ./booked_day { BookedDay }
import ./plan { Plan }
import ./state { State, database }
import ./turns

data Rebuild { company: Text, date: Date }
Rebuild is Json { is_saved = true }

data Rebuilds {}

Rebuilds is jobs.Queue {
  name = "rebuilds"
  Value = Rebuild
}

pub fn request(edit tx: Tx, company: Str, date: Date) {
  Rebuilds {}.add(edit tx, company, Rebuild { company, date })
}

pub fn add_tasks(edit router: http.Router<Text>) {
  router.background(() => turns.run_workers())

  options = jobs.Options {
    max_concurrent_per_owner: 1,  // so that a company with many days gets no more turns
    waits: jobs.doubling(1s, 1m),
    give_up: :not_ever,
    try_timeout: 1h,
  }

  database.background(
    edit router,
    operator => Rebuilds {}.run(
      database,
      :exact,
      job => build(operator, job.value),
      (state, tx, wanted, built) => if built is some(it) {
        save(edit state, edit tx, operator, wanted, it)
      },
      options,
    ),
  )
}

// A plan, and the revision of the day that it was built from.
data Built { revision: Int, plan: Plan }

// Returns none if the day needs no plan any more.
fn build(operator: Operator, wanted: Rebuild) -> Built? {
  (revision, booked) = try read_day(operator, wanted)
  prepared = turns.on_helper_thread(() => plan.prepare(booked))
  finished = turns.finish(prepared.planner)
  Built { revision, plan: turns.on_helper_thread(() => prepared.describe(finished)) }
}

// Reads a day's revision and its rows as they were at one moment.
fn read_day(operator: Operator, wanted: Rebuild) -> (Int, BookedDay)? {
  state = database.state()
  day = try state.days.get((wanted.company, wanted.date))
  if day.is_ready() { return none }

  viewer = access.rebuilder_for(operator, wanted.company)
  (day.revision, turns.on_helper_thread(() => booked_day.read_rows(state, viewer, wanted.date)))
}

// If the day has changed meanwhile, the plan is still saved, and another rebuild follows. Dropping
// it would leave a company that edits all the time with no new plan at all.
fn save(edit state: State, edit tx: Tx, operator: Operator, wanted: Rebuild, built: Built) {
  key = (wanted.company, wanted.date)
  var day = state.days.get(key) else return

  // The day was cleared and booked again, which requested a rebuild of its own.
  if built.revision <= day.planned { return }

  tx.act_for(operator, wanted.company)
  day.planned = built.revision
  state.days.put(key, day)
  state.plans.put(key, access.writer_for(tx).own(built.plan))
  if not day.is_ready() { request(edit tx, wanted.company, wanted.date) }
}
