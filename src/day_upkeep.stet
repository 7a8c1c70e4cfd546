// Works out which days' plans a change has put out of date, and requests their rebuilds, or tidies
// those of days that are over. This runs at the end of every change, so no route has to remember
// it.
import time { Date }
import server/saved_state { Tx }
import ./access { Viewer }
import ./changed_rows
import ./day_status { Day, is_history, is_over }
import ./rebuild
import ./state { Booking, Crew, State }
import ./tidying { Tidying }

pub fn mark_days(before: State, edit after: State, edit tx: Tx) {
  viewer = access.writer_for(tx)
  company = viewer.company()
  var (dates, tidyings) = changed_jobs(before, after, viewer)
  changed_rows.for_each(before.records, after.records, (key, _, row) => {
    if row is none { dates.add(key.1) }  // It was withdrawn.
  })

  affected = if changes_every_day(before, after, viewer) {
    after.days.all().under(company).map(row => row.key().1)
  } else {
    changed_days_off(before, after, viewer).keys()
  }

  // The plan of a day that's over stays as it was. But one that's being rebuilt may have read the
  // rows before this change.
  for date in affected {
    key = (Text(company), date)
    if after.days.has(key) and not is_history(after, key, tx.now) { dates.add(date) }
  }

  // Only such a plan is tidied, and it goes with its day's last job.
  for date, _ in tidyings {
    key = (Text(company), date)
    if not is_history(after, key, tx.now) or after.jobs.count_by(it => it.day, key) == 0 {
      dates.add(date)
    }
  }

  if dates.is_empty() and tidyings.is_empty() { return }

  revision = (after.revisions.get(company) else 0) + 1
  after.revisions.put(company, revision)
  for date in dates.keys().sorted() { mark_day(edit after, edit tx, company, date, revision) }
  for date, it in tidyings {
    if not dates.has(date) { tidy_day(edit after, viewer, date, it, revision) }
  }
}

fn tidy_day(edit state: State, viewer: Viewer, date: Date, how: Tidying, revision: Int) {
  key = (Text(viewer.company()), date)
  plan = viewer.read_day(state.plans, date, was => how.applied_to(was))
    else panic("a day that's ready and has jobs has a plan")

  state.plans.put(key, viewer.own(plan))
  state.days.put(key, Day { revision, planned: revision })
}

fn mark_day(edit state: State, edit tx: Tx, company: Str, date: Date, revision: Int) {
  key = (Text(company), date)
  if state.jobs.count_by(it => it.day, key) == 0 {
    state.plans.remove(key)
    if state.records.has(key) and not is_over(date, tx.now) {
      // Its crews still have to be told. An empty plan needs no rebuild.
      state.days.put(key, Day { revision, planned: revision })
    } else {
      state.days.remove(key)
      state.records.remove(key)
    }

    return
  }

  // A new day counts as planned up to now, while it was empty.
  day = state.days.get(key) else Day { revision: revision - 1, planned: revision - 1 }
  state.days.put(key, Day { ..day, revision })

  // If it was already out of date, a rebuild is on its way, and will see that another is needed.
  if day.is_ready() { rebuild.request(edit tx, company, date) }
}

// Returns the dates that have gained a job or had one edited, and what else has happened to each
// date's jobs. A job that was moved has changed two days.
fn changed_jobs(before: State, after: State, viewer: Viewer) -> (Set<Date>, Map<Date, Tidying>) {
  var dates = Set<Date>(), tidyings = Map<Date, Tidying>()
  changed_rows.for_each(before.jobs, after.jobs, (key, old_row, new_row) => {
    (was, now) = (viewer.open_if_own(old_row), viewer.open_if_own(new_row))
    if was is some(job) and now?.date != job.date {
      tidyings.get_or_insert(job.date, Tidying {}).gone.add(key.1)
    }

    job = now else return
    if was is some(earlier) and Booking { ..earlier, label: job.label } == job {
      tidyings.get_or_insert(job.date, Tidying {}).labels[key.1] = job.label
    } else {
      dates.add(job.date)
    }
  })

  (dates, tidyings)
}

// The dates that a crew was given off, or that were taken back.
fn changed_days_off(before: State, after: State, viewer: Viewer) -> Set<Date> {
  var dates = Set<Date>()
  changed_rows.for_each(before.crews, after.crews, (_, old_row, new_row) => {
    was = Set.of(viewer.open_if_own(old_row)?.days_off else [])
    now = Set.of(viewer.open_if_own(new_row)?.days_off else [])
    dates.add_all(was.difference(now).union(now.difference(was)))
  })

  dates
}

fn changes_every_day(before: State, after: State, viewer: Viewer) -> Bool {
  same_settings = after.settings.all_changes(before.settings, (_, _, _) => false)
  same_crews = after.crews.all_changes(before.crews, (_, old_row, new_row) => {
    was = viewer.open_if_own(old_row) else return false
    now = viewer.open_if_own(new_row) else return false
    Crew { ..was, days_off: now.days_off } == now
  })

  // A building that's new or deleted has no jobs.
  same_buildings = after.buildings.all_changes(before.buildings, (_, old_row, new_row) => {
    old_row is none or new_row is none
  })

  not (same_settings and same_crews and same_buildings)
}
