// Decides what becomes of each day that a change bears on, and does it. This runs at the end of
// every change, so no route has to remember it.
import time { Date }
import server/saved_state { Tx }
import ./access { Viewer }
import ./changed_rows
import ./day_status { Day, is_over }
import ./rebuild
import ./state { Booking, Crew, State }
import ./tidying { Tidying }

// Something that a change did to one day.
type Event =
  | job_booked  // or moved onto it
  | job_edited  // in more than its label
  | job_relabelled(id: Text, label: Text)
  | job_gone(id: Text)
  | setup_changed  // a crew, a day off, a building or the settings
  | sent
  | withdrawn

// An `emptied` day stays listed with an empty plan, and a `removed` one goes with its record.
type Fate = left_alone | rebuilt | tidied | emptied | removed

pub fn update_days(before: State, edit after: State, edit tx: Tx) {
  viewer = access.writer_for(tx)
  revision = (after.revisions.get(viewer.company()) else 0) + 1
  events = events_by_date(before, after, viewer)
  var has_changed_a_day = false
  for date in events.keys().sorted() {
    key = (Text(viewer.company()), date)
    match fate_of(after, key, events[date], tx.now) {
      :left_alone => continue
      :rebuilt => put_out_of_date(edit after, edit tx, key, revision)
      :tidied => {
        tidy_plan(edit after, viewer, date, events[date])
        after.days.put(key, Day { revision, planned: revision })
      }
      :emptied => {
        after.plans.remove(key)
        after.days.put(key, Day { revision, planned: revision })
      }
      :removed => {
        after.plans.remove(key)
        after.days.remove(key)
        after.records.remove(key)
      }
    }

    has_changed_a_day = true
  }

  if has_changed_a_day { after.revisions.put(viewer.company(), revision) }
}

fn fate_of(state: State, key: (Text, Date), events: [Event], now: Moment) -> Fate {
  // History ignores the setup. But a day that's over and still being rebuilt doesn't, since that
  // rebuild may have read the rows before this change.
  is_history = day_status.is_history(state, key, now)
  if events.all(it => it is :setup_changed) and (is_history or not state.days.has(key)) {
    return :left_alone
  }

  if not state.has_jobs_on(key) {
    return if stays_when_empty(state, key, events, now) { :emptied } else { :removed }
  }

  // A rebuild from the new record would put every job where it is.
  if events is [:sent] { return :left_alone }

  needs_new_plan = events.any(it => it is :job_booked | :job_edited | :withdrawn)
  if is_history and not needs_new_plan { :tidied } else { :rebuilt }
}

// A day with no jobs stays only while there are crews to tell. That's if it has been sent, but not
// since it lost its jobs, and it isn't over.
fn stays_when_empty(state: State, key: (Text, Date), events: [Event], now: Moment) -> Bool {
  state.records.has(key) and not events.has(:sent) and not is_over(key.1, now)
}

// Cancels all of a day's jobs. If it has none, that changes no row, and `update_days` would never
// look at it. So a day that isn't to stay is withdrawn too.
pub fn clear(edit state: State, key: (Text, Date), now: Moment) {
  state.remove_jobs_on(key.0, key.1)
  if not stays_when_empty(state, key, events: [], now) { state.records.remove(key) }
}

fn put_out_of_date(edit state: State, edit tx: Tx, key: (Text, Date), revision: Int) {
  // A new day counts as planned up to now, while it was empty.
  day = state.days.get(key) else Day { revision: revision - 1, planned: revision - 1 }
  state.days.put(key, Day { ..day, revision })

  // If it was already out of date, a rebuild is on its way, and will see that another is needed.
  if day.is_ready() { rebuild.request(edit tx, key.0, key.1) }
}

fn tidy_plan(edit state: State, viewer: Viewer, date: Date, events: [Event]) {
  var how = Tidying {}
  for event in events {
    if event is :job_gone(id) { how.gone.add(id) }
    if event is :job_relabelled(id, label) { how.labels[id] = label }
  }

  plan = viewer.read_day(state.plans, date, was => how.applied_to(was))
    else panic("a day that's ready and has jobs has a plan")
  state.plans.put((viewer.company(), date), viewer.own(plan))
}

fn events_by_date(before: State, after: State, viewer: Viewer) -> Map<Date, List<Event>> {
  var events = Map<Date, List<Event>>()
  changed_rows.for_each(before.jobs, after.jobs, (key, old_row, new_row) => {
    (was, now) = (viewer.open_if_own(old_row), viewer.open_if_own(new_row))
    if was is some(job) and now?.date != job.date {
      events.get_or_insert(job.date, []).push(:job_gone(key.1))
    }

    if now is some(job) {
      events.get_or_insert(job.date, []).push(saving_of(key.1, was, job))
    }
  })

  changed_rows.for_each(before.records, after.records, (key, _, row) => {
    events.get_or_insert(key.1, []).push(if row is none { :withdrawn } else { :sent })
  })

  for date in dates_with_new_setup(before, after, viewer) {
    events.get_or_insert(date, []).push(:setup_changed)
  }

  events
}

// What saving a job has done to the day that it's now on.
fn saving_of(id: Str, was: read Booking?, job: Booking) -> Event {
  earlier = was else return :job_booked
  if earlier.date != job.date { return :job_booked }
  if Booking { ..earlier, label: job.label } != job { return :job_edited }
  :job_relabelled(id, job.label)
}

fn dates_with_new_setup(before: State, after: State, viewer: Viewer) -> List<Date> {
  if changes_every_day(before, after, viewer) {
    return after.days.all().under(viewer.company()).map(row => row.key().1)
  }

  // Otherwise it's just the dates that a crew was given off, or that were taken back.
  var dates = Set<Date>()
  changed_rows.for_each(before.crews, after.crews, (_, old_row, new_row) => {
    was = Set.of(viewer.open_if_own(old_row)?.days_off else [])
    now = Set.of(viewer.open_if_own(new_row)?.days_off else [])
    dates.add_all(was.difference(now).union(now.difference(was)))
  })

  dates.keys()
}

fn changes_every_day(before: State, after: State, viewer: Viewer) -> Bool {
  same_settings = after.settings.all_changes(before.settings, (_, _, _) => false)
  same_crews = after.crews.all_changes(before.crews, (_, old_row, new_row) => {
    was = viewer.open_if_own(old_row) else return false
    now = viewer.open_if_own(new_row) else return false
    Crew { ..was, days_off: now.days_off } == now
  })

  // A building that's new or deleted has no jobs.
  same_buildings = after.buildings.all_changes(before.buildings, (_, old_row, new_row) => {
    old_row is none or new_row is none
  })

  not (same_settings and same_crews and same_buildings)
}
