// The dispatcher's pages: a list of days, a day's plan, which pages.js keeps fresh, and the form
// for a new password.
import markup
import time { Date }
import server/http { Anyone, IfSignedIn, Request, Response }
import server/page
import server/verbs { Verbs }
import ./access
import ./days { DaySummary }
import ./place { Location }
import ./plan { CrewDay, Plan, PlanJob }
import ./plan_changes { Assignment, Change }
import ./plan_view { PlanView }
import ./reasons
import ./record { Record }

const style: Html = embed "style.html"
const script: Literal = embed "pages.js"

pub fn add_routes(edit router: http.Router<Text>) {
  router.read("GET /", show_days)
  router.read("GET /days/:date", show_plan)
  router.read("GET /me/password", show_password_form)
  router.read("GET /pages.js", (_: Anyone) => http.asset("text/javascript; charset=utf-8", script))
}

fn show_days(visitor: IfSignedIn<Text>, request: Request) -> Response {
  access.read_page(request, visitor, (state, viewer) => {
    signed_in_page("Days", day_list(days.summaries(state, viewer)))
  }) else sign_in_page()
}

fn show_plan(visitor: IfSignedIn<Text>, request: Request, date: Date) -> Response {
  access.read_page(request, visitor, (state, viewer) => {
    view = plan_view.read_plan(state, viewer, date)
    changes = viewer.read_day(state.records, date, sent => change_list(sent, view.plan)) else ""
    signed_in_page("Plan for {date}", plan_of(view, changes))
  }) else sign_in_page()
}

fn show_password_form(visitor: IfSignedIn<Text>) -> Response {
  if visitor.caller is none { return sign_in_page() }

  signed_in_page(
    "Change password",
    """
      <p>This signs out all of your company's other dispatchers, who will need the new password.
      A forgotten password can't be recovered.</p>
      <form id="change-password" method="post" action="/me/password">
      <p><label>Old password
      <input name="old_password" type="password" autocomplete="current-password" required></label></p>
      <p><label>New password
      <input name="new_password" type="password" autocomplete="new-password" required></label></p>
      <p><label>New password again
      <input name="new_password_again" type="password" autocomplete="new-password" required></label></p>
      <button>Change password</button>
      </form>
      <p id="progress" role="status"></p>
      """,
  )
}

fn document(status: u16, title: Str, body: Html) -> Response {
  page.html(status, """
    <!doctype html><html lang="en"><meta charset="utf-8">
    <meta name="viewport" content="width=device-width, initial-scale=1">
    <title>{title}</title>{style}<script src="/pages.js" defer></script>
    {body}
    </html>
    """)
}

fn sign_in_page() -> Response {
  document(
    401,
    "Sign in",
    """
      <h1>Sign in</h1>
      <form method="post" action="/login">
      <p><label>Company <input name="name" autocomplete="username" required></label></p>
      <p><label>Password <input name="password" type="password" required></label></p>
      <button>Sign in</button>
      </form>
      <p id="problem" role="alert"></p>
      """,
  )
}

fn signed_in_page(title: Str, content: Html) -> Response {
  document(200, title, """
    <nav><a href="/">All days</a><a href="/me/password">Change password</a>
    <form method="post" action="/logout"><button>Sign out</button></form></nav>
    <h1>{title}</h1>
    <p id="problem" role="alert"></p>
    {content}
    """)
}

fn day_list(summaries: [DaySummary]) -> Html {
  if summaries.is_empty() { return "<p>No jobs are booked.</p>" }

  var items = List<Html>()
  for day in reverse summaries {
    jobs = day.jobs.with_noun("job", "jobs")
    items.push("<li><a href='/days/{day.date}'>{day.date}</a>: {jobs}</li>")
  }

  "<ul>{items}</ul>"
}

fn plan_of(view: PlanView, changes: Html) -> Html {
  status: Html = match view.status {
    :ready => "<p>Up to date. <a href='/days/{view.date}/plan.csv'>Export as a sheet</a></p>"
    :rebuilding =>
      "<p class='stale'>Out of date. The new plan will appear here when it's ready.</p>"
  }

  var sections = List<Html>()
  if not view.plan.unplaced.is_empty() { sections.push(unplaced_table(view)) }
  for crew in view.plan.crews { sections.push(crew_table(crew)) }
  if view.plan.crews.is_empty() and view.plan.unplaced.is_empty() and view.status is :ready {
    sections.push("<p>No jobs are booked.</p>")
  }

  // A refusal is outside the part that's refreshed, since a new plan is often the reason for it.
  refusal: Html = `<p id="refusal" role="alert"></p>`
  "{refusal}<main>{status}{sending_status(view)}{changes}{sections}</main>"
}

fn sending_status(view: PlanView) -> Html {
  version = markup.attribute_text(view.version)
  send: Html = "<button id='send' data-version='{version}'>Send this plan</button>"
  if not view.is_sent { return "<p>This day is not sent. {send}</p>" }

  "<p>This day is sent. {send} <button id='withdraw'>Withdraw</button></p>"
}

fn change_list(sent: Record, plan: Plan) -> Html {
  changes = plan_changes.between(sent, plan)
  if changes.is_empty() { return "" }

  names = plan_changes.names_in(sent, plan)
  var items = List<Html>()
  for change in changes {
    label = if change.label.is_blank() { "A job with no label" } else { change.label[..] }
    items.push("<li>{label}: {change_in_words(change, names)}.{corrections(change)}</li>")
  }

  "<h2>Changes to tell the crews</h2><ul>{items}</ul>"
}

fn change_in_words(change: Change, names: Map<Text, Text>) -> Text {
  was = change.was.map(it => assignment_in_words(it, names))
  now = change.now.map(it => assignment_in_words(it, names))
  match (was, now) {
    (_, some(to)) if is_only_corrected(change) => "still with {to}"
    (some(from), some(to)) => "was with {from}, and is now with {to}"
    (some(from), none) => "taken from {from}"
    (none, some(to)) => "given to {to}"
    (none, none) => panic("a change's `was` and `now` differ")
  }
}

fn is_only_corrected(change: Change) -> Bool {
  (some(was), some(now)) = (change.was, change.now) else return false
  was.crew == now.crew
    and was.building == now.building
    and was.floor == now.floor
    and was.start == now.start
    and was.end == now.end
}

// The rest of a change has the present label and names, so this adds what the crew was sent.
fn corrections(change: Change) -> Text {
  (some(was), some(now)) = (change.was, change.now) else return ""
  var words = ""
  if was.label != now.label {
    words.add(
      if was.label.is_blank() { " It had no label." } else { " Its label was “{was.label}”." }
    )
  }

  if was.building != now.building { return words }
  if was.building_name != now.building_name {
    words.add(" The building was called “{was.building_name}”.")
  }

  if (was.location, now.location) is (some(from), some(to)) and from != to {
    words.add(" The building was at {degrees(from)}, and is now at {degrees(to)}.")
  }

  words
}

fn degrees(location: Location) -> Text {
  "{location.latitude.without_exponent()}, {location.longitude.without_exponent()}"
}

fn assignment_in_words(assignment: Assignment, names: Map<Text, Text>) -> Text {
  Assignment { crew, building, floor, start, end, .. } = assignment
  crew_name = names.get(crew) else panic("the plan or the record names each crew")
  building_name = names.get(building) else panic("the plan or the record names each building")
  "{crew_name} at {start}–{end} ({building_name}, floor {floor})"
}

const job_headings: Html = "<th>Building</th><th>Floor</th><th>Job</th><th>Window</th>"

fn job_cells(job: PlanJob) -> Html {
  """
    <td>{job.building_name}</td><td>{job.floor}</td><td>{job.label}</td>
    <td>{job.window.from}–{job.window.to}</td>
    """
}

fn unplaced_table(view: PlanView) -> Html {
  words = reasons.in_words(view)
  var rows = List<Html>()
  for it in view.plan.unplaced {
    rows.push("<tr>{job_cells(it.job)}<td>{words[it.reason]}</td></tr>")
  }

  "<h2>Unplaced</h2><table><tr>{job_headings}<th>Reason</th></tr>{rows}</table>"
}

fn crew_table(crew: CrewDay) -> Html {
  heading: Html = "<h2>{crew.name} <small>{crew.shift.from}–{crew.shift.to}</small></h2>"
  if crew.off { return "{heading}<p>Day off</p>" }
  if crew.stops.is_empty() { return "{heading}<p>No jobs.</p>" }

  var rows = List<Html>()
  for stop in crew.stops {
    rows.push("""
      <tr><td>{stop.start}–{stop.end}</td>{job_cells(stop.job)}
      <td>{stop.travel_minutes} min</td><td>{stop.wait_minutes} min</td></tr>
      """)
  }

  """
    {heading}
    <table><tr><th>Time</th>{job_headings}<th>Travel</th><th>Wait</th></tr>{rows}</table>
    <p>Then {crew.travel_home_minutes} min back to the depot.</p>
    """
}
