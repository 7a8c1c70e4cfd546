// The first step of rebuilding a sent day: each crew keeps what it can of the jobs it was sent.
import ./clock { Minute }
import ./route { Crew, Job, Route, Span }

// What the record says of a sent job. `crew` is none if its crew has been deleted.
pub data Sent { crew: Size?, start: Minute, is_edited: Bool }

// Returns each crew's kept jobs, and gives every job its step. `sent` is by the jobs' numbers.
pub fn keep(crews: [Crew], edit jobs: List<Job>, sent: Map<Size, Sent>) -> List<Route> {
  for edit job in jobs {
    job.step = if sent.has(job.number) { :sent } else { :unsent }
  }

  // A crew does one job at a time, so its recorded order is that of the recorded starts.
  var routes = crews.map(crew => Route(crew))
  for entry in sent.entry_list().sorted_by(entry => entry.value.start) {
    (number, it) = (entry.key, entry.value)
    crew = it.crew else continue
    job = held(jobs[number], it.start)
    if not it.is_edited and routes[crew].append(job) { jobs[number] = job }
  }

  routes
}

// A kept job's window opens at its recorded start, so no later step can bring it forward.
fn held(job: Job, start: Minute) -> Job {
  Job { ..job, step: :kept, window: Span { from: max(job.window.from, start), to: job.window.to } }
}
