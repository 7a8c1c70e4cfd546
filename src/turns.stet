// Shares the planning work between companies. A rebuild is cut into short turns, and goes to the
// back of the queue after each. A company has one rebuild running at most (see rebuild.stet), so a
// small firm waits for one turn of each other company, however large their days are.
import cores
import error
import tasks
import server/work_queue
import ./planner { Planner }

// A turn takes a planner, and returns it further along.
pub locked port Turns = work_queue.Queue<Planner, Planner>

// A turn is some tens of milliseconds in the largest day.
const jobs_per_turn = 100

const worker_count = 4

// This has room for a turn from each rebuild, since server/jobs runs at most 512 at once.
pub fn new_queue() -> work_queue.Queue<Planner, Planner> { work_queue.new(1_000) }

pub fn run_workers() {
  tasks.each_index(worker_count, _ => work_queue.worker(Turns, take_turn))
}

// Places the rest of the planner's jobs.
pub fn finish(take planner: Planner) -> Planner {
  var latest = planner
  while not latest.is_finished() { latest = work_queue.call(Turns, latest) }
  latest
}

fn take_turn(planner: Planner) -> Planner {
  on_helper_thread(() => {
    var next = copy planner
    next.advance(jobs_per_turn)
    next
  })
}

// Runs long work without holding up the requests on this core.
pub fn on_helper_thread<R: Copy + Owned>(work: pure fn() -> R fails error.Error) -> R {
  cores.compute(work) else fail error.unavailable("the rebuild was canceled, or the server is busy")
}
