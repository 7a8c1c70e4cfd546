import ./samples { crew, job }

shared port Finished = Names { add, all }

type Names { names: List<Text> = [] }

fn Names.add(edit self, name: Str) { @names.push(name) }
fn Names.all(self) -> List<Text> { @names }

fn rebuild(name: Str, job_count: Size) {
  planner = finish(Planner([crew()], List.filled_by(job_count, i => job(i))))
  expect planner.done == job_count
  Finished.add(name)
}

test "a small firm finishes first, though large companies had taken every worker"
    with Turns = new_queue(), Finished = Names {} {
  large_count = 2 * worker_count
  tasks.cancel_when(
    () => tasks.each_index(large_count + 1, i => {
      if i < large_count { rebuild("large", 1_000) } else { rebuild("small", 20) }
    }),
    () => run_workers(),
  )

  expect Finished.all().size == large_count + 1 and Finished.all()[0] == "small"
}
