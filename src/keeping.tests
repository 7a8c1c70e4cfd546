import ./samples { crew, job, off }

fn sent_at(start: Minute, to: Size? = 0, is_edited: Bool = false) -> Sent {
  Sent { crew: to, start, is_edited }
}

// Returns the number and the start of each job that the crew keeps. All of them were sent.
fn kept(team: Crew, booked: [Job], sent: [Sent]) -> List<(Int, Int)> {
  var jobs = copy booked
  routes = keep([team], edit jobs, Map.of(booked, it => (it.number, sent[it.number])))
  expect jobs.filter(it => it.step is :kept) == routes[0].jobs().sorted_by(it => it.number)
  expect jobs.all(it => it.step is not :unsent)
  routes[0].stops.map(stop => (stop.job.number, stop.start))
}

test "a crew keeps its jobs in their recorded order, at their recorded times" {
  expect kept(crew(), [job(0), job(1)], [sent_at(200), sent_at(100)]) == [(1, 100), (0, 200)]
}

test "a kept job is delayed if it has to be, within its window" {
  sent = [sent_at(0), sent_at(40)]
  expect kept(crew(drying: 50), [job(0), job(1, to: 60)], sent) == [(0, 0), (1, 60)]
  expect kept(crew(drying: 51), [job(0), job(1, to: 60)], sent) == [(0, 0)]
  expect kept(crew(km: 5), [job(0), job(1)], sent) == [(0, 5), (1, 45)]
}

test "a job that no longer fits doesn't stop the next from being kept" {
  expect kept(crew(from: 30), [job(0, to: 20), job(1)], [sent_at(0), sent_at(40)]) == [(1, 40)]
}

test "a job isn't kept if it would only fit before its recorded start" {
  expect kept(crew(to: 109), [job(0)], [sent_at(100)]) == []
}

test "a job isn't kept if it was edited, or its crew is gone" {
  expect kept(crew(), [job(0), job(1)], [sent_at(0, is_edited: true), sent_at(40, to: none)]) == []
}

test "a crew that's off keeps nothing" { expect kept(off(crew()), [job(0)], [sent_at(0)]) == [] }
