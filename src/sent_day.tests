// How a sent day is rebuilt, through the server.
import server/scenarios { kill, start }
import ./sample_day { SampleDay, date, first_plan }
import ./scenes { with_server }

fn with_sent_day(scene: fn(edit SampleDay)) {
  with_server(() => {
    var day = SampleDay()
    day.send()
    scene(edit day)
  })
}

test "a cancellation moves no other job, even after a crash" with scenarios {
  with_sent_day(day => {
    expect day.outline() == first_plan
    kill()
    start([])
    day.cancel("P")
    expect day.outline() == "A: Q 09:00, R 10:00 | B: S 08:00" and day.is_sent()
  })
}

test "a new booking fills a gap, and a withdrawn day is planned as if never sent" with scenarios {
  with_sent_day(day => {
    day.cancel("P")
    day.book("T")
    expect day.outline() == "A: T 08:00, Q 09:00, R 10:00 | B: S 08:00"

    day.send()
    expect day.outline() == "A: T 08:00, Q 09:00, R 10:00 | B: S 08:00"

    day.withdraw()
    expect day.outline() == "A: Q 08:00, R 09:00, S 10:00 | B: T 08:00" and not day.is_sent()
  })
}

test "an edited job stays with its crew if it can, and goes back when the edit is undone"
    with scenarios {
  with_sent_day(day => {
    day.change("Q", day.booking("Q").replace(`"Q"`, `"Quay"`))
    expect day.outline() == first_plan.replace("Q", "Quay")

    day.change("S", day.booking("S", minutes: 30))
    expect day.outline() == first_plan.replace("Q", "Quay")

    day.change("P", day.booking("P", from: "10:00"))
    expect day.outline() == "A: Quay 09:00, R 10:00 | B: S 08:00, P 10:00"

    for name in ["P", "S"] { day.change(name, day.booking(name)) }
    expect day.outline() == first_plan.replace("Q", "Quay")
  })
}

test "a sent job that loses its place comes before later bookings" with scenarios {
  with_sent_day(day => {
    for name in ["T", "U"] { day.book(name) }
    full_day = "A: P 08:00, Q 09:00, R 10:00 | B: S 08:00, T 09:00, U 10:00"
    expect day.outline() == full_day

    day.end_shift("A", "10:00")
    expect day.outline() == "A: P 08:00, Q 09:00 | B: S 08:00, R 09:00, T 10:00 | U crews_busy"

    day.end_shift("A", "11:00")
    expect day.outline() == full_day
  })
}

test "a longer drying time or a deleted crew moves only the jobs that it has to" with scenarios {
  with_sent_day(day => {
    day.set_drying(90)
    expect day.outline() == "A: P 08:00, Q 09:00 | B: S 08:00, R 09:00"

    day.set_drying(30)
    expect day.client.delete("/crews/{day.id("A")}").status() == 204
    expect day.outline() == "B: S 08:00, P 09:00, Q 10:00 | R crews_busy"

    // R was booked before S, so it isn't only earlier bookings that are in its way.
    for path in ["/days/{date}", "/days/{date}/plan.csv"] {
      expect day.client.get(path).contains("busy with earlier bookings or sent jobs.")
    }
  })
}

test "a job that's moved away and back is a new booking, until it's sent again" with scenarios {
  with_sent_day(day => {
    day.change("P", day.booking("P", "2030-03-05"))
    day.book("T")
    day.change("P", day.booking("P"))
    expect day.outline() == "A: T 08:00, Q 09:00, R 10:00 | B: S 08:00, P 09:00"

    day.send()
    day.cancel("T")
    expect day.outline() == "A: Q 09:00, R 10:00 | B: S 08:00, P 09:00"
  })
}

test "a day whose jobs were all cancelled is no longer sent" with scenarios {
  with_sent_day(day => {
    day.book("T")
    for name in ["P", "Q", "R", "S"] { day.cancel(name) }
    expect day.is_sent()
    day.cancel("T")
    day.book("P")
    expect not day.is_sent()
  })
}
