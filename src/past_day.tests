// Tidying up a day that's over, through the server.
import server/scenarios { kill, start }
import ./sample_day { SampleDay }
import ./scenes { add, job, with_server }

const past = "2020-03-04"

fn booking(day: SampleDay, label: Str, floor: Int, on: Str = past) -> Text {
  job(day.id("Mill"), label, on, floor, to: "10:00")
}

// Crew A did P, Q and R, and has since been deleted.
fn with_past_day(scene: fn(edit SampleDay)) {
  with_server(() => {
    var day = SampleDay.of_one_crew([])
    for i, name in ["P", "Q", "R"] {
      day.ids[name] = add(day.client, "/jobs", booking(day, name, i + 1))
    }

    expect day.outline(past) == "A: P 08:00, Q 09:00, R 10:00"
    expect day.client.delete("/crews/{day.id("A")}").status() == 204
    scene(edit day)
  })
}

test "relabelling, moving and cancelling leave who did the work as it was" with scenarios {
  with_past_day(day => {
    earlier = day.plan(past).text_at("version")
    day.change("P", booking(day, "Hall", 1))
    expect day.outline(past) == "A: Hall 08:00, Q 09:00, R 10:00"
    expect day.plan(past).text_at("version") != earlier

    day.change("Q", booking(day, "Q", 2, sample_day.date))
    expect day.outline() == "Q no_crews"
    kill()
    start([])
    expect day.outline(past) == "A: Hall 08:00, R 10:00"
    expect day.plan(past).int_at("crews.0.stops.1.wait_minutes") == 0

    day.cancel("P")
    expect day.outline(past) == "A: R 10:00"
    day.cancel("R")
    expect not day.is_listed(past)
  })
}
