import server/scenarios
import ./scenes { add, building, job, sign_up, tomorrow, with_server }

test "a day is listed while it has jobs, and can be cleared at once" with scenarios {
  with_server(() => {
    ann = sign_up("ann")
    mill = add(ann, "/buildings", building("Mill"))
    for date in ["2027-03-05", tomorrow, tomorrow] { _ = add(ann, "/jobs", job(mill, date: date)) }
    days = ann.get("/days")
    expect days.text_at("days.0.date") == tomorrow and days.int_at("days.0.jobs") == 2
    expect days.text_at("days.1.date") == "2027-03-05" and days.int_at("days.1.jobs") == 1

    expect ann.delete("/days/{tomorrow}").status() == 204
    expect ann.get("/jobs?date={tomorrow}").int_at("jobs.size") == 0
    expect ann.get("/days").int_at("days.size") == 1
  })
}
