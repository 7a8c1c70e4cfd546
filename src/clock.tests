test "every time reads back as it was written" {
  for minute in 0..2880 {
    expect ClockTime.read("{ClockTime { minute }}") == ClockTime { minute }
  }
}

test "a time after midnight goes on counting" {
  expect "{ClockTime { minute: 65 }}" == "01:05"
  expect ClockTime.read("26:30") == ClockTime { minute: 1590 }
}

test "anything else isn't a time" {
  text = each("", "9:00", "09", "09:60", "48:00", "-1:00", "+9:00", "09:00:00", " 9:00", "é:00")
  expect ClockTime.read(text) is none
}
