import tasks

test "a deadline is reached once a check finds that its time has come" {
  var deadline = Deadline(Clock.monotonic() + 5s)
  _ = tasks.sleep(4s)
  deadline.check()
  expect not deadline.is_reached

  _ = tasks.sleep(1s)
  expect has_passed(deadline.time) and not deadline.is_reached
  deadline.check()
  expect deadline.is_reached
}
