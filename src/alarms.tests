// Makes a check each minute, from minute 101 on, at which at most one alarm holds.
fn record_of(alarm: Alarm, findings: [Finding]) -> Record {
  var record = Record {}
  for index, finding in findings {
    record = record.after_check(101 + index, each => if each == alarm { finding } else { :clear })
  }

  record
}

test "a summary spans every check at which its alarm held, and leaves the others alone" {
  alarm = each(Alarm.all)
  record = record_of(alarm, [:clear, :holds(none), :holds(none), :clear, :holds(none), :clear])
  expect record.checked == 6
  expect record.summary(alarm)
    == Summary { is_active: false, first: 102, last: 105, minutes: 3, worst: none }
  expect Alarm.all.filter(each => record.summary(each) is not none) == [alarm]
}

test "the worst reading is the one that's furthest past the limit" {
  (alarm, worst): (Alarm, Reading) =
    each((:too_warm, 9), (:too_cold, 1), (:low_o2, 1), (:high_co2, 9))
  record = record_of(alarm, [:holds(5), :holds(9), :holds(1), :clear, :holds(4)])
  expect record.summary(alarm)?.worst == worst
}

test "ending a trip makes its alarms inactive, and changes nothing else" {
  alarm = each(Alarm.all)
  running = record_of(alarm, [:holds(none)])
  expect running.is_active(alarm)
  expect running.ended() == Record { ..record_of(alarm, [:holds(none), :clear]), checked: 1 }
}
