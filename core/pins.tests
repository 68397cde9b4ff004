import ./helpers { shown_in }

test "a pin holds the versions that show at its moment, and no others" {
  var pins = Pins.new()
  for moment in [5, 9] { pins.add(moment) }
  expect pins.holder(shown_in(5, 6)) == 5 and pins.holder(shown_in(1, 9)) == 5
  expect pins.holder(shown_in(1, 10)) == 9
  expect pins.holder(shown_in(1, 5)) is none and pins.holder(shown_in(6, 9)) is none
}

test "parked versions come back when their moment's last holder goes" {
  var pins = Pins.new()
  for _ in 0..2 { pins.add(5) }
  pins.park(5, shown_in(4, 6))
  expect pins.remove(5).is_empty() and pins.first_from(0) == 5
  expect pins.remove(5) == [shown_in(4, 6)] and pins.first_from(0) is none
}
