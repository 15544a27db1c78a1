fn cows_and_calves() -> Animals {
  var animals = Animals(10, 12.5)
  animals.add(Animals(8, 4))
  animals
}

test "calves that are split off take their own appetite with them" {
  var animals = cows_and_calves()
  expect animals.head() == 18 and animals.daily_need() == 157
  expect animals.only_appetite() is none

  expect animals.split_off(8, 4) is some(calves) and calves.daily_need() == 32
  expect animals.daily_need() == 125 and animals.only_appetite() == 12.5
}

test "animals with the same appetite are counted together" {
  var animals = cows_and_calves()
  animals.add(Animals(3, 4))
  expect animals.split_off(10, 4) is not none
  expect animals.head() == 11 and animals.daily_need() == 129
}

test "animals that aren't there can't be split off" {
  var animals = cows_and_calves()
  expect animals.split_off(9, 4) is none
  expect animals.split_off(1, 5) is none
  expect animals == cows_and_calves()
}
