test "there are three droughts, each twice as long as the last" {
  expect seasons_until_drought(0) == 7 and drought_length(7) == 1
  expect seasons_until_drought(8) == 6 and drought_length(14) == 2
  expect seasons_until_drought(16) == 4 and drought_length(20) == 4
  expect seasons_until_drought(23) == 0 and drought_length(23) == 1
}

test "the rains come back after six years" {
  expect year_of(0) == 1 and year_of(3) == 1 and year_of(4) == 2 and year_of(23) == 6
  expect weather_in(24) == :rain
  expect seasons_until_drought(24) is none
}
