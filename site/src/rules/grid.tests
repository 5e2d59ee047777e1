const f7 = Corner { street: 6, avenue: 7 }

test "a grid position reads back" (corner: Corner) { expect Corner.parse(corner.code()) == corner }

test "a position may be typed loosely, but has to be on the grid" {
  expect Corner.parse(" f 7 ") == f7
  expect Corner.parse(each("", "F", "7", "F0", "F17", "M1", "F-7", "7F", "É7")) is none
}

test "distance is counted along the roads" {
  expect f7.blocks_to(Corner { street: 2, avenue: 10 }) == 7
}

test "a place is named by the road that it's in" {
  expect Place { corner: f7, along: :street }.title() == "Fir St at 7th Ave"
  expect Place { corner: f7, along: :avenue }.title() == "7th Ave at Fir St"
}
