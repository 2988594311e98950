test "a hoard has a count for every gift" { expect Gift.all.size == gift_kinds }

test "no two gifts share an initial" {
  expect Set.of(Gift.all.map(gift => gift.name[0])).size == Gift.all.size
}

test "gifts of different kinds share a room" {
  hoard = Hoard.of([:peacock, :fountain, :peacock, :harp])
  expect hoard.size() == 4 and hoard.kinds() == [:peacock, :fountain, :harp]
  expect Room.all.map(room => hoard.load(room)) == [0, 3, 1, 0, 0]
}

test "only one wanted gift, alone, counts as just that gift" {
  expect Hoard.of([:harp]).is_just(:harp)
  expect not Hoard.of([:harp, :harp]).is_just(:harp)
  expect not Hoard.of([:harp, :teapot]).is_just(:harp)
  expect not Hoard {}.is_just(:harp)
}
