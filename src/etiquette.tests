const for_fountain = Exchange { sent: Hoard.of([:peacock, :peacock]), reply: Hoard.of([:fountain]) }

const for_harps = Exchange {
  sent: Hoard.of([:fountain, :giraffe]),
  reply: Hoard.of([:harp, :harp, :harp]),
}

const limits = Limits.of([(:menagerie, 1), (:garden, 2), (:music_room, 3)])

test "the spec's two exchanges" {
  first = for_fountain.apply(Hoard.of([:peacock, :peacock, :giraffe]), limits)
  expect first == Hoard.of([:fountain, :giraffe])
  expect for_harps.apply(first, limits) == Hoard.of([:harp, :harp, :harp])
}

test "nothing is sent that isn't owned" {
  expect for_fountain.apply(Hoard.of([:peacock]), limits) fails :not_owned(:peacock)
}

test "a gift has to be owned even if the reply would return it" {
  doubling = Exchange { sent: Hoard.of([:harp]), reply: Hoard.of([:harp, :harp]) }
  expect doubling.apply(Hoard {}, limits) fails :not_owned(:harp)
}

test "a reply that's one too many for its room is refused" {
  expect for_harps.apply(Hoard.of([:fountain, :giraffe, :bassoon]), limits) fails :overflows(
    :music_room
  )
}

test "a count can't wrap around in the largest room" {
  var hoard = Hoard.of([:fountain, :giraffe])
  hoard.counts[Int(Gift.harp)] = 254
  expect for_harps.apply(hoard, Limits { places: [255; 5] }) fails :overflows(:music_room)
}
