// The rule of an exchange: when it may be made, and what it does.
import ./gifts { Gift, Hoard, Room }

pub data Exchange { sent: Hoard, reply: Hoard }

// How many gifts each room holds, in the order of `Room.all`.
pub data Limits { places: [u8; 5] }

// A room that isn't listed has no places.
pub fn Limits.of(rooms: [(Room, u8)]) -> Limits {
  var limits = Limits { places: [0; 5] }
  for (room, places) in rooms { limits.places[Int(room)] = places }
  limits
}

pub fn Limits.limit(self, room: Room) -> Int { @places[Int(room)] }

pub fn Limits.can_hold(self, hoard: Hoard) -> Bool {
  claim result == fits(hoard, self)

  Room.all.all(room => hoard.load(room) <= @limit(room))
}

pub type Refusal = not_owned(Gift) | overflows(Room)

// Returns how full a room would be. What's sent leaves before the reply arrives.
pub fn Exchange.load_after(self, hoard: Hoard, room: Room) -> Int {
  hoard.load(room) - @sent.load(room) + @reply.load(room)
}

pub fn Exchange.refusal(self, hoard: Hoard, limits: Limits) -> Refusal? {
  claim (result is none) == is_allowed(self, hoard, limits)

  // The reason that's given is a true one.
  claim if result is some(:not_owned(gift)) { hoard.count(gift) < @sent.count(gift) }
  claim if result is some(:overflows(room)) { not has_room(self, hoard, limits, room) }

  for gift in Gift.all {
    if hoard.count(gift) < @sent.count(gift) { return :not_owned(gift) }
  }

  for room in Room.all {
    if @load_after(hoard, room) > limits.limit(room) { return :overflows(room) }
  }

  none
}

// Returns what the palace holds after this exchange, or fails with a Refusal.
pub fn Exchange.apply(self, hoard: Hoard, limits: Limits) -> Hoard {
  claim succeeds == is_allowed(self, hoard, limits)
  claim if succeeds { is_outcome(self, hoard, result) and fits(result, limits) }

  if @refusal(hoard, limits) is some(reason) { fail reason }

  var after = hoard
  for i in 0..gifts.gift_kinds {
    after.counts[i] = hoard.counts[i] - @sent.counts[i] + @reply.counts[i]
  }

  after
}

// The rules again, as the spec words them. The claims say that the code agrees with these.

pub spec fn fits(hoard: Hoard, limits: Limits) -> Bool {
  every room: Room {
    kept_in(room, gift => hoard.count(gift)) <= limits.limit(room)
  }
}

pub spec fn is_allowed(exchange: Exchange, hoard: Hoard, limits: Limits) -> Bool {
  (every gift: Gift { exchange.sent.count(gift) <= hoard.count(gift) })
    and (every room: Room { has_room(exchange, hoard, limits, room) })
}

pub spec fn is_outcome(exchange: Exchange, before: Hoard, after: Hoard) -> Bool {
  every gift: Gift { after.count(gift) == count_after(exchange, before, gift) }
}

spec fn has_room(exchange: Exchange, hoard: Hoard, limits: Limits, room: Room) -> Bool {
  kept_in(room, gift => count_after(exchange, hoard, gift)) <= limits.limit(room)
}

spec fn count_after(exchange: Exchange, before: Hoard, gift: Gift) -> Int {
  before.count(gift) - exchange.sent.count(gift) + exchange.reply.count(gift)
}

spec fn kept_in(room: Room, count: fn(Gift) -> Int) -> Int {
  Gift.all.sum(gift => if gift.room == room { count(gift) } else { 0 })
}
