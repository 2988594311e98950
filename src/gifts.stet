// The gifts, the rooms that they're kept in, and collections of them.

pub table Room | title: Str {
  menagerie    | "menagerie"
  garden       | "garden"
  music_room   | "music room"
  gallery      | "gallery"
  pantry       | "pantry"
}

// No two gifts begin with the same letter, since the plan of a room shows only initials.
pub table Gift | plural: Str | article: Str | room: Room {
  giraffe      | "giraffes"  | "a"          | :menagerie
  elephant     | "elephants" | "an"         | :menagerie
  walrus       | "walruses"  | "a"          | :menagerie
  peacock      | "peacocks"  | "a"          | :garden
  fountain     | "fountains" | "a"          | :garden
  obelisk      | "obelisks"  | "an"         | :garden
  harp         | "harps"     | "a"          | :music_room
  bassoon      | "bassoons"  | "a"          | :music_room
  statue       | "statues"   | "a"          | :gallery
  mirror       | "mirrors"   | "a"          | :gallery
  cheese       | "cheeses"   | "a"          | :pantry
  teapot       | "teapots"   | "a"          | :pantry
}

pub const gift_kinds = 12

// How many there are of each gift, in the order of `Gift.all`.
pub data Hoard { counts: [u8; gift_kinds] = [0; gift_kinds] }

// A gift is listed once for each copy of it.
pub fn Hoard.of(gifts: [Gift]) -> Hoard {
  var hoard = Hoard {}
  for gift in gifts { hoard.counts[Int(gift)] += 1 }
  hoard
}

pub fn Hoard.count(self, gift: Gift) -> Int { @counts[Int(gift)] }

pub fn Hoard.size(self) -> Int { Gift.all.sum(gift => @count(gift)) }

// Returns the gifts of which there is at least one.
pub fn Hoard.kinds(self) -> List<Gift> { Gift.all.filter(gift => @count(gift) > 0) }

// Returns how many places these gifts take up in a room.
pub fn Hoard.load(self, room: Room) -> Int {
  Gift.all.sum(gift => if gift.room == room { @count(gift) } else { 0 })
}

pub fn Hoard.is_just(self, wanted: Gift) -> Bool {
  claim result == every gift: Gift {
    @count(gift) == if gift == wanted { 1 } else { 0 }
  }

  Gift.all.all(gift => @count(gift) == if gift == wanted { 1 } else { 0 })
}
