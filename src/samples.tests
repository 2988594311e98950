// Puzzles that several modules' tests share.
import ./etiquette { Exchange, Limits }
import ./gifts { Gift, Hoard }
import ./puzzle { Puzzle }
import ./quantity { Quantity, Scale }

pub fn exchange(sent: [Gift], reply: [Gift]) -> Exchange {
  Exchange { sent: Hoard.of(sent), reply: Hoard.of(reply) }
}

pub fn weighing(terms: [(Gift, i8)], scale: Scale) -> Quantity {
  var quantity = Quantity { weights: [0; 12], scale }
  for (gift, weight) in terms { quantity.weights[Int(gift)] = weight }
  quantity
}

// The one way to win is entries 0, 1 and 2. Entry 3 is a dead end.
pub fn small_puzzle() -> Puzzle {
  Puzzle {
    limits: Limits.of([(:menagerie, 1), (:garden, 2), (:music_room, 3), (:pantry, 1)]),
    book: [
      exchange([:peacock, :peacock], [:fountain]),
      exchange([:fountain, :giraffe], [:harp, :harp, :harp]),
      exchange([:harp, :harp, :harp], [:teapot]),
      exchange([:giraffe], [:teapot]),
    ],
    start: Hoard.of([:peacock, :peacock, :giraffe]),
    wanted: :teapot,
  }
}

pub type Few = u8 where it <= 2

// Generated puzzles have only three gifts, so that their exchanges often fit together.
pub data Trio { peacocks: Few, fountains: Few, harps: Few }

pub fn Trio.hoard(self) -> Hoard {
  Hoard.of(
    List.filled(@peacocks, Gift.peacock)
      + List.filled(@fountains, Gift.fountain)
      + List.filled(@harps, Gift.harp)
  )
}

pub fn tiny_puzzle(book: [(Trio, Trio)], start: Trio) -> Puzzle {
  Puzzle {
    limits: Limits.of([(:garden, 4), (:music_room, 2)]),
    book: book.map(((sent, reply)) => Exchange { sent: sent.hoard(), reply: reply.hoard() }),
    start: start.hoard(),
    wanted: :harp,
  }
}
