// The palaces that have a story, in the order that they're played.
import ./etiquette { Exchange, Limits }
import ./gifts { Gift, Hoard }
import ./puzzle { Puzzle }

pub data Tale { title: Text, story: Text, puzzle: Puzzle }

pub const all: List<Tale> = [
  Tale {
    title: "The Breakfast Lodge",
    story: "All you have ever wanted is a quiet cup of tea. The giraffe has other plans.",
    puzzle: Puzzle {
      limits: Limits.of([(:menagerie, 1), (:garden, 3), (:music_room, 3), (:pantry, 1)]),
      book: [
        exchange([:peacock, :peacock], [:fountain]),
        exchange([:fountain, :giraffe], [:harp, :harp, :harp]),
        exchange([:harp, :harp], [:peacock]),
        exchange([:fountain, :harp], [:teapot]),
        exchange([:giraffe], [:teapot]),
      ],
      start: heap([(:giraffe, 1), (:peacock, 3)]),
      wanted: :teapot,
    },
  },
  Tale {
    title: "The Dower House",
    story: "Five teapots, and not a crumb to eat. You would give it all for one good cheese, and "
      + "the pantry door will barely shut.",
    puzzle: Puzzle {
      limits: Limits.of([(:menagerie, 5), (:music_room, 3), (:pantry, 6)]),
      book: [
        exchange([:teapot, :teapot, :teapot], [:cheese]),
        exchange([:giraffe, :giraffe, :bassoon], [:teapot, :teapot]),
        exchange([:elephant, :cheese], [:giraffe]),
        exchange([:teapot], [:giraffe, :bassoon]),
      ],
      start: heap([(:giraffe, 2), (:elephant, 2), (:bassoon, 2), (:teapot, 5)]),
      wanted: :cheese,
    },
  },
  Tale {
    title: "The Narrow Folly",
    story: "Your grandfather built it to be looked at, not lived in. No room holds more than "
      + "three. A statue of him would be company enough.",
    puzzle: Puzzle {
      limits: Limits.of([(:menagerie, 3), (:gallery, 3), (:pantry, 3)]),
      book: [
        exchange([:walrus, :walrus, :walrus], [:cheese, :cheese]),
        exchange([:giraffe, :walrus], [:mirror]),
        exchange([:mirror, :mirror, :cheese], [:giraffe, :walrus]),
        exchange([:cheese, :teapot], [:walrus, :walrus, :walrus]),
        exchange([:mirror, :teapot], [:statue]),
      ],
      start: heap([(:giraffe, 1), (:walrus, 1), (:mirror, 2), (:cheese, 1), (:teapot, 2)]),
      wanted: :statue,
    },
  },
  Tale {
    title: "The Summer Palace",
    story: "Berengaria went through a period of stonework. Somewhere behind the obelisks is a "
      + "lawn. You would like a mirror, to see how you are bearing up.",
    puzzle: Puzzle {
      limits: Limits.of([(:menagerie, 4), (:garden, 6), (:gallery, 6)]),
      book: [
        exchange([:giraffe, :peacock], [:mirror]),
        exchange([:statue, :mirror], [:obelisk]),
        exchange([:elephant, :mirror, :mirror], [:giraffe]),
        exchange([:obelisk, :obelisk], [:elephant, :elephant]),
        exchange([:obelisk, :obelisk, :obelisk], [:mirror, :mirror]),
      ],
      start: heap([(:giraffe, 1), (:elephant, 1), (:peacock, 2), (:obelisk, 4), (:statue, 5)]),
      wanted: :mirror,
    },
  },
  Tale {
    title: "The Water Gardens",
    story: "There is no water in the Water Gardens, a fact that the walruses raise daily. A "
      + "fountain would settle it, once they have gone.",
    puzzle: Puzzle {
      limits: Limits.of([(:menagerie, 5), (:garden, 4), (:music_room, 3)]),
      book: [
        exchange([:harp, :harp], [:obelisk]),
        exchange([:giraffe, :bassoon], [:walrus, :walrus]),
        exchange([:giraffe], [:walrus, :harp]),
        exchange([:walrus, :obelisk], [:harp]),
        exchange([:obelisk, :bassoon], [:fountain]),
        exchange([:fountain, :bassoon], [:walrus]),
      ],
      start: heap([(:giraffe, 2), (:walrus, 3), (:obelisk, 4), (:bassoon, 3)]),
      wanted: :fountain,
    },
  },
  Tale {
    title: "The Winter Palace",
    story: "Five fountains have frozen and five giraffes want scarves. Only a peacock could look "
      + "at all this and still feel splendid.",
    puzzle: Puzzle {
      limits: Limits.of([(:menagerie, 5), (:garden, 5), (:gallery, 4)]),
      book: [
        exchange([:giraffe, :giraffe, :giraffe], [:peacock]),
        exchange([:giraffe, :mirror], [:peacock, :peacock, :fountain]),
        exchange([:fountain, :fountain], [:mirror]),
        exchange([:giraffe, :mirror, :mirror], [:walrus, :statue]),
        exchange([:peacock, :mirror], [:fountain, :fountain]),
        exchange([:peacock, :fountain, :fountain], [:giraffe]),
      ],
      start: heap([(:giraffe, 5), (:fountain, 5), (:mirror, 3)]),
      wanted: :peacock,
    },
  },
  Tale {
    title: "The Royal Conservatory",
    story: "She knows that you can't abide the bassoon. She has always known. Answer her with "
      + "one perfect harp.",
    puzzle: Puzzle {
      limits: Limits.of([(:menagerie, 5), (:gallery, 3), (:music_room, 4)]),
      book: [
        exchange([:giraffe, :statue, :statue], [:harp]),
        exchange([:statue], [:giraffe, :mirror]),
        exchange([:elephant, :elephant, :bassoon], [:statue, :statue]),
        exchange([:giraffe, :giraffe], [:bassoon, :bassoon, :bassoon]),
        exchange([:mirror, :mirror, :mirror], [:elephant, :elephant]),
        exchange([:giraffe, :giraffe, :giraffe], [:elephant, :elephant, :bassoon]),
        exchange([:statue, :statue], [:giraffe, :elephant]),
      ],
      start: heap([(:giraffe, 1), (:elephant, 1), (:statue, 1), (:mirror, 2), (:bassoon, 4)]),
      wanted: :harp,
    },
  },
  Tale {
    title: "The Great Palace",
    story: "Home at long last, and not a giraffe in it. It is dreadfully quiet at the upstairs "
      + "windows. You could never ask for one back, of course. She must be made to insist.",
    puzzle: Puzzle {
      limits: Limits.of([(:menagerie, 4), (:garden, 3), (:music_room, 4)]),
      book: [
        exchange([:peacock], [:fountain, :bassoon]),
        exchange([:elephant, :bassoon, :bassoon], [:fountain, :fountain]),
        exchange([:giraffe, :giraffe], [:fountain, :harp]),
        exchange([:fountain, :harp], [:peacock, :peacock]),
        exchange([:elephant, :elephant], [:harp, :harp, :bassoon]),
        exchange([:harp, :harp], [:giraffe]),
        exchange([:peacock, :peacock], [:harp, :harp]),
      ],
      start: heap([(:elephant, 3), (:peacock, 2), (:harp, 2), (:bassoon, 1)]),
      wanted: :giraffe,
    },
  },
]

fn exchange(sent: [Gift], reply: [Gift]) -> Exchange {
  Exchange { sent: Hoard.of(sent), reply: Hoard.of(reply) }
}

fn heap(counts: [(Gift, Size)]) -> Hoard {
  Hoard.of(counts.flat_map(((gift, count)) => List.filled(count, gift)))
}
