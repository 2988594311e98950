// The palaces, in the order that they're played.
import ./etiquette { Exchange, Limits }
import ./gifts { Gift, Hoard }
import ./palace { Palace }
import ./puzzle { Puzzle }

pub data Chapter { title: Text, story: Text, palace: Palace }

pub fn first() -> Chapter {
  puzzle = Puzzle {
    limits: Limits.of([(:menagerie, 1), (:garden, 3), (:music_room, 3), (:pantry, 1)]),
    book: [
      exchange([:peacock, :peacock], [:fountain]),
      exchange([:fountain, :giraffe], [:harp, :harp, :harp]),
      exchange([:harp, :harp], [:peacock]),
      exchange([:fountain, :harp], [:teapot]),
      exchange([:giraffe], [:teapot]),
    ],
    start: Hoard.of([:giraffe, :peacock, :peacock, :peacock]),
    wanted: :teapot,
  }

  Chapter {
    title: "The Breakfast Lodge",
    story: "All you have ever wanted is a quiet cup of tea. The giraffe has other plans.",
    palace: Palace(puzzle) catch flaw { panic("the first palace is flawed: {flaw}") },
  }
}

fn exchange(sent: [Gift], reply: [Gift]) -> Exchange {
  Exchange { sent: Hoard.of(sent), reply: Hoard.of(reply) }
}
