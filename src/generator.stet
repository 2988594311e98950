// Invents palaces. It drafts a book at random, works backward from the goal to find every start
// that can be won, and keeps the draft only if one of those makes a good puzzle.
//
// Its results are frozen, since ledgers depend on them (see campaign.stet).
import random { Rng }
import ./etiquette { Exchange, Limits }
import ./gifts { Gift, Hoard, Room }
import ./hint_search
import ./palace { Palace }
import ./puzzle { Puzzle, Step }

// A good puzzle has a shortest solution of about this length. Its solution passes this many chances
// to go wrong for good, and this many times when only a room's limit stops an exchange.
pub data Recipe { exchanges: Size, shortest: Int, longest: Int, traps: Int, squeezes: Int }

// The same seed always gives the same palace. A recipe that nothing can meet would never return.
pub fn generate(seed: Int, recipe: Recipe) -> Palace {
  claim recipe.shortest <= result.solution.size <= recipe.longest

  var rng = random.new(seed)
  loop {
    draft = draft_puzzle(edit rng, recipe.exchanges)
    distances = distances_to_goal(draft)
    start = choose_start(draft, distances, recipe) else continue
    palace = Palace(Puzzle { ..draft, start }) catch flaw {
      panic("a start that leads to the goal is flawed: {flaw}")
    }

    if is_good(palace, distances, recipe) { return palace }
  }
}

// The draft has three rooms and six gifts, which always include the giraffe. Its start is empty.
fn draft_puzzle(edit rng: Rng, exchanges: Size) -> Puzzle {
  var limits = List<(Room, u8)>(), kinds: List<Gift> = [:giraffe]
  for room in [Room.menagerie] + rng.sample(Room.all.filter(room => room != :menagerie), 2) {
    limits.push((room, u8(rng.between(3, 6))))
    others = Gift.all.filter(gift => gift.room == room and gift != :giraffe)
    kinds += rng.sample(others, if room == :menagerie { 1 } else { 2 })
  }

  wanted = kinds[rng.between(1, kinds.size - 1)]

  // The last exchange of any win brings the wanted gift alone, so the book begins with such an
  // entry.
  last = Exchange {
    sent: draft_gifts(edit rng, kinds.filter(gift => gift != wanted)),
    reply: Hoard.of([wanted]),
  }

  var book: List<Exchange> = [last]
  while book.size < exchanges {
    sent = draft_gifts(edit rng, kinds)
    if sent.is_just(wanted) or book.any(exchange => exchange.sent == sent) { continue }
    reply = draft_gifts(edit rng, kinds.filter(gift => sent.count(gift) == 0))
    book.push(Exchange { sent, reply })
  }

  rng.shuffle(edit book)
  Puzzle { limits: Limits.of(limits), book, start: Hoard {}, wanted }
}

// How many there may be of the first kind of gift, and of the second, on one side of an exchange.
const shapes: List<(Size, Size)> = [(1, 0), (2, 0), (2, 0), (3, 0), (1, 1), (1, 1), (1, 1), (2, 1)]

fn draft_gifts(edit rng: Rng, kinds: [Gift]) -> Hoard {
  (first, second) = shapes[rng.below(shapes.size)]
  pair = rng.sample(kinds, 2)
  Hoard.of(List.filled(first, pair[0]) + List.filled(second, pair[1]))
}

// Returns every position that can be won, nearest first, with the fewest exchanges that it takes.
fn distances_to_goal(puzzle: Puzzle) -> Map<Hoard, Int> {
  book = puzzle.book.map(exchange => Exchange { sent: exchange.reply, reply: exchange.sent })
  backward = Puzzle { ..puzzle, book }
  goal = Hoard.of([puzzle.wanted])

  var distances = Map.of_pairs([(goal, 0)]), waiting = Deque<(Hoard, Int)>()
  waiting.push_back((goal, 0))
  while waiting.pop_front() is some((hoard, distance)) {
    for step in backward.steps_from(hoard) {
      if distances.has(step.after) { continue }
      distances[step.after] = distance + 1
      waiting.push_back((step.after, distance + 1))
    }
  }

  distances
}

// Returns the fullest start at the right distance. It has a giraffe, and hardly any free places.
fn choose_start(puzzle: Puzzle, distances: Map<Hoard, Int>, recipe: Recipe) -> Hoard? {
  places = Room.all.sum(room => puzzle.limits.limit(room))
  starts = distances.filter_map((hoard, distance) => {
    is_suitable = recipe.shortest <= distance <= recipe.longest
      and hoard.count(:giraffe) > 0
      and hoard.count(puzzle.wanted) == 0
      and hoard.size() >= places - 3
    if is_suitable { hoard } else { none }
  })

  starts.max_by(hoard => hoard.size())
}

fn is_good(palace: Palace, distances: Map<Hoard, Int>, recipe: Recipe) -> Bool {
  puzzle = palace.puzzle
  var hoard = puzzle.start, traps = 0, squeezes = 0
  for step in palace.solution {
    if puzzle.steps_from(hoard).any(other => not distances.has(other.after)) { traps += 1 }
    if puzzle.book.any(exchange => exchange.refusal(hoard, puzzle.limits) is some(:overflows(_))) {
      squeezes += 1
    }

    hoard = step.after
  }

  entries_used = Set.of(palace.solution.map(step => step.entry)).size
  recipe.shortest <= palace.solution.size <= recipe.longest
    and traps >= recipe.traps
    and squeezes >= recipe.squeezes
    and entries_used >= puzzle.book.size - 1
    and hint_search.hints_for(puzzle).size >= 2
}
