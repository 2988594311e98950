// Gives every palace a number. The first few are the tales, and the rest are invented on demand.
//
// A ledger knows a palace only by its number, so all that decides a number's palace is frozen: the
// tales, the recipes, the generator, the solver's choice of route and the search for hints.
import random
import ./generator { Recipe }
import ./palace { Palace }
import ./tales

pub type Number = Int where it >= 1, "must be 1 or more"

pub data Chapter { title: Text, story: Text, palace: Palace }

// Invented palaces take these in turn: short, medium and long.
const recipes = [
  Recipe { exchanges: 5, shortest: 8, longest: 11, traps: 4, squeezes: 2 },
  Recipe { exchanges: 6, shortest: 11, longest: 15, traps: 6, squeezes: 4 },
  Recipe { exchanges: 7, shortest: 16, longest: 22, traps: 9, squeezes: 6 },
]

const adjectives = ["Damp", "Leaning", "Spare", "Forgotten", "Drafty", "Lesser", "Gilded", "Pink"]
const buildings = ["Pavilion", "Chateau", "Belvedere", "Hermitage", "Manor", "Villa", "Keep"]

const discoveries = [
  "A key has turned up in an old coat, and it fits a palace that you forgot you owned.",
  "An aunt has left you this place. It seems that she knew Berengaria's mother.",
  "You came here to get away from it all. It all was forwarded.",
  "The steward writes that the floors have begun to creak in a new way.",
  "This is where things were put to be dealt with later. It is later.",
]

// The same number always gives the same chapter.
pub fn chapter(number: Number) -> Chapter {
  // Invented palaces go short, medium and long in turn.
  claim if number > tales.all.size {
    match (number - tales.all.size) % 3 {
      1 => 8 <= result.palace.solution.size <= 11
      2 => 11 <= result.palace.solution.size <= 15
      else => 16 <= result.palace.solution.size <= 22
    }
  }

  tale = tales.all.get(number - 1) else return invent(number)
  palace = Palace(tale.puzzle) catch flaw { panic("palace {number} is flawed: {flaw}") }
  Chapter { title: tale.title, story: tale.story, palace }
}

fn invent(number: Number) -> Chapter {
  invented_before = number - tales.all.size - 1
  var rng = random.new(number)
  Chapter {
    title: "The {adjectives[rng.below(adjectives.size)]} {buildings[rng.below(buildings.size)]}",
    story: discoveries[rng.below(discoveries.size)],
    palace: generator.generate(number, recipes[invented_before % recipes.size]),
  }
}
