// The cards that Queen Berengaria sends with her replies.
import ./english
import ./gifts { Gift, Hoard }

// Each remark has to read well whether one of the gift arrives or several.
fn remarks(gift: Gift) -> [Str; 3] {
  match gift {
    :giraffe => [
      "Your ceilings seemed so empty.",
      "Do shut the upstairs windows.",
      "I saw the neck and thought of you.",
    ]
    :elephant => [
      "We need never speak of this.",
      "Your floors are stone, I trust.",
      "A mere trifle.",
    ]
    :walrus => [
      "You have a bath, I believe.",
      "So like your late uncle.",
      "The herring will follow.",
    ]
    :peacock => [
      "The screaming stops at dusk.",
      "For once, you'll look modest.",
      "You were always an early riser.",
    ]
    :fountain => [
      "We never found the tap.",
      "I hear your parties are dry.",
      "The cherubs are meant to do that.",
    ]
    :obelisk => ["I trust you see the point.", "The carvings are mostly polite.", "This way up."]
    :harp => [
      "No strings attached, bar the obvious.",
      "It's never too late to learn.",
      "Tune hourly.",
    ]
    :bassoon => [
      "I was reminded of your laugh.",
      "Best enjoyed from a distance.",
      "The noise is not a fault.",
    ]
    :statue => [
      "Of me, naturally.",
      "The nose is in the small box.",
      "Someone to hear your stories.",
    ]
    :mirror => ["I thought you ought to know.", "Be brave.", "Hang somewhere dim."]
    :cheese => [
      "You'll have noticed the cart coming.",
      "Aged, like our friendship.",
      "Do not stand downwind.",
    ]
    :teapot => ["Should anyone ever call on you.", "Pours a little to the left.", "I have nicer."]
  }
}

// The turn varies the remark, and which of the gifts it's about.
pub fn card(reply: Hoard, turn: Size) -> Text {
  require reply.size() > 0

  kinds = reply.kinds()
  gift = kinds[turn % kinds.size]
  count = reply.count(gift)
  present = if count == 1 { "this {gift.name}" } else { "these {english.amount(gift, count)}" }
  "\"Kindly accept {present}. {remarks(gift)[turn % 3]} -- B.\""
}

expect card(Hoard.of([:giraffe]), 0)
  == "\"Kindly accept this giraffe. Your ceilings seemed so empty. -- B.\""

expect card(Hoard.of([:giraffe, :harp, :harp]), 5)
  == "\"Kindly accept these two harps. Tune hourly. -- B.\""
