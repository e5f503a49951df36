// The words that go with the end of a day.
import ./outcome { Outcome }
import ./suit { Darns, Suit, is_enough_wool, original_stitches }

pub fn portrait_title(suit: Suit) -> Str {
  claim (result == "Every Inch a Sheep") == (suit.total() == 200 and suit.darns == Darns {})

  if suit.total_kept() == original_stitches { return "Every Inch a Sheep" }
  if suit.total() == original_stitches { return "Make Do and Mend" }
  if suit.total() == 0 { return "Nude with Crook" }
  title_by_wool(
    suit.is_woolly(:face),
    suit.is_woolly(:left),
    suit.is_woolly(:right),
    suit.is_woolly(:rump),
  )
}

table title_by_wool(face: Bool, left: Bool, right: Bool, rump: Bool) -> Str {
  true  | true  | true  | true  => "A Sheep, Slightly Frayed"
  true  | true  | true  | false => "Best Seen from the Front"
  false | true  | true  | true  => "What Big Teeth You Have"
  false | true  | true  | false => "Wolf in a Cardigan"
  true  | false | false | true  => "Sheep at Both Ends"
  true  | false | false | false => "A Sheep from the Neck Up"
  false | false | false | true  => "Wolf in Sheep's Trousers"
  false | false | false | false => "Wolf, with Remnants"
  _     | _     | _     | _     => "His Good Side"
}

pub fn farmers_remark(outcome: Outcome) -> Str {
  missing = outcome.flock_size - outcome.penned

  // A darned hood doesn't fool him.
  if missing == 0 and is_enough_wool(outcome.suit.kept(:face)) {
    return "All in! You're a credit to your species."
  }

  if missing == 0 {
    return "All in! You look different, somehow. Is it the hair?"
  }

  if outcome.penned == 0 {
    return "That's a very tidy pen. I'd like it better with sheep in it."
  }

  if missing == 1 {
    return "One short. Would you mind opening your mouth for me?"
  }

  "I make that a few short. I'm not accusing anybody."
}
