import ./suit { Darns }

expect portrait_title(Suit {}) == "Every Inch a Sheep"
expect portrait_title(Suit { darns: Darns { right: 1 } }) == "Make Do and Mend"
expect portrait_title(Suit { left: 49 }) == "A Sheep, Slightly Frayed"
expect portrait_title(Suit { rump: 25 }) == "Best Seen from the Front"
expect portrait_title(Suit { face: 25 }) == "What Big Teeth You Have"
expect portrait_title(Suit { right: 0 }) == "His Good Side"
expect portrait_title(Suit { face: 0, left: 0, right: 0 }) == "Wolf in Sheep's Trousers"
expect portrait_title(Suit { face: 1, left: 0, right: 0, rump: 0 }) == "Wolf, with Remnants"
expect portrait_title(Suit { face: 0, left: 0, right: 0, rump: 0 }) == "Nude with Crook"

fn remark_on(penned: Size) -> Text {
  farmers_remark(Outcome { penned, flock_size: 6, suit: Suit {}, seconds: 10 })
}

expect remark_on(6).starts_with("All in!")
expect remark_on(5).starts_with("One short.")
expect remark_on(4).starts_with("I make that a few short.")
expect remark_on(0).starts_with("That's a very tidy pen.")

test "the farmer goes by the hood's kept stitches" {
  (darned, remark) = each((24, "All in! You're a credit"), (25, "All in! You look different"))
  suit = Suit { darns: Darns { face: darned } }
  expect farmers_remark(Outcome { penned: 6, flock_size: 6, suit, seconds: 10 }).starts_with(remark)
}
