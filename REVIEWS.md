# Reviews

## 2027-01-08, of 2ba65a5

I played the built page in Chromium by keys, mouse and two fingers, on screens from 320 by 568 to 1280 by 800. I tried double presses, keys with a dialog open, a worse try after a win, a reload, saving the portrait, full storage and a saved album that was cut short. By the rules alone, I played 84 whole days at random, with unpicking, darning, biting and bleating. The stitches always came to 200, the kept ones never rose, and no sheep got over sound yarn or into the pen except by its gate. I found no bug in the rules, and two on the page. I had no real phone, and didn't listen to the sounds.

### Bugs

**1. On a phone that's held sideways, the header hides the head count.**
- Input: on a touch screen of 568 by 320, which is one of the sizes in stage.tests, choose Monday, tap Start work and then Count heads, and scroll the card to its top.
- Right: "Monday's head count, after 0:00" and "0 of 6 in the pen" can be read, since SPEC.md says that each field ends with a head count.
- Seen: neither can be read, however the card is scrolled. The header reaches 125 px down, and the two lines come no lower than 77 to 122 px. The field's name on the briefing is hidden in the same way. At 740 by 360 the header reaches 102 px, and always covers the line with the time. On Sunday at 640 by 360 and at 844 by 340, the card opens with the count under the header, though there it can be scrolled back.

**2. Thursday's advice says that his rump is bare after he has darned it.**
- Input: start Thursday, click the yarn at (130, 80), press E, wait five seconds, and press E again.
- Right: advice that's true of a woolly rump. The game has just told him to darn it, and README.md has the advice stay "for as long as it's true".
- Seen: the gauge reads "33, woolly, 33 darned" and the ground behind him is pale, but the line under the field says "Your rump is bare. Face the flock, use Keep facing, and lead them by walking backward." That sends him backward, at a slower pace, for nothing.

### For the owner to decide

These may all be deliberate, so I don't count them as bugs.
- **A called sheep that can see him ignores the spot.** This is README.md's open question, and it arises with a whole suit too. On Monday's field, with a ewe at (450, 300), he bleats at (300, 300) and trots to (300, 60). After three seconds she's at (312, 109), and the ticket would have her near the spot.
- **A bleat can wear a fence.** Bare-faced at (150, 300), he calls a ram from (400, 300), beyond a fence at x = 325. It dithers against the yarn at the edge of its sight, and one call wears that 60% through. The ticket has yarn stop a called sheep as it would a grazing one, which wears nothing.
- **A second finger can't press Keep facing or Pause** while the first is steering, though it can press Darn. A phone has no Shift, so the player has to lift the steering finger to keep facing.
- **A saved album that can't be read is set aside without a word.** The player sees an empty week. Its text is kept in storage, but the page offers no way back to it. Full storage does get a notice.
- **A ragged full pen replaces a perfect portrait for good,** as README.md says. The buttons stay.
- **B does nothing on a Russian layout,** where that key types "и". README.md says that such keys go by their letters, which leaves only the button.
