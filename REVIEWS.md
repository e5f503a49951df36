# Reviews

## 2027-01-08, of 2ba65a5

I played the built page in Chromium by keys, mouse and two fingers, on screens from 320 by 568 to 1280 by 800. I tried double presses, keys with a dialog open, a worse try after a win, a reload, saving the portrait, full storage and a saved album that was cut short. By the rules alone, I played 84 whole days at random, with unpicking, darning, biting and bleating. The stitches always came to 200, the kept ones never rose, and no sheep got over sound yarn or into the pen except by its gate. I found no bug in the rules, and two on the page. I had no real phone, and didn't listen to the sounds.

### Bugs

**1. On a phone that's held sideways, the header hides the head count.**
- Input: on a touch screen of 568 by 320, which is one of the sizes in stage.tests, choose Monday, tap Start work and then Count heads, and scroll the card to its top.
- Right: "Monday's head count, after 0:00" and "0 of 6 in the pen" can be read, since SPEC.md says that each field ends with a head count.
- Seen: neither can be read, however the card is scrolled. The header reaches 125 px down, and the two lines come no lower than 77 to 122 px. The field's name on the briefing is hidden in the same way. At 740 by 360 the header reaches 102 px, and always covers the line with the time. On Sunday at 640 by 360 and at 844 by 340, the card opens with the count under the header, though there it can be scrolled back.

**2. Thursday's advice says that his rump is bare after he has darned it.**
- Input: start Thursday, click the yarn at (130, 80), press E, wait five seconds, and press E again.
- Right: advice that's true of a woolly rump. The game has just told him to darn it, and README.md has the advice stay "for as long as it's true".
- Seen: the gauge reads "33, woolly, 33 darned" and the ground behind him is pale, but the line under the field says "Your rump is bare. Face the flock, use Keep facing, and lead them by walking backward." That sends him backward, at a slower pace, for nothing.

### For the owner to decide

These may all be deliberate, so I don't count them as bugs.
- **A called sheep that can see him ignores the spot.** This is README.md's open question, and it arises with a whole suit too. On Monday's field, with a ewe at (450, 300), he bleats at (300, 300) and trots to (300, 60). After three seconds she's at (312, 109), and the ticket would have her near the spot.
- **A bleat can wear a fence.** Bare-faced at (150, 300), he calls a ram from (400, 300), beyond a fence at x = 325. It dithers against the yarn at the edge of its sight, and one call wears that 60% through. The ticket has yarn stop a called sheep as it would a grazing one, which wears nothing.
- **A second finger can't press Keep facing or Pause** while the first is steering, though it can press Darn. A phone has no Shift, so the player has to lift the steering finger to keep facing.
- **A saved album that can't be read is set aside without a word.** The player sees an empty week. Its text is kept in storage, but the page offers no way back to it. Full storage does get a notice.
- **A ragged full pen replaces a perfect portrait for good,** as README.md says. The buttons stay.
- **B does nothing on a Russian layout,** where that key types "и". README.md says that such keys go by their letters, which leaves only the button.

## 2027-01-09, of a1eec09

I looked where the review above didn't, and its two bugs are still open. In Chromium I tried the built page at 41 screen sizes during play and near sunset, turning a phone during a drag, dark mode, forced colors, blocked storage, leaving and coming Back, a restart of the browser's graphics, places that he can't reach, and presses that land just as a card comes or goes. I played all seven days at random on the page, where the gauges, the kept stitches and the sum of 200 always agreed. I measured the sound, which peaked at a fifth of full scale and was silent when muted, but I didn't hear it. By the rules alone, 21 whole days with no bleat or needlework came out the same as before each of those tickets. I found four bugs. I had no real phone and no other browser.

### Bugs

**1. If the browser restarts its graphics, the field is gone for the rest of that day.**
- Input: start Monday, take a few steps and pause. Have Chromium drop and restore its canvases, as it does when its GPU process ends. I sent the DevTools command `Browser.crashGpuProcess`, with `--use-angle=swiftshader --ignore-gpu-blocklist` so that the canvases were on a GPU. Go back to work.
- Right: the field as it was, since the page, the day and both canvases all survive.
- Seen: the grass, brambles, pond, walls and rails have vanished, and the animals walk on the page's navy background while the clock runs. Starting over doesn't bring them back, though choosing another day does. On an upright phone (390 by 664) the animals are also drawn a quarter turn out, so a tap above him sends him to the right, and the gate is off the picture.

**2. Where a hedge meets the wall, biting doesn't free him, and each bite costs three stitches.**
- Input: start Tuesday, click once on the top of the hedge at (440, 8), and wait five seconds, until he's standing at the wall. Then press Space every two seconds, six times, and touch nothing else.
- Right: the first bite stops the run and costs nothing. README.md gives Bite thread as the way to "stop a run in the suit", and he's standing still. That's what happens after a click at (440, 60), in the same hedge.
- Seen: he stays at (440, 35), and no cross shows that he's still being sent anywhere. After every bite the advice still says "Snagged!" and tells him to bite. The kept stitches go 175, 172, 169 and so on to 157, and his right flank falls from 43 to 25 and shows wolf.

**3. A double click on Start work sends him into a bramble.**
- Input: at 1280 by 800, double-click the middle of Monday's Start work, with 130 ms between the clicks, and wait four seconds.
- Right: he stands at the start with 200 stitches at 0:00. The player only pressed a button, and README.md has the clock wait for his first step.
- Seen: the clock starts, and he trots to where the button was. At 0:04 he has 169 stitches, so the button for keeping 200 is already lost. A double click on Try again leaves him 142. A double tap on a sideways phone (844 by 390) leaves him 149, though on an upright one he stays put.

**4. After a second finger brushes the field, the steering finger is ignored.**
- Input: on a touch screen of 390 by 664, start Monday and hold a finger at (200, 300). Touch (60, 100) with another for 80 ms, and lift that one. Then drag the first to (400, 300), over three seconds.
- Right: he follows the only finger that's on the field, since README.md says that a drag steers him. The game invites a second finger, for Bite, Darn and Bleat.
- Seen: he walks the other way, to (64, 107), and stays there for the whole drag.

### For the owner to decide

These may all be deliberate, so I don't count them as bugs.
- **A press that was meant for the field can dismiss the head count.** On an upright phone the days appear just where Monday's pen was. A tap at (860, 300), 150 ms after the gate shuts, opens Thursday. On a keyboard, a Space that comes 100 ms too late for a bite opens Tuesday. The album keeps the result, but there's no way back to the card or to Save the portrait.
- **The wait for the gate counts against the time target.** With all six in Monday's pen at 0:15, the day ends at 0:16 or 0:17, and "Pen the whole flock …in 0:15 or less" isn't won. Count heads skips that wait, but the advice says to wait for the gate.
- **With forced colors,** as in Windows' high contrast, the gauges that aren't chosen look empty at 50 stitches, and on a white theme the Sound button can hardly be seen. The numbers still show.
- **A sideways phone that leaves the page 280 px or less has to scroll,** by 6 px at 640 by 280 and 28 px at 568 by 270. Only the advice is cut off.
