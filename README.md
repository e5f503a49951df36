# The Unraveling Sheep Suit

This is a herding game for a web browser. You're a wolf with a week's work as a shepherd, and a knitted sheep suit to do it in. Each day you have to get a flock into its pen. Sheep follow whichever side of you looks woolly and flee whichever side shows wolf, and brambles pull the suit out behind you. So you lead the flock while the suit lasts, and drive it once the suit has gone.

## Run it and win Monday

The game is written in Stet, and needs Node 22.15 or later. Run this in the project's folder, and open http://127.0.0.1:8080 in a window that's wider than it's tall:

    stet run --watch

1. Click Start work.
2. Hold the Right arrow for a second and a half, which takes the wolf between the two huddles of sheep.
3. Hold Up for half a second, and then Down for three quarters of a second. A heart shows over each sheep that's following him.
4. Hold Right for a second, and then wait a second for the flock to catch up. Do that four times, keeping clear of the brambles.
5. Wait in the pen while the gate shuts.

The head count says "6 of 6 in the pen", you win all three buttons, and the portrait is called "Every Inch a Sheep". If a sheep gets left behind, trot back for it, or press R to start over. This command plays those same steps in Chromium, and checks that they win:

    stet test site/src/app.tests --only README

## The rules

The field is 960 by 600 units, and a tick is a sixtieth of a second. Distances are measured between middles.

**The suit** has 200 stitches, with 50 each on the hood, the left flank, the right flank and the rump. A side is woolly with 26 or more, and otherwise it shows wolf. Stitches on the suit and stitches on the ground always add up to 200. The suit is knitted up again for each try, though on two days some of it comes undone on the way to work.

**Each sheep reacts to the side of him that it can see.** It sees his nearest side from within 190, even over walls and past other sheep. The ground is pale where it would see wool, and dark where it would see wolf. It comes straight toward wool, and may stop within 55. It runs straight away from wolf, but a wall can turn that into a slide, so a cornered sheep may slip past him. Sheep that are pressed together jostle apart. A fleeing one also swerves toward the flock and off the boundary, though never so hard that it turns round.

**Brambles** don't harm sheep, but every step that he takes among them catches the side that's turned to the thorn. A thread then runs from that side until he bites it. If the side is bare, the thread takes the rump, the flanks and last the hood.

**Loose yarn is a fence.** A sheep that follows or flees wears through it, and no sheep gets over it until it snaps. Snapped yarn stays on the ground.

**Biting** ends a thread, and takes 40 ticks in which he can't be steered. If he was on his way to a place, he carries on afterward. If he had halted, the bite costs no stitches. Sliding along a wall at under a sixteenth of his pace counts as a halt. After any bite he stays free among thorns until he's steered a way that he can go, even if a key is still pressing him against a wall.

**One side is chosen** for unpicking and darning, and each try begins with the rump. The choice can be changed only during play, and doesn't change a running thread.

**Unpicking** starts a thread from the chosen side, just where he stands. He can't unpick while a thread runs, while he bites, or when that side has no stitches.

**Darning** halves his pace. On every sixth tick since it was turned on, he sews the nearest stitch within 40 onto the chosen side, or the latest laid if there's a tie. He can't use snapped yarn, but worn yarn is as good as new when it's laid again. Darning turns itself off when a thread starts or the chosen side is full, and can't be turned on then or while he bites. A pause keeps it on, and each try begins with it off.

**A darn fools the sheep, but not the farmer.** A stitch is *kept* if it has never left the suit in this try, even on the way to work. Sheep go by kept and darned stitches together, and a thread pulls out the darned ones first. The farmer counts only the kept ones, and calls you a credit to your species only if they would make the hood woolly. A darned suit is never "Every Inch a Sheep".

**A bleat** calls each sheep that's within 400 and outside the pen at that moment. For three seconds, a called sheep that can't see him heads for the spot where he bleated. It goes as a follower would, but wears no yarn. Whenever it can see him it follows or flees as ever, so one that's called toward a bare side dithers at the edge of its sight. He can bleat in any suit or none, and it costs no stitches, but he can't while he bites or within ten seconds of his last bleat. A pause holds both the call and the wait, and each try begins with him ready.

**A sheep counts as penned only while it's inside the gate.** The clock starts at his first step, bite or bleat. The day ends when the whole flock has been in the pen for a second and a half, when you count heads, or after three minutes.

**A full pen wins a button.** With a full pen, there's another for keeping enough stitches and a third for being quick, and they can be won on different tries. The browser keeps an album with each day's buttons and the latest portrait of those with the most sheep, so a ragged full pen replaces a tidy one.

### The controls

| To | Do |
|-|-|
| Trot | Use the arrow keys or WASD, or click, tap or drag on the field. |
| Walk sideways or backward | Hold Shift, or turn on Keep facing (F). |
| Bite the thread | Press Space. |
| Choose a side | Click or tap its gauge, or press 1 to 4. |
| Unpick, darn or bleat | Press Q, E or B, or use the buttons. |
| Pause, start over or mute | Press P, R or M. |

WASD and 1 to 4 go by their places on a QWERTY keyboard, and the rest go by their letters, with or without Shift. Where a layout puts one of those letters on a key that steers, as Colemak does with R, that key only steers.

The first finger on the field steers until it's lifted, and then the earliest of the others takes over. With none left he carries on to the last place, unless the browser interrupted the touch. A second finger can work Bite thread, Unpick, Darn, Bleat and the gauges.

When a click or a tap on a card's button starts play, another press within half a second and 30 px of it does nothing. Every other press, and every key, acts at once.

On screens from 568 by 320 or 320 by 568 upward, each card opens with its heading readable and the header in reach, and scrolls to the rest. If the browser restarts its graphics, the pictures come back and the day is unchanged.

## What is proved and what is only tested

    stet prove          # proves the claims
    stet test           # runs the tests, of which the page's need Chromium
    stet test --scripts # also restarts Chromium's graphics, and needs Python 3.10 or later

The proofs cover the rules, and not the page. They say which way a sheep steers, and not where it ends up. They allow about a thousandth for rounding, and leave out the direction of a sheep that's within 1 of him or of the spot where he bleated, or within 0.01 of the edge of its sight. They take it that everyone stays on the field and that he always faces some way, which is tested by generated play.

- **The suit.** The sum of 200 and the limit for woolly are proved. So is it that the suit loses nothing without a thread or a thorn, and that only a darn puts a stitch back or takes yarn off the ground. How each try begins is only tested.
- **Sight.** It's proved which side a sheep sees, and that on every tick it steers toward wool or away from wolf, bent only by jostling and a swerve. Neither of those touches a sheep that's 161 from any other and 80 from the field's edge. It's also proved that what a sheep wants doesn't depend on him while it can't see him. Grazing, and the way and strength of jostling and a swerve, are only tested.
- **Brambles.** It's proved that only a thorn or unpicking starts a thread, that even the gentlest steered step among thorns is caught, and that a thorn takes only the side that's turned to it until that's bare. Finding the thorn, how many stitches it costs and where the yarn falls are only tested.
- **The fence.** It's proved that snapped yarn stays snapped until the day ends. That no sheep gets over sound yarn is checked on every step, and tested on generated tangles. How long it holds is only tested.
- **Biting.** It's proved that a bite takes its 40 ticks and ends the thread, that it's free if he's taken to have halted, and that he then stays free among thorns. Telling that he has halted, which ways he can go, and that he carries on are only tested.
- **Unpicking and darning.** It's proved when each is allowed, where an unpicked thread starts, which stitch is darned on which tick, and that darned stitches come out first, so the kept ones never rise. His half pace, and that worn yarn is new again, are only tested. So is it that a thread which ends within its first tick still turns darning off.
- **Bleating.** It's proved when he can bleat, who hears it, which way they steer and for how long, and that it changes neither his wool nor what any other sheep wants. A called sheep's exact pace, that it wears no yarn, and what a pause does are only tested.
- **The pen.** It's proved that the head count is the number inside the pen at that moment, that no sheep goes missing, and just when a day ends by itself. That walls and ponds stop everyone, and that the gate is the only way in or out, are only tested.
- **The buttons and the album.** It's proved that no button is won with a sheep left out, that the one for stitches goes by the kept ones, and which suit is "Every Inch a Sheep". It's also proved that recording a day takes no button away and keeps the right portrait. The time target and the farmer's remarks are only tested, and a scripted shepherd wins all 21 buttons. That a saved day has at most 20 sheep, and no more darns than stitches, is checked as the album is read.
- **The page.** The controls, the clock, the layout, the drawing and the saving are only tested. Those tests play by keys, mouse and touch, and read back figures and pixels at chosen moments, so they don't cover every picture.

## Limits

- The advice can go stale. Thursday's still says "Your rump is bare" after you've darned it.
- A Space or a tap that comes just too late for the field can dismiss the head count.
- A second finger can't press Keep facing or Pause.
- An album that can't be read is set aside with no notice.
- The wait for the gate to shut counts toward the time target.
- Forced colors, screens below the smallest size, and keyboard layouts without Latin letters aren't fully served.

Stet's pages are experimental. The game has been tried only in Chromium, and nobody has listened to its sounds.

## The code

- site/src/rules/ has the game, with no vars or views. Start with sight.stet, wool.stet and pasture.stet. The folder pasture/ has a file for each of the walk, biting, needlework, bleating, the flock and the gate. Each file has its own rule's claims, and its tests lie beside it. The seven fields are in jobs.stet.
- site/src/art/ paints the field and the portrait.
- site/src/ has the page. There game.stet runs the day, controls.stet and commands.stet take the input, and app.stet puts the views together.
- test/ has the script that restarts the browser's graphics.

`stet release` writes the finished site to site/dist.

The page uses Stet's look, icons, dialog, tooltips and shortcuts. It leaves out toasts, since the advice has to stay under the field and not fade, and extra/data_table, since there's no table. The cards aren't dialogs, because those are modal and the days have to stay in reach. The days and the gauges aren't tabs or radio buttons, because those would take the arrow keys that steer.
