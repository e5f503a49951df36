# The Unraveling Sheep Suit

A herding game on a 2D canvas. You're a wolf with a week's work as a shepherd, and a knitted sheep suit to do it in. Sheep follow whichever side of you still looks woolly, and flee whichever side shows wolf. Brambles pull the suit out behind you, and the loose yarn makes a flimsy fence. Each of the seven fields ends with a head count and a portrait of what remains, which goes in an album that the browser keeps.

It's written in Stet, whose pages are experimental. It has been tried only in Chromium.

    stet run --watch    # serves it at http://127.0.0.1:8080, and needs Node 22.15 or later
    stet prove          # proves the claims
    stet test           # runs the tests, of which the page's need Chromium
    stet release        # writes the site to site/dist

## Playing

| To | Do |
|-|-|
| Trot | Use the arrow keys or WASD, or click, tap or drag on the field |
| Walk sideways or backward | Hold Shift, or turn on Keep facing (F) |
| Stop a run in the suit | Bite thread (Space), which holds you still for a moment |
| Pause, start over or mute | P, R or M |

The suit has four sides of 50 stitches, and a side shows wolf once it's down to 25. The ground is pale where a sheep would see wool, and dark where it would see wolf. Sheep see him from anywhere in that circle, even over a wall, and they walk through brambles unharmed.

A day ends when the whole flock has been in the pen for a second and a half, when you count heads, or after three minutes. A full pen wins a button, and there's one more for keeping enough stitches and one for being quick. They can be won on different tries. The suit is knitted up again for each try, though on two days some of it comes undone on the way to work.

## The rules that it keeps

**Each sheep reacts to the side of the wolf that it can see.**
- Proved: a sheep that's in range wants to go straight toward him if that side is woolly, and straight away if it isn't. The other three sides make no difference. A whole suit frightens nobody, and nobody follows a naked wolf.
- Only tested: working out the range and the side from where the two stand, and turning that wish into steps. Other sheep, walls and yarn can push a sheep off its course.

**Stitches on the suit and stitches on the ground always add up to 200.**
- Proved, of every value that the wool can take. Yarn that has snapped still lies on the ground and still counts. The stitches that a day's result gives as lost are the number on the ground.
- Only tested: which side a bramble catches, where the yarn lies, and how long it holds.

**A sheep counts as penned only while it's inside the gate.**
- Proved: the head count, during the day and at its end, is the number of sheep whose middles are within the pen's four sides at that moment. The gate doesn't start to shut with a sheep outside, and the flock keeps its size from one tick to the next.
- Only tested: that the gate is the only way in or out, by generated play on all seven fields.

It's also proved that no button is won with a sheep left out, and that recording a day never takes away a button or replaces a portrait with one that has fewer sheep.

Nothing that the page shows is proved. Page tests play it by keys, mouse and touch, and read back its figures and some pixels of the field and the portrait. A scripted shepherd wins all 21 buttons, so they can all be won. Nobody has listened to the sounds.

## The code

- site/src/rules/ has the game, with no vars or views. Start with sight.stet, wool.stet and pasture.stet. The seven fields are in jobs.stet.
- site/src/art/ paints the field and the portrait.
- site/src/ has the page: game.stet runs the day, controls.stet and commands.stet take the input, and app.stet puts the views together.

The page uses Stet's look, icons, dialog, tooltips and shortcuts. It leaves out toasts, since the advice under the field has to stay for as long as it's true, and extra/data_table, since the album is a wall of pictures and there's no table. The cards over the field aren't dialogs, because those are modal, and the days above have to stay in reach. The days aren't tabs, because the arrow keys would then change the day and throw away the one that's being played.
