# The Unraveling Sheep Suit

A herding game on a 2D canvas. You're a wolf with a week's work as a shepherd, and a knitted sheep suit to do it in. Sheep follow whichever side of you still looks woolly, and flee whichever side shows wolf. Brambles pull the suit out behind you, and the loose yarn makes a flimsy fence. You can unpick a fence on purpose, darn loose yarn back on, and bleat to call the strays. Each of the seven fields ends with a head count and a portrait of what remains, which goes in an album that the browser keeps.

It's written in Stet, whose pages are experimental. It has been tried only in Chromium.

    stet run --watch    # serves it at http://127.0.0.1:8080, and needs Node 22.15 or later
    stet prove          # proves the claims
    stet test           # runs the tests, of which the page's need Chromium
    stet test --scripts # also restarts Chromium's graphics, and needs Python 3.10 or later
    stet release        # writes the site to site/dist

## Playing

| To | Do |
|-|-|
| Trot | Use the arrow keys or WASD, or click, tap or drag on the field |
| Walk sideways or backward | Hold Shift, or turn on Keep facing (F) |
| Stop a run in the suit | Bite thread (Space), which holds you still for a moment |
| Choose a side | Click or tap its gauge, or press 1 to 4 for the hood, left flank, right flank or rump |
| Start a fence where you stand | Unpick (Q) |
| Sew loose yarn onto the chosen side | Turn on Darn (E) |
| Call the strays | Bleat (B) |
| Pause, start over or mute | P, R or M |

WASD and 1 to 4 go by where those keys are on a QWERTY keyboard, and the rest go by their letters. Where a layout puts a letter on a key that steers, that key only steers, which leaves the button. Colemak does so with R, AZERTY with Q, and Dvorak with E. Every key works with Shift held. The clock waits for his first step, bite or bleat, and choosing, Unpick and Darn don't start it.

**The first finger on the field steers** until it's lifted, and others on the field don't move him meanwhile. If another is still down then, the earliest takes over. With none left he carries on to the last place, unless the browser interrupted the touch, which stops him. A second finger can work Bite thread, Unpick, Darn, Bleat and the gauges.

**A double click on a card's button counts once.** When a click or tap on one starts or resumes play, another press within half a second and 30 px of it does nothing, whatever is then under it, even if it's held or dragged. Every other press, and every key, acts at once.

The suit has four sides of 50 stitches, and a side shows wolf once it's down to 25. The ground is pale where a sheep would see wool, and dark where it would see wolf. Sheep see him from anywhere in that circle, over walls and rails and past other sheep, and they walk through brambles unharmed. A frightened one heads away from him, but a wall can turn that into a slide along it, so a cornered sheep may slip past him and come a few units nearer. A thorn catches even a side that has no wool left, and then pulls out the rump, the flanks and last the hood.

**Once a wall or anything else has brought him to a halt, one bite frees him and costs nothing.** He stays free until he's steered a way that he can go, even if a key or a finger is still pressing him against the wall. A slide along it at under a sixteenth of his pace counts as a halt. If he bites on his way to a place, he carries on afterward, and every step among thorns catches him.

**One side is chosen,** and each try begins with the rump. It can be changed only during play, and that doesn't change a running thread.

**Unpick** starts a thread from the chosen side, at his middle, and from then on it's like any other. He can't unpick while a thread runs, while he bites, or when that side has no stitches.

**Darn** halves his pace. On every sixth tick since it was turned on, he picks up the nearest stitch whose middle is within 40 of his own, or the latest laid if there's a tie, and it's at once part of the chosen side. Snapped yarn stays where it lies, and worn yarn is as good as new when it's laid again. Darning turns itself off when a thread starts or the chosen side is full, which includes choosing a full one. It can't be turned on then, or while he bites. A pause keeps it, and a new try begins with it off.

**A darn fools the sheep, but not the farmer.** A stitch on the suit is *kept* if it has never left it in this try, even on the way to work, and otherwise it's *darned*. Sheep go by both together, and a thread pulls out a side's darned stitches first. The button for stitches counts only kept ones, and a darned suit is never "Every Inch a Sheep". The farmer calls you a credit to your species only if the hood has 26 kept stitches.

**Bleat** calls each sheep whose middle is within 400 of his at that moment, unless it's then in the pen. For the next 180 ticks, which is three seconds, a called sheep that can't see him heads straight for the spot where he bleated. It goes at its breed's following pace, and stops short and is jostled as a follower is. Walls, rails, ponds and yarn stop it as they would a grazing one. He can bleat with any suit or none, and while he darns or a thread runs, but not while he bites or until 600 ticks after his last bleat. A pause holds both the call and the wait, and each try begins with him ready.

**What a sheep can see outweighs a call.** While a called sheep can see him it follows or flees as ever, and wears yarn as it does so. Out of his sight it takes up what's left of the call, so one that's called toward a bare side dithers at the edge of its sight.

A day ends when the whole flock has been in the pen for a second and a half, when you count heads, or after three minutes. A full pen wins a button, and there's one more for keeping enough stitches and one for being quick. They can be won on different tries. The album keeps the latest portrait of those with the most sheep, darns and all, so a ragged full pen replaces a tidy one. The suit is knitted up again for each try, though on two days some of it comes undone on the way to work.

On screens from 568 by 320 or 320 by 568 upward, every card opens with its heading readable, and scrolling reaches the rest of it. The days, Sound, Album and How to play stay in reach above it. If the browser restarts its graphics, the field, the animals and any portrait come back by themselves, and the day is unchanged.

## The rules that it keeps

The field is 960 by 600 units, and a tick is a sixtieth of a second. The proofs have three limits in common:
- They cover the game's rules, and not the page. Taking the keys, running the clock, drawing, and saving the album are only tested.
- They say which way a sheep steers, and not where it ends up. Its step is only tested, and so is how walls, rails, ponds, yarn and the wolf's body stop it.
- They allow a thousandth or so for rounding, and leave out the direction of a sheep that's within 1 of him or of the spot where he bleated, or within 0.01 of the edge of its sight. They take it that everyone stays on the field and that he always faces some way, which is tested by generated play.

**Each sheep reacts to the side of the wolf that it can see.**
- Proved: a sheep sees him from within 190, and sees the side of him that's nearest to it. It follows if that side has 26 stitches or more, kept and darned together, and otherwise flees, whatever the other three sides have. A whole suit frightens nobody, and nobody follows a naked wolf.
- Proved: a fleeing sheep wants to run straight away from him, at 40 a second or more. A follower wants to come straight toward him. Within 55 it may stop, but it never wants to back away.
- Proved: on every tick, every sheep that can see him steers that way, in the pen or out of it. Only jostling and, if it's fleeing, a swerve can bend its course, and neither touches a sheep that's 161 from any other and 80 from the field's edge. What a sheep that can't see him wants doesn't depend on where he is or what he wears.
- Only tested: which way jostling and a swerve push, and how hard. Sheep that are pressed together move apart, even if that takes one toward a bare side. A fleeing sheep swerves toward the flock and off the boundary, but never so hard that it turns round. How a grazing sheep steers is only tested too.

**Stitches on the suit and stitches on the ground always add up to 200.**
- Proved, of every value that the wool can take. Yarn that has snapped still lies on the ground and still counts. The stitches that a day's result gives as lost are the number on the ground.
- Proved: apart from darning, no stitch goes back on the suit during a day, no yarn on the ground is moved or picked up, and snapped yarn stays snapped.
- Proved: only Unpick or a thorn starts a thread, and the suit loses nothing without a thread or a thorn. Unpick starts it from the chosen side at his middle, just when it's available, and choosing a side leaves the wool as it is. A bite takes 40 ticks, and leaves no thread running.
- Proved: however gently he's steered, a step among thorns leaves a thread running, unless he's biting or has no suit left. On each step a thorn takes only the side that's then turned to it, unless that side is bare. So one hedge can cost him some hood on the way in and some rump on the way out.
- Only tested: finding which thorn touches him and where, how many stitches a bramble or a running thread costs, and where the yarn falls. So is the fence: how long it holds a sheep, and that a snapped stretch lets one through. No sheep's middle gets over yarn that hasn't snapped, even if he shoves it. That's checked on every step, and tested by generated play and on generated tangles.

**Darning never makes wool, and the number of kept stitches never rises.**
- Proved: he picks up a stitch on every sixth tick since darning was turned on, if one that hasn't snapped has its middle within 40 of his as the tick begins, and at no other time. He takes the nearest, or the latest laid of a tie. That one stitch leaves the ground, and the chosen side gains one darned stitch.
- Proved: no tick or move of his raises any side's kept stitches, and a side loses its darned ones first. Darning is never on while a thread runs, while he bites or with the chosen side full, and can be turned on at any other time. Clear of thorns, a tick turns it off only by filling the side.
- Proved: with a full pen, the button for stitches is won just when the kept ones reach the target. A portrait is "Every Inch a Sheep" just when the suit is whole and has no darns.
- Only tested: his half pace, that worn yarn is new when it's laid again, that a thread which ends within its first tick still turns darning off, how each try begins, and that an older album opens undarned.

**A bleat never calls a sheep that didn't hear it, no call lasts more than three seconds, and bleating costs no stitches.**
- Proved: he can bleat just when he isn't biting and hasn't bleated in the last 600 ticks. Just the sheep that are then within 400 and outside the pen hear it, and no tick changes who heard, where or when. Bleating changes nothing else, so the wool, a thread and darning are left as they were.
- Proved: on each of the next 180 ticks, every sheep that heard and can't see him steers by the call, with only jostling added. It wants to go straight to the spot, and within 55 it may stop, as a follower does. Any other sheep, and every sheep after those ticks, wants just what it would with no bleat.
- Only tested: that a sheep which didn't hear him really moves as it would with no bleat, and that one whose call is over goes back to grazing. So are a called sheep's exact pace, where it stops, that it wears no yarn while it can't see him, and what a pause and a new try do. That a try with no bleat plays as it did before was compared once, by hand, with the older build.

**A sheep counts as penned only while it's inside the gate.**
- Proved: the head count, during the day and at its end, is the number of sheep whose middles are within the pen's four sides at that moment. A tick never moves the pen or changes the flock's size. The gate shuts when the whole flock has been inside for 90 ticks running, which is a second and a half, and a day ends by itself just then or after three minutes.
- Only tested: that the gate is the only way in or out. On all seven fields, sheep of each breed are driven and shoved at the rails from both sides, and there's generated play as well.

**A wolf who's standing still loses no stitches by biting.**
- Proved: if he's taken to have halted as a bite begins, he stays where he is and loses no stitch until it ends. After any bite among thorns he stays put, and no thorn catches him, for as long as he's steered no way that he can go.
- Only tested: telling that he has halted and which ways he can go, and that he carries on after a bite when he can. The tests send him on generated errands, from spots on all seven fields where thorns meet a wall or a rail.

**He goes only where the player has steered him.**
- Only tested: a stray press after each of the cards' buttons, on both sides of its limits, and three fingers that come and go at random.

**The field can be seen while he works, and the head count can be read when he has finished.**
- Only tested: each kind of card on 14 sizes of screen, and every canvas after a real crash of Chromium's GPU process.

It's also proved that no button is won with a sheep left out, that recording a day never takes away a button, and that it replaces the portrait unless the old one has more sheep. Comparing a day with its time target is only tested.

A few things are checked as it runs, and not proved, such as that a day's result has at most 20 sheep, and that no side has more darns than stitches. A saved album that breaks either rule is set aside.

Page tests play the game by keys, mouse and touch, and read back its figures and pixels of the field and the portrait. Some play the same day by the rules alone, and compare the picture with that: each sheep and the heart or alarm over it, each stitch of yarn that no animal hides, and the pale and dark ground. Those use chosen moments of a few days, so they don't cover every picture. A scripted shepherd wins all 21 buttons with no needlework or bleating, so they can all be won. Nobody has listened to the sounds.

## The code

- site/src/rules/ has the game, with no vars or views. Start with sight.stet, wool.stet and pasture.stet. The seven fields are in jobs.stet.
- site/src/art/ paints the field and the portrait.
- site/src/ has the page: game.stet runs the day, controls.stet and commands.stet take the input, double_press.stet stops a stray press, and app.stet puts the views together.
- test/ has the script that restarts the browser's graphics.

The page uses Stet's look, icons, dialog, tooltips and shortcuts. It leaves out toasts, since the advice under the field has to stay for as long as it's true, and extra/data_table, since the album is a wall of pictures and there's no table. The cards over the field aren't dialogs, because those are modal, and the days above have to stay in reach. The days aren't tabs, because the arrow keys would then change the day and throw away the one that's being played. For the same reason the gauges are buttons, and not tabs or radio buttons.
