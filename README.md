# Down Past the Choughs

This is a game in a web page. You go down a sea cliff on a rope to count the nests of choughs, which are
red-billed crows. When you swing, so does all the rope above you, and it can scare the birds off nests
that you've already passed. Rock spurs and anchors are how you keep it away from them.

The game is written in Stet and drawn in SVG.

    stet run --watch       # serves the game at http://127.0.0.1:8080
    stet test --scripts    # runs the tests
    stet prove             # proves the claims

## How to play

Stop inside a nest's white ring to count it. Keep yourself and your rope out of its red ring, which is
its alarm distance, or the bird *flushes* and flies away. To count a first nest:

1. Open the game, and choose Thrift Head.
2. Hold ↓ for about 2.5 s, and let go. You're now inside the first white ring.
3. Wait 2 s. The nest shows "✓ 4 eggs", and the count is "1 of 3".
4. Hold ↓ until you reach the boat. The survey lists the nests, with Pink Ledge counted, and maps any
   area that the rope swept.

| Keys | What they do |
|-|-|
| ← → or A D | Run sideways. On a long rope your boots hold about 25° from plumb, and beyond that you slip back. |
| ↓ ↑ or S W | Pay out rope, or haul it in. |
| Space | Kick away from the face. In the air you swing freely, and rope pays out twice as fast. |
| C or E | Clip the rope to an anchor within reach, so that you swing from there, or unclip it. |
| Q | Flick the rope out of your latest clip, however far away that is. |
| R, P or Escape, M | Start again, pause or carry on, and mute. |

There are buttons for fingers too. If you're stuck, pause and watch the warden go down.

A full count earns one star, doing that with no bird flushed earns two, and doing both within par earns
three. The browser keeps your best survey of each cliff: most stars first, and then the faster time.

## What must always hold

1. The rope never passes through a spur.
2. The rope comes off spurs and clips in exactly the reverse order that it went on.
3. A clip holds everything above it. Clips change only when you ask, one at a time, and only the latest
   is ever undone, whether by C or by a flick.
4. A nest counts once, after a steady look from outside its alarm distance.
5. A bird flushes when, and only when, you or the rope comes within its alarm distance, and it never
   comes back. That includes the rope's way across in a flick.
6. The swept area is all that the rope has passed over, and nothing else.
7. A survey of one cliff never changes another's best.
8. Every cliff can be done for three stars, and the warden shows how.
9. A number always means the same cliff, however and whenever you reach it.

## The other rules

### The descent

- The game works in whole centimeters, and in ticks, 120 a second.
- The clock starts with your first move, and no nest counts until then, even if you begin in its white
  ring. C is a move even with no anchor in reach. A flick isn't, and opposite keys cancel out.
- A steady look lasts 1.25 s, with your feet on the rock, within 60 cm of where it began. So a slow slip
  can start it over. The white ring is 2.4 m wide.
- A counted bird can still flush, and a deserted nest can still be counted.
- Distances are from your harness, and count height off the face. So a kick can carry you and the low
  end of the rope over a nest, though never over a spur.
- Hauling takes you up round any spur, with or without rests, and stops about a meter from the latest
  clip or the stake. If a spur slows you to under 10 cm a second, you heave on round it, unless you're
  running or in the air. Paying out can leave you on top of a spur, until you run off it.
- Within 80 cm of the anchor or stake that you swing from, rope runs out by itself.

### Clips and flicks

- You can reach an anchor from 1.7 m. Each shows its letter on the rock, as on the map.
- A flick is a free unclip that doesn't move you. You must be on the rock and swinging from that anchor,
  so first swing the rope off any later spur. Otherwise the press is lost, as it is while you're paused,
  watching or on a survey. A cliff with anchors has a "Flick" button, which looks unready at those times.
- One press makes or undoes one clip, however long it's held. Two in a tick count as one, and C or E
  overrules a flick in the same tick, even with no anchor in reach.
- The freed rope pulls taut at once, so it may come off spurs or catch on others, and you may slip. Its
  way across is judged on the face, even if you kick in the same tick.
- A clip or a flick shares its tick with a step. What the rope crosses both ways in a tick isn't swept.
- The survey tells a flick like any unclip. It leaves out an unclip if the next thing to tell is that
  you clipped the same anchor again.

### The cliffs

The title has five cliffs. Enter starts the first that has under two stars, or else Thrift Head. Beyond
them is the uncharted coast, whose three thousand cliffs are each made from a number, by these rules.

| Numbers | Grade | Depth | Nests | Spurs | Anchors | The warden's rope |
|-|-|-|-|-|-|-|
| 1000–1999 | Easy | 30–40 m | 3–4 | 0–2 | 0 | |
| 2000–2999 | Stiff | 40–50 m | 4–5 | 1–3 | 0–3 | catches on a spur or is clipped |
| 3000–3999 | Severe | 50–60 m | 6–7 | 2–5 | 1–4 | does both |

- No two share a layout, though they may share a name. Red rings, spurs and anchors lie wholly on the
  face and apart, and no two anchors are in reach at once. Some nest can't be seen from straight below
  the stake.
- The warden keeps body and rope at least 40 cm beyond every red ring. On Stiff and Severe, a rope
  straight from the stake to the warden would flush a bird.
- Par is one and a half times the warden's time, rounded up to a whole second.
- You can take today's cliff, a grade's lowest number with no star, one from the list of those with a
  star, or one that you type. A number is digits alone, with any spaces round it. A bad one is refused,
  and the refusal stays until you start a cliff.
- Today's cliff is 2000 on 1 January 2027, and one more each day by your device's calendar. Like "Next
  cliff", it goes round and round its grade.
- To share a cliff, press "Copy link" on its survey, or send its address, which ends like `?cliff=2417`.
  The address follows the game, and drops a bad number at once. It adds nothing to the browser's
  history, so Back leaves the game.

### Keys, fingers and screens

- W, A, S, D, E, C and Q go by their places on a QWERTY keyboard. The keys that type C and Q work too,
  unless their places have moves. So on AZERTY, the key that types Q runs left.
- R, P and M work while you climb or watch. P and R also work in a pause, and R on a survey. R and "Watch
  the warden" end a descent without asking.
- A held key acts only on the screen where it was pressed, and does no more to the screens than one press.
- No press that begins in a survey's first second takes it away, and its buttons look unready until then.
  It can be scrolled at once, and a new best is saved at once.
- Every message on the screen is about the descent that's on the screen.
- Whatever one finger is doing in a descent, another can press a button there, or on the pause that
  follows. So no finger scrolls, zooms or selects in a descent, though the other screens scroll.
- A tap acts once, as it lifts from the button that it landed on, and presses nothing on the next screen.
- On any phone from 320 by 568 up, either way round, with a font of 16 to 24 px, every button of a
  descent is wholly on the screen, at least 44 px each way, and clear of the other buttons, the counts
  and the clock. So the buttons don't grow with the font, and labels and advice grow only if there's room.
- The title scrolls as a whole, with the five first and the starred cliffs last.

## What is proved

Rules 1 to 7 are proved as far as this table says, for every tick, on any cliff and with any controls. The
proofs say nothing of the moments between ticks, except in a flick. They don't say that anything ever
moves, and they stop short of the page. The claims in `descent.stet` are marked with their rules' numbers.

| Rule | Its claims | How far they go |
|-|-|-|
| 1 | `Rope`, `Rope.is_led_from` | No point of the rope is in a spur, and it has gone round each just as you have. That's checked on every move, and one that would break it is refused. Spurs are taken to be convex and clockwise. |
| 2 | `Rope`, `replayed` | Whatever the rope comes off is the latest thing that it's still on. |
| 3 | `changes_clips_as_asked`, `Descent.offer`, `Descent.can_flick`, `Descent.flick` | C acts only on the first anchor within 1.7 m, which is offered unless it's clipped and the rope is held beyond it. A flick happens only when its rules allow, and freeing the rope doesn't move you. |
| 4 | `nest.follows`, `counts_only_from_a_distance` | A nest counts just when one look is complete, and any break starts the look over. Only tests check the 1.25 s, the 60 cm and the 2.4 m. |
| 5 | `nest.follows`, `birds_see_any_flick` | Your place is rounded to a centimeter. Your height is rounded up, and is never over 3.52 m. A flick flushes just the calm birds that lie between the rope's two paths, or whose red rings the freed rope touches. |
| 6 | `Sweep.is_extended_from` | It's measured along the middles of level strips 10 cm high, even in the air. The total counts each part once, and is rounded to a square meter. |
| 7 | `Logbook.enter_on` | A survey becomes the best just when it has a star and beats the old one, on stars and then on time. |

The stars, the starred list, and the cliff that the title or a grade offers are proved too. So are each
date's cliff, the next uncharted cliff, and the sum that turns the warden's time into par.

## What is only tested

- **Rule 8 and the cliffs.** The tests send the warden down all 3,005 cliffs, check that every spur is
  convex, and check each uncharted one against all its rules. Its full count and 40 cm of room are also
  checked whenever it's made. `test/ready.mjs` checks that the hardest to make are ready within a second.
- **Rule 9.** `explorer.tests` holds fingerprints of the uncharted cliffs and of the warden's way down every
  cliff. `stet test --js` gets the same ones from JavaScript.
- **That things move, and move rightly.** In random play on a few cliffs (`wild.tests`), no step or clip is
  refused, the rope stays taut, and there's always a way to the boat. A third fingerprint pins 36 descents.
- **Hauling** (`hauling.tests`). It's tried after random play, and round 860 drawn spurs.
- **Flicking** (`flick.tests`). A ready flick works, leaves the rope as if it had never been clipped, and
  lets you move on as usual. A flick in slow motion checks that it flushes exactly the birds that the rope
  comes too near. It would fail with the rope pinched between two spurs, so every cliff is checked for that.
- **The page.** Tests cover its keys, buttons, clock and address, what it draws and tells, and that it saves
  a survey under the cliff that you played. `test/phones.mjs` measures a descent's buttons, apart from a
  message's ×, on sixteen screens. The scenery is only tested to vary, and the sound not to fail.

The game has only been tried in Chromium. Fingers and other keyboard layouts were emulated, a long press
wasn't tried, and what a screen reader gets was read from the markup.

## Known limits

- A key that's held across Back and Forward sticks until it's pressed again.
- One bad entry in the stored logbook hides every best.
- P and R need Latin letters. Colemak's R pays out while you climb, but restarts from a pause. The number
  pad's arrows do nothing.
- On a small phone on its side, the survey's buttons take over half of it.
- A flush's message may cover controls for its 3 s.
- The survey's map draws a calm nest solid red if the rope ends up near it, and its key doesn't say so.
- Past 300 starred cliffs, a screen reader gets the rows only as they're scrolled to.

## The code

It's all in `site/src`. Most tests are named for the file that they check. They share `helpers.tests` for
the rules, and `playing.tests` for the page. `fairness.tests` and `slow_flick.tests` are models, and stay
apart from the code that they check.

| Part | Files |
|-|-|
| Rules | `geometry`, `spur`, `wrapping`, `rope`, `flick`, `nest`, `climber`, `outline`, `sweep`, `descent`, `survey`, `logbook`, `news` |
| Lemmas | `spur_lemmas`, `outline_lemmas` |
| Cliffs | `cliff`, `coast`, `warden`, `place`, `uncharted`, `explorer`, `layout`, `draft`, `naming` |
| State | `game`, `address`, `keys`, `presses`, `fingers`, `input`, `announcer` |
| Views | `app`, `menus`, `hud`, `report`, `chart`, `scene`, `ledge`, `figures`, `scenery`, `rockface` |

An uncharted cliff is laid out round a simulated descent. So a change to the climber, the warden, the
layout or the lists of names can break rule 9.

The page uses Stet's look, icons, dialogs, toasts and shortcuts. It leaves out `extra/data_table`, since
its lists have nothing to sort or filter, and `extra/zoomable`, since the whole map fits on the page. The
keys that move the climber don't use `widgets/shortcuts`, since they're held and not just pressed.
