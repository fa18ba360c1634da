# Down Past the Choughs

A game in a web page, drawn in SVG. You go down a sea cliff on a rope to count the nests of choughs,
which are red-billed crows. When you swing, so does all the rope above you, and it can sweep across
the nests that you've already passed. Spurs and anchors are how you keep it off them.

    stet run --watch    # serves it at http://127.0.0.1:8080
    stet test --scripts
    stet prove

It's written in Stet, whose pages are experimental. It has only been tried in Chromium.

## How to play

| Keys | |
|-|-|
| ← → or A D | Run sideways. On a long rope your boots hold about 25° from plumb, and beyond that you slip back. |
| ↓ ↑ or S W | Pay out rope, or haul it in. |
| Space | Kick away from the face. In the air you swing freely, and rope runs out twice as fast. |
| C or E | Clip the anchor that's within reach, or unclip it. |
| Q | Flick the rope out of your latest clip, however far away that is. |
| R, P or Escape, M | Start again, pause or carry on, mute. |

There are buttons for fingers too. Stop inside a nest's white ring to count it, and keep yourself
and your rope out of the red one. Reaching the boat ends the descent. The survey then lists the
nests, and draws the area that the rope swept.

There are five cliffs. A full count earns one star, a full count with no bird flushed earns two, and
doing that within par earns three. Your best surveys are kept in the browser. If you're stuck, pause
and watch the warden.

## What must always hold

1. The rope never passes through a spur.
2. The rope comes off spurs and clips in exactly the reverse order that it went on.
3. A clip holds everything above it. Clips change only when you ask, one at a time, and only the latest
   is ever undone, whether by C or by a flick.
4. A nest counts once, after a steady look from outside its alarm distance.
5. A bird flushes when, and only when, you or the rope comes within its alarm distance, and it never
   comes back. That includes the rope's way across in a flick.
6. The swept area is all that the rope has passed over, and nothing else.
7. A survey of one cliff never changes another's best.
8. Every cliff can be done for three stars, and the warden shows how.
9. A number always means the same cliff, however and whenever you reach it.

## Flicking

A flick is an unclip that needn't be within reach. It doesn't move you, it costs nothing, and the
survey tells it like any unclip.

- **A flick does nothing while the rope is on a spur that it caught on since the clip.** The rope comes
  off things in exactly the reverse order that it went on, so swing it off the spur first. A flick is
  for when you're swinging from an anchor.
- It needs your feet on the rock, and isn't kept for the landing. It does nothing while you're paused,
  watching the warden or on a survey, and it doesn't start the clock. On a cliff with anchors there's a
  "Flick" button, which looks unready whenever a flick would do nothing.
- One press undoes one clip, however long it's held, and two presses in one tick count as one. If C or
  E comes in the same tick, the flick is ignored, even with no anchor in reach.
- The freed rope pulls taut at once, so it may come off spurs above the anchor, or catch on others. If
  that leaves you too far from plumb, you slip as usual.
- All that the rope crosses counts as swept. A bird flushes at that tick, by the rope, if the rope
  crosses its red ring or comes to lie in it. That's judged on the face, even if you kick in the same
  tick.

## The uncharted coast

Beyond the five there are three thousand more, each made from its number when you choose it.

| Numbers | Grade | Depth | Nests | Spurs | Anchors | The warden's rope |
|-|-|-|-|-|-|-|
| 1000–1999 | Easy | 30–40 m | 3–4 | 0–2 | 0 | |
| 2000–2999 | Stiff | 40–50 m | 4–5 | 1–3 | 0–3 | catches on a spur or is clipped |
| 3000–3999 | Severe | 50–60 m | 6–7 | 2–5 | 1–4 | does both |

On the title you can take today's cliff, a grade's lowest number that you haven't starred, a number
that you type, or one that you've starred. To share one, send its address, which ends like
`?cliff=2417`, or press "Copy link" on its survey.

- No two cliffs share a layout. Red rings, spurs and anchors lie wholly on the face and apart, and no
  two anchors are within reach at once. At least one nest can't be seen from straight below the stake.
- On Stiff and Severe, a rope running straight from the stake to the warden would flush a bird.
- The warden keeps body and rope at least 40 cm beyond every alarm distance. Par is one and a half
  times the warden's time, rounded up to a whole second.
- Today's cliff is 2000 on 1 January 2027, and one more each day by your device's calendar, round and
  round the Stiff grade. "Next cliff" goes round its grade too.
- A cliff is starred once it has one star. Bests are kept by number, and two cliffs may share a name.
- The title scrolls as a whole, with the five first and the starred list last. Past 300 starred cliffs,
  that list draws only the rows near the screen, so a screen reader gets the rest as it's scrolled.
- A number is written in digits alone, with any spaces round it. So "+2417" and "2417.0" are refused.
- The address follows the game without adding to the browser's history, so Back leaves the game. A bad
  number is taken off the address at once, and its refusal stays until you start a cliff.
- Every anchor, on any cliff, shows its letter on the rock, as on the map.

## The rules

Where the brief was silent, these were decided:

- A steady look lasts 1.25 s, with your feet on the rock, within 60 cm of where it began. It's measured
  from there, so a slow slip can start it over near its end. You can see into a nest from up to 2.4 m
  beyond its alarm distance.
- Distances count height off the face, so a kick can carry you and the low end of the rope over a
  nest. The climber is measured at the harness. A spur is too tall to kick over.
- Counting and flushing are separate. A counted bird can still flush, and a deserted nest can still
  be counted. A flushed bird doesn't come back.
- You can reach an anchor from 1.7 m, counting height off the face. A clip holds everything above it.
  Only the latest clip can be undone, and only once the rope is off any spur that it caught on since.
- A clip or a flick takes no tick of its own, so one tick can have both that and a step. What the rope
  crosses both ways within one tick isn't recorded.
- Hauling in takes you back up round any spur, with or without rests, and stops about a meter from the
  latest clip or the stake. If a spur slows you to under 10 cm a second, you heave yourself on round it,
  unless you're running or in the air. Paying out can leave you standing on top of a spur, until you run
  off it.
- Within 80 cm of the anchor that you're swinging from, or of the stake, rope runs out by itself.
- The survey doesn't tell of an unclip if the rope's next change is to be clipped there again.
- The clock starts with your first move, and no nest counts until then, even if you begin inside its
  white ring. C is a move even with no anchor in reach. Opposite keys cancel out, and aren't one.
- R and "Watch the warden" end a descent without asking, since a quick retry matters in a race against
  par.
- Nothing that you press in a survey's first second takes it away, even if the press ends later. Its
  buttons look unready until then. It can be read and scrolled at once, and a new best is saved at once.
- Every message on the screen is about the descent that's on the screen. However a descent begins, it
  shows none from an earlier one.
- W, A, S, D, E, C and Q go by their places on a QWERTY keyboard. On any layout, the key that types C
  also clips, and the one that types Q also flicks. Where a letter and a place clash, the place wins.
  So on AZERTY, the key that types Q runs left, and the one above it flicks.
- A key that's held acts only on the screen where it was pressed. Holding one never does more to the
  screens than pressing it once.
- Whatever one finger is doing in a descent, another's press on a button works. So no finger scrolls,
  zooms or selects text there. The title, the pause and the survey do scroll by touch.
- A tap acts once, as the finger lifts from the button that it landed on, and presses nothing on the
  screen that follows. The pause's buttons also work under a thumb that's still down from the descent.
- On any phone from 320 by 568 up, either way round, with a font size from 16 to 24 px, every button of
  a descent is wholly on the screen, at least 44 px each way, and clear of the other buttons, the counts
  and the clock. To that end the buttons don't grow with the font, and their labels and the advice grow
  only as far as there's room. A flush's message may still cover controls for its 3 s.
- R, P and M work while you're climbing or watching the warden. While you're paused, P is "Carry on"
  and R is "Start from the top". On a survey, R is "Go again" or "My turn". Each acts once a press.

### Proved

The game works in whole centimeters, and moves in ticks, 120 a second. The rules below hold at every
tick, on any cliff and with any controls. The proofs share three gaps:

- They say nothing of the moments between two ticks, apart from the rope's way across in a flick.
- They don't say that the climber or the rope ever moves. That a step, a clip or a flick works, and
  that the rope comes off a spur when it should, are only tested.
- They stop short of the page. Reading your keys and the date, all that's drawn or told, and saving
  your survey under the cliff that you played are only tested.

The rope:

- **It never passes through a spur.** No point of it is inside one, and it has gone round each spur as
  many times as the climber has, and the same way. This is checked on every move, clip, unclip and
  flick, and one that would break it is refused. The proof takes each spur to be convex, with its
  corners clockwise round its center, which is only tested. (`spur.stet`, `rope.stet`, `descent.stet`)
- **It unwraps in exactly the reverse order that it wrapped.** Whatever it comes off is the latest
  thing that it's still on. (`rope.stet`, `descent.stet`)
- **A clip holds everything above it.** Clips change only when you ask, one at a time, and only the
  latest is ever undone. Except in a flick, the anchor must be within 1.7 m. The first anchor within
  reach is always offered, unless it's clipped and the rope has since caught on something else or been
  clipped again. (`rope.stet`, `descent.stet`)
- **A flick undoes your latest clip and no other, and only when you ask.** You must be on the rock and
  swinging from that anchor, with no C in the same tick. Freeing the rope doesn't move you, but that
  you then move just as usual is only tested. (`rope.stet`, `descent.stet`)
- **The swept area is all that lay between the rope at one tick and the next, and nothing else,** even
  in the air. It's measured in level strips 10 cm high, along the middle of each, to a centimeter. The
  total counts each part once, and is rounded to a square meter. (`outline.stet`, `sweep.stet`,
  `descent.stet`)

The nests:

- **A nest counts once, after a steady look from outside its alarm distance.** It counts just when one
  look has lasted 1.25 s, and then stays counted. A look starts over whenever you leave the rock or the
  white ring, or stray more than 60 cm from where it began. Only tests check that the code has
  the right figures for the time, the 60 cm and the ring's width. (`nest.stet`, `descent.stet`)
- **A bird flushes when, and only when, you or some point of the rope is within its alarm distance,**
  and it never comes back. Your place is taken to the nearest centimeter. Your height off the face is
  rounded up, and is never over 3.52 m. (`nest.stet`, `geometry.stet`, `climber.stet`, `descent.stet`)
- **That includes the rope's way across in a flick.** A flick flushes just the calm birds whose nests
  lie between the rope before it and the freed rope, or whose red rings the freed rope touches. That
  those are exactly the ones that the rope comes too near on its way is only tested, against flicks in
  slow motion. (`flick.stet`, `outline.stet`, `nest.stet`, `descent.stet`)

The stars and your bests:

- Stars are given as "How to play" says. (`survey.stet`)
- **A survey of one cliff never changes another's best,** or gives it one. (`logbook.stet`,
  `place.stet`)
- A cliff keeps the most stars that you've earned on it. With the same stars, the faster time is kept.
  (`logbook.stet`)
- The starred list has just the uncharted cliffs that have a star, in order. A grade offers its lowest
  number that has none, or else its first. (`logbook.stet`)
- Each date's cliff, the next cliff and par are worked out as "The uncharted coast" says. Timing the
  warden for par is only tested. (`uncharted.stet`, `explorer.stet`)

### Only tested

- That the rope catches on the right corners, stays taut and comes free again. In random walks, a step
  or a clip is refused only where it meets rock, and in random play neither is ever refused.
- That a flick works whenever its button looks ready, and leaves the rope as if it had never been
  clipped. That's tried in random walks and random play, and with the rope exactly against a corner.
  It would fail with the rope pinched exactly between two spurs, so every cliff is checked for that.
- That a descent with no flick is unchanged. A test holds a fingerprint of 36 descents from before
  there were flicks, in none of which a haul stalls.
- How the climber moves, which is worked out in floats. The claims would let the climber be stuck, so
  tests check that after random play there's a way back up and a way down to the boat, and that
  hauling in stops about a meter short. Hauling is also tried round 860 drawn spurs, with random rests.
- That every cliff can be done for three stars, as the warden does with a player's controls, and that
  no two anchors are within reach at once.
- The rules of the uncharted cliffs. Before you're given one, the warden goes down it by the game's own
  rules, so its full count and its 40 cm of room are checked on every call. The tests make all three
  thousand, and check each against the table, its advice and every rule for its layout and its warden.
  Random play is tried on only a few of them.
- That a number always means the same cliff. A test holds fingerprints of all three thousand and of the
  warden's way down every cliff, and `stet test --js` gets the same ones from the page's JavaScript.
- That a cliff is ready within a second. `test/ready.mjs` times those that take the most work, which
  need about 0.2 s on a desktop, and 0.6 s with its processor slowed four times.
- The address and "Copy link". `test/link.mjs` tries a clipboard that refuses.
- The page: that it plays 120 ticks a second, what it shows and saves, and its keys and buttons. On
  the five and on four uncharted cliffs, each ring, spur and anchor is read back and compared with the
  rules. On the five, so are the counts that a screen reader is given, and on two, each stretch of the
  survey's swept area. The scenery is only tested to vary, and the sound to be set up and not to fail.
- That a survey outlasts each kind of press in its first second, that each way of beginning a descent
  leaves no message behind, and that a held key does no more to the screens than one press.
- That fingers don't get in each other's way, which is tried only with emulated ones. Those have no long
  press, so that a resting finger opens no menu and selects no text isn't tested.
- That a descent's buttons fit a phone. `test/phones.mjs` measures them on sixteen screens, at five font
  sizes. It leaves out a message's ×.
- That a screen reader gets all that a cliff's button shows, which is read from the markup. Other
  keyboard layouts are tested with made-up key events, and for Dvorak by `test/dvorak.mjs`.

## The code

It's all in `site/src`.

| | |
|-|-|
| Rules | `geometry`, `spur`, `wrapping`, `rope`, `flick`, `nest`, `climber`, `outline`, `sweep`, `descent`, `survey`, `logbook`, `news` |
| Lemmas | `spur_lemmas`, `outline_lemmas` |
| Cliffs | `cliff`, `coast`, `warden`, `place` |
| Uncharted cliffs | `uncharted`, `explorer`, `layout`, `draft`, `naming` |
| State | `game`, `address`, `keys`, `fingers`, `input`, `announcer` |
| Views | `app`, `menus`, `hud`, `report`, `chart`, `scene`, `ledge`, `figures`, `scenery`, `rockface` |

An uncharted cliff is laid out round a simulated descent. So a change to how the climber moves or the
warden steers would change the cliffs that people have starred and shared, as would one to the layout
or the lists of names. The fingerprint in `explorer.tests` is there to stop that.

The page uses Stet's look, icons, dialogs, toasts and shortcuts. It leaves out these parts:

- `extra/data_table`, since the survey's nests are a short list that's numbered to match the map,
  with nothing to sort or filter. The starred cliffs are buttons like the five's, in one fixed order.
- `extra/zoomable`, since the whole map fits on the page, and the game's own view follows the climber.
- `widgets/shortcuts` for the keys that move the climber, since those are held and not just pressed.
