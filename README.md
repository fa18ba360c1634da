# Down Past the Choughs

A game in a web page, drawn in SVG. You go down a sea cliff on a rope to count the nests of choughs,
which are red-billed crows. When you swing, so does all the rope above you, and it can sweep across
the nests that you've already passed. Spurs and anchors are how you keep it off them.

    stet run --watch    # serves it at http://127.0.0.1:8080
    stet test
    stet prove

It's written in Stet, whose pages are experimental. It has only been tried in Chromium.

## How to play

| Keys | |
|-|-|
| ← → or A D | Run sideways. On a long rope your boots hold about 25° from plumb, and beyond that you slip back. |
| ↓ ↑ or S W | Pay out rope, or haul it in. |
| Space | Kick away from the face. In the air you swing freely, and rope runs out twice as fast. |
| C or E | Clip the anchor that's within reach, or unclip it. |
| R, P or Escape, M | Start again, pause, mute. |

There are buttons for fingers too. Stop inside a nest's white ring to count it, and keep yourself
and your rope out of the red one. Reaching the boat ends the descent. The survey then lists the
nests, and draws the area that the rope swept.

There are five cliffs. A full count earns one star, a full count with no bird flushed earns two, and
doing that within par earns three. Your best surveys are kept in the browser. If you're stuck, pause
and watch the warden.

## The rules

Where the brief was silent, these were decided:

- A steady look lasts 1.25 s, with your feet on the rock, within 60 cm of where it began. You can see
  into a nest from up to 2.4 m beyond its alarm distance.
- Distances count height off the face, so a kick can carry you and the low end of the rope over a
  nest. The climber is measured at the harness. A spur is too tall to kick over.
- Counting and flushing are separate. A counted bird can still flush, and a deserted nest can still
  be counted. A flushed bird doesn't come back.
- You can reach an anchor from 1.7 m, counting height off the face. A clip holds everything above it.
  Only the latest clip can be undone, and only once the rope is off any spur that it caught on since.

### Proved

The rules work in whole centimeters, 120 times a second. These hold at every one of those ticks.

- **The rope never passes through a spur.** No point of it is inside one, and a move leaves it going
  round each spur the same way that the climber went. This is checked on every move, and a move that
  fails is refused. What's proved is that the check can't be skipped, and that it lets no rope into
  the rock. (`rope.stet`, `spur.stet`)
- **The rope unwraps in exactly the reverse order that it wrapped.** Its log is only added to, and
  whatever it comes off is the latest thing that it's still on. Moving never takes it out of an
  anchor. (`rope.stet`)
- **A nest counts once, after a steady look from outside its alarm distance.** It counts exactly when
  it has been looked at for 150 ticks in a row, and the count never changes afterward. (`nest.stet`,
  `descent.stet`)
- **A bird flushes when, and only when, the climber or some point of the rope is within its alarm
  distance.** (`nest.stet`, `geometry.stet`, `descent.stet`)
- No part of the swept area is stored twice. (`sweep.stet`)
- Stars are given as described above, and a worse survey never lowers the stars in the logbook.
  (`survey.stet`, `logbook.stet`)

### Only tested

- That the rope catches on the right corners, stays taut and comes free again. In random walks it's
  refused only where the step itself meets rock, and in random play it's never refused.
- How the climber moves, which is worked out in floats.
- Which area the rope swept, and how large that is. It's measured in strips 10 cm high.
- That every cliff can be done for three stars, as the warden does with a player's controls.
- All that the page shows and saves, and its keys and buttons. The sound is only tested not to fail.

## The code

It's all in `site/src`.

| | |
|-|-|
| Rules | `geometry`, `spur`, `wrapping`, `rope`, `nest`, `climber`, `sweep`, `descent`, `survey`, `logbook`, `news` |
| Cliffs | `cliff`, `coast`, `warden` |
| State | `game`, `input`, `announcer` |
| Views | `app`, `menus`, `hud`, `report`, `chart`, `scene`, `ledge`, `figures`, `scenery`, `rockface` |

The page uses Stet's look, icons, dialogs, toasts and shortcuts. It leaves out these parts:

- `extra/data_table`, since the survey's nests are a short list that's numbered to match the map,
  with nothing to sort or filter.
- `extra/zoomable`, since the whole map fits on the page, and the game's own view follows the climber.
- `widgets/shortcuts` for the keys that move the climber, since those are held and not just pressed.
