# Reviews

Of the bugs below, only the key that sticks after Back and Forward is still open. The owner has settled
all ten questions: a flick flushes a bird that the rope crosses, and the other nine stay as built.

## 9 January 2027, at c7c42a1

I found two bugs, and no break of SPEC.md's three rules. All that's below was seen in the built page,
in Chromium. Phones were emulated.

### Bugs

**1. Hauling in stops dead beside some spurs.**

- Input: open `?cliff=2984`. Hold ↓ for 2 s, → for 2 s, and → with ↓ for 4 s. Let go for 2 s, and then
  hold ↑. Rough timing will do: it happened in three tries of three with real key presses.
- Right answer: the climber goes up round the Mallet, and stops about a meter from the stake. README.md
  says "Hauling in takes you back up round any spur".
- What it did: the climber stopped against the Mallet at (2199, 975), with over 13 m of rope out, and
  was still there after 30 s of hauling. A kick didn't help. Running right did.
- It's more common if you rest beside the spur and then haul again. On `?cliff=2005`, hold ↓ for 2.5 s,
  → for 3 s, and → with ↓ for 4.5 s. Rest 2 s, hold ↑ for 2.75 s, rest 1 s, and hold ↑. The climber
  stays at (2285, 922), by the Tusk. This one needs closer timing.
- Forty short scripts on each uncharted cliff found it on 42 of them, in all three grades. Among them
  are 1798 with no rest in the haul, and 2744 with one. I didn't find it on the five.

**2. On a narrow phone, "Pause" is almost wholly off the screen.**

- Input: start any of the five on a touch screen 320 by 568.
- Right answer: the whole button shows. With no keyboard, it's the only way from a descent to "All
  cliffs" and "Watch the warden".
- What it did: the button runs from 313 to 357 px, so a blank 7 px of it shows, and the page doesn't
  scroll. It fits at 360 px.

### For the owner to decide

1. **Should a flick flush a bird that the rope jumps over?** README.md says that it doesn't. On 2166,
   go the warden's way until all five are counted, run left for 3 s, press Q, and go down. The rope
   crosses the whole of Moss Pocket. The survey gives three stars and "every bird calm", with that nest
   inside the swept area. Its caption puts that down to a kick, though there was none.
2. **Should Q work while the rope is on a spur below the clip?** README.md says that it doesn't, but
   the ticket doesn't list that exception. On the Minster, clip A, go down to 42 m, and run right until
   you're swinging from the Bishop. Q does nothing, and nothing on the page says why.
3. **Should the survey tell of an unclip that's clipped again?** On Iron Wall, clip A, flick at 26 m,
   and run left until the rope flushes Left Gatepost. Haul up, clip A again, and go down. The survey
   says only "The rope clipped to anchor A", which would have kept the rope off that bird.
4. **Should the finished map keep the live warning?** A calm nest that the rope ends up near is drawn
   solid red, bolder than a flushed one, and the key doesn't explain it. Pink Ledge can look so on a
   three-star survey of Thrift Head.
5. **Should a flush's message cover the controls?** On a touch screen 568 by 320, two messages hide
   "Clip" and "Flick" for their 3 s, and lie in the way of a tap. At 667 by 375 they don't.
6. **Should R and P work on a keyboard that has no Latin letters?** With a Russian layout's key events
   they do nothing, since they go by letter alone.

### What I tried

- **The proved rules, in the page.** I played 15 descents a tick at a time, with clips, flicks and
  kicks, against a model of my own that read only the drawing. It agreed at every tick on spurs, clips,
  counts and flushes, and on the swept area to within 1 m².
- **What the claims leave out.** In 9,600 roaming descents over all 3,005 cliffs, outside the browser,
  no step, clip or ready flick was refused. The rope was always taut, it went round the spurs in the
  order that the climber did, and there was always a way to the boat. Hauling back found bug 1.
- **Saved bests.** A faster, a slower and an equal survey, a save from a second tab, and full storage
  all went as they should. One bad entry in a hand-edited logbook hides all of it with no notice, but
  the old text is kept.
- **The rest of the page.** I tried 17 odd addresses, four time zones, Caps Lock, closing a survey in
  its first second, a 30-minute descent, scrolling 600 starred cliffs, and 13 window sizes.
- **Two slips, planted in a copy,** passed the proofs of their files. In one, a flick also kicks. In the
  other, `Logbook.enter_on` drops a faster time with the same stars, and the logbook's tests pass too.
  The committed game has neither.

## 9 January 2027, a second look, at 1d0d310

I found three more bugs, all in the controls, and no break of SPEC.md's three rules. They were seen in
the built page, in headless Chromium. Fingers were emulated, so try bugs 2 and 3 on a real phone too.
The code hasn't changed since the review above, so its two bugs are still open.

### Bugs

**1. After Back and then Forward, a key is stuck down, and the climber goes on alone.**

- Input: open `?cliff=2417` from another page. Hold ↓, and half a second later click the mouse's Back
  button. Let go of ↓, and then go Forward.
- Right answer: the climber stays put, since no key is down. Leaving for another tab in the same way
  pauses the game and lets go of the key.
- What it did: the descent came back unpaused, with "Pay out" lit. With nothing pressed, the climber
  flushed a bird within 3 s, and went on to the boat. Holding ↑ only held the climber still, and
  pressing ↓ again cured it. It happened in every try.
- If no key was held, the descent still comes back unpaused, with its clock running.

**2. "Pause", "Start again" and "Mute" ignore a tap while a thumb is on a control.**

- Input: on a touch screen 390 by 800, or 844 by 390, open `?cliff=3417`. Hold "Pay out" with one
  thumb, and tap "Pause" with the other.
- Right answer: the game pauses, as it does for P while ↓ is held. It's played with two thumbs, and
  the same tap on "Kick" works.
- What it did: nothing, then or when the first thumb was lifted. The climber went on down, and the
  clock ran. "Start again" and "Mute" did nothing either.

**3. A thumb that misses its button and slides a little stops the other thumb from working.**

- Input: on the same screens, put the left thumb 25 px to the right of "Run right", and slide it 20 px
  up. Keep it there, and hold "Pay out" with the right thumb.
- Right answer: the rope pays out, as it does if the left thumb slides only 10 px. A descent has
  nothing to scroll.
- What it did: "Pay out" didn't light, and the climber didn't move, even after the left thumb was
  lifted. It worked once it was let go and pressed again.

The earlier bug 2 also happens on wider phones, with larger text. With the browser's font size at
20 px in place of 16, "Pause" runs from 392 to 447 px, so none of it shows at 360 or 390 px wide. At
24 px, "Start again" is off those screens too.

### For the owner to decide

1. **Should a nest count while you wait at the start?** On 18 uncharted cliffs, such as 2904, 2644 and
   1061, you begin inside a white ring. On 2904, standing there for 5 s counts nothing, since the clock
   hasn't started. Press C, which doesn't move you, and it counts.
2. **Should the survey's buttons take most of a small phone on its side?** At 640 by 300, on an uncharted
   cliff, they cover 173 of the survey's 282 px. So under a third of the map can be seen at once.
3. **What should R do on Colemak?** Its R is in the place of S. While you climb it pays out, as README.md
   says, so no key starts again. In a pause the same key throws the descent away without asking.
4. **Should the number pad's arrows work?** With Num Lock off, its ↓ does nothing.

### What I tried

- **How the climber moves.** I played 3,750 roaming descents over all 3,005 cliffs, outside the browser,
  and looked for jumps, and for places where paying out stops. The climber never moved over 18 cm in a
  tick. Paying out stopped only on top of a spur, as README.md allows, and running always got off it.
- **The focus.** The keys still worked after clicks on the rock, a pause's backdrop, the map, a message's
  × and "My turn". A survey stayed up when the browser asked to close it in its first second.
- **Saved bests.** A page that came back by Back showed the bests saved meanwhile, and a slower survey
  there lost none. With storage blocked, the game played, and said that it couldn't save.
- **Long use.** An hour of the title, 300 restarts, Tab through 400 starred cliffs, and scrolling all
  3,000 gave no error, and no missing row.
- **Settings.** I tried dark mode, forced colors, reduced motion, a change of time zone with the page
  open, and three font sizes on eleven screens.
