# Reviews

## 9 January 2027, at c7c42a1

I found two bugs, and no break of SPEC.md's three rules. All that's below was seen in the built page,
in Chromium. Phones were emulated.

### Bugs

**1. Hauling in stops dead beside some spurs.**

- Input: open `?cliff=2984`. Hold ↓ for 2 s, → for 2 s, and → with ↓ for 4 s. Let go for 2 s, and then
  hold ↑. Rough timing will do: it happened in three tries of three with real key presses.
- Right answer: the climber goes up round the Mallet, and stops about a meter from the stake. README.md
  says "Hauling in takes you back up round any spur".
- What it did: the climber stopped against the Mallet at (2199, 975), with over 13 m of rope out, and
  was still there after 30 s of hauling. A kick didn't help. Running right did.
- It's more common if you rest beside the spur and then haul again. On `?cliff=2005`, hold ↓ for 2.5 s,
  → for 3 s, and → with ↓ for 4.5 s. Rest 2 s, hold ↑ for 2.75 s, rest 1 s, and hold ↑. The climber
  stays at (2285, 922), by the Tusk. This one needs closer timing.
- Forty short scripts on each uncharted cliff found it on 42 of them, in all three grades. Among them
  are 1798 with no rest in the haul, and 2744 with one. I didn't find it on the five.

**2. On a narrow phone, "Pause" is almost wholly off the screen.**

- Input: start any of the five on a touch screen 320 by 568.
- Right answer: the whole button shows. With no keyboard, it's the only way from a descent to "All
  cliffs" and "Watch the warden".
- What it did: the button runs from 313 to 357 px, so a blank 7 px of it shows, and the page doesn't
  scroll. It fits at 360 px.

### For the owner to decide

1. **Should a flick flush a bird that the rope jumps over?** README.md says that it doesn't. On 2166,
   go the warden's way until all five are counted, run left for 3 s, press Q, and go down. The rope
   crosses the whole of Moss Pocket. The survey gives three stars and "every bird calm", with that nest
   inside the swept area. Its caption puts that down to a kick, though there was none.
2. **Should Q work while the rope is on a spur below the clip?** README.md says that it doesn't, but
   the ticket doesn't list that exception. On the Minster, clip A, go down to 42 m, and run right until
   you're swinging from the Bishop. Q does nothing, and nothing on the page says why.
3. **Should the survey tell of an unclip that's clipped again?** On Iron Wall, clip A, flick at 26 m,
   and run left until the rope flushes Left Gatepost. Haul up, clip A again, and go down. The survey
   says only "The rope clipped to anchor A", which would have kept the rope off that bird.
4. **Should the finished map keep the live warning?** A calm nest that the rope ends up near is drawn
   solid red, bolder than a flushed one, and the key doesn't explain it. Pink Ledge can look so on a
   three-star survey of Thrift Head.
5. **Should a flush's message cover the controls?** On a touch screen 568 by 320, two messages hide
   "Clip" and "Flick" for their 3 s, and lie in the way of a tap. At 667 by 375 they don't.
6. **Should R and P work on a keyboard that has no Latin letters?** With a Russian layout's key events
   they do nothing, since they go by letter alone.

### What I tried

- **The proved rules, in the page.** I played 15 descents a tick at a time, with clips, flicks and
  kicks, against a model of my own that read only the drawing. It agreed at every tick on spurs, clips,
  counts and flushes, and on the swept area to within 1 m².
- **What the claims leave out.** In 9,600 roaming descents over all 3,005 cliffs, outside the browser,
  no step, clip or ready flick was refused. The rope was always taut, it went round the spurs in the
  order that the climber did, and there was always a way to the boat. Hauling back found bug 1.
- **Saved bests.** A faster, a slower and an equal survey, a save from a second tab, and full storage
  all went as they should. One bad entry in a hand-edited logbook hides all of it with no notice, but
  the old text is kept.
- **The rest of the page.** I tried 17 odd addresses, four time zones, Caps Lock, closing a survey in
  its first second, a 30-minute descent, scrolling 600 starred cliffs, and 13 window sizes.
- **Two slips, planted in a copy,** passed the proofs of their files. In one, a flick also kicks. In the
  other, `Logbook.enter_on` drops a faster time with the same stars, and the logbook's tests pass too.
  The committed game has neither.
