# Reviews

## 2027-01-09, of c8ec970

All of this was seen on the built page in Chromium. Phones were its touch emulation, and not real ones.

### Bugs, worst first

**1. On an upright phone, most of Breathe and Auto breath ignore a tap.**

- Input: at 390 × 800, tap the middle of Auto breath. Then tap Breathe, wait four seconds, and tap
  its middle again.
- Right answer: the helper turns on, and the bag is topped up. Both buttons are in plain sight and
  enabled, and SPEC.md has the player top up the bag with breaths.
- Seen: the helper stays off, and the air goes on falling: 63%, 53%, 43%, 33%. The taps are taken as
  drags on the piper, so one that slips by 3 pixels also turns Auto arm off. All of Breathe works
  only while the pipe is silent or the bag is low. The left 65% of Breathe is dead, with 68% of Auto
  breath and 14% of the Arm slider. For Breathe that's 37% at 320 wide, 54% at 360 and 82% at 430.
  At 600 and 640 it's all of both buttons, and over half of Stop and Auto arm. At 641, and on a
  sideways phone, nothing is dead.

**2. On a touch screen, Breathe does nothing while another finger is on the piper or a key.**

- Input: at 844 × 390, with the helpers off, tap Breathe. Keep one finger on the piper to steady
  the pressure, and tap Breathe with another, six times, 1.3 s apart.
- Right answer: each tap is a breath, as it is with no other finger down, when the air stays above
  90%. The page itself says "Ease your arm as you breathe", and a second finger can play the keys.
- Seen: no breath is taken. The air falls from 63% to 2%, while the piper says "The bag's running
  low. Breathe!" It's the same with a finger resting on Low A, and a tap on Breathe is also lost if
  a key is tapped before it lifts. Stop and Heavy ignore a second finger too. It happens upright as
  well, even on a part of Breathe that bug 1 leaves working.

**3. On a sideways phone, Clear's notice covers the top keys, and playing high A throws away Undo.**

- Input: at 667 × 375, tap LA C D, scroll down to Clear, tap it, and scroll back. Within ten
  seconds, tap LA C D E F, and then High G.
- Right answer: the transcript reads LA C D E F HG. README.md expects notes to be played while Undo
  is on offer, and says that the keys are on the screen at this size.
- Seen: the notice lies over the five keys from D up. D, E and F play nothing. High G presses Undo,
  which leaves LA C D LA C. A tap on High A in its place closes the notice, and the cleared tune is
  gone for good. At 844 × 390 it covers four keys. Share's notice covers the same keys.

**4. Going Back to an earlier visit wipes out the tune that was played since, with no warning.**

- Input: in one tab, open the page, go to another address, and open the page again. Play LA C D E.
  Press Back twice, and reload.
- Right answer: LA C D E. README.md has the tab keep its tune, through a reload too. The tab is
  still open, and nothing was cleared.
- Seen: the transcript is empty after Back, after the reload, and when the page is opened again.
  Likewise, play LG LA B, open a friend's link that ends `?from=chat#tune=A50_B50` in the same tab,
  and add F HG HA. Press Back, and open the link again: only LG LA B is left. Forward did bring the
  newer notes back, when it was pressed before going anywhere else.

**5. After a stall, the drum can tap off the beat.** This one is small, and rare.

- Input: play phrase 1 of Twinkle, Twinkle in time at 100%. Keep the page busy for 1,200 ms, from
  470 ms after the third tap is sent to the speaker, which is just before the fourth would be.
- Right answer: taps at 0, 480, 960 and then 2,400 ms. README.md says that after a stall of over
  half a second the drum leaves out those taps, and comes back on the beat.
- Seen: taps at 0, 480, 960, **2,171** and 2,400. It did the same from 475 ms, and was right from
  300, 440, 455 and 465.

### For the owner to decide

- **Should a cleared tune be harder to lose?** Clear a long tune, press one key, and Clear again.
  Undo brings back only that note. A reload within the ten seconds loses the tune too.
- **Should the page say when the browser has paused the sound?** With the sound suspended in a run,
  as for a phone call, the run went on in silence and scored "7 missed". Hear then played silently,
  while the piper said "Listen!". There was no notice. Space brings the sound back, but with Auto
  breath on, nothing prompts it.
- **Should Share and Play back keep a long note?** One that's held for five seconds is shared as
  three. README.md doesn't mention that, and Amazing Grace's own high A lasts 3.7 s.
- **Should a link that's cut short be noticed?** One that ends `#tune=!A100_!c1` is offered as an
  undamaged tune of two notes, whatever came after it.
- **Should a plain repeat's grace note be shown?** Heard plain, `#tune=!A40_!A40_!c40` sounds
  LA E LA C. The staff has no E, and the tally reads "3 notes, exactly as played". This goes with
  README.md's open question.

### Tried, and found right

- All 243 changes of note, read from the staff and the slow motion. No note was next to its equal,
  and Share and a reload kept those 486 presses.
- Six runs of random links at the three speeds, with keys on and just past each limit, against a
  separate model. The verdicts, the slips and the offered phrase all agreed.
- Restoring the ornaments in the middle of a recital, Hear it twice, and taking over with a key, all
  by their sound. A recital of 100 notes took the same time plain and dressed, to within 3 ms.
- A link of 20,000 notes, learned, heard and begun in time. The worst frame was 79 ms.
- Eighteen odd or damaged links, Undo after nine seconds, full storage, a tab hidden in a run, Enter
  held on a key, double clicks on Play back and Back to yours, and a drag released off the piper.
- What a run needs stayed in sight at 13 window sizes, from 320 × 454 to 1,366 × 640.
