# Reviews

## 2027-01-09, of c8ec970

All of this was seen on the built page in Chromium. Phones were its touch emulation, and not real ones.

### Bugs, worst first

**1. On an upright phone, most of Breathe and Auto breath ignore a tap.**

- Input: at 390 × 800, tap the middle of Auto breath. Then tap Breathe, wait four seconds, and tap
  its middle again.
- Right answer: the helper turns on, and the bag is topped up. Both buttons are in plain sight and
  enabled, and SPEC.md has the player top up the bag with breaths.
- Seen: the helper stays off, and the air goes on falling: 63%, 53%, 43%, 33%. The taps are taken as
  drags on the piper, so one that slips by 3 pixels also turns Auto arm off. All of Breathe works
  only while the pipe is silent or the bag is low. The left 65% of Breathe is dead, with 68% of Auto
  breath and 14% of the Arm slider. For Breathe that's 37% at 320 wide, 54% at 360 and 82% at 430.
  At 600 and 640 it's all of both buttons, and over half of Stop and Auto arm. At 641, and on a
  sideways phone, nothing is dead.

**2. On a touch screen, Breathe does nothing while another finger is on the piper or a key.**

- Input: at 844 × 390, with the helpers off, tap Breathe. Keep one finger on the piper to steady
  the pressure, and tap Breathe with another, six times, 1.3 s apart.
- Right answer: each tap is a breath, as it is with no other finger down, when the air stays above
  90%. The page itself says "Ease your arm as you breathe", and a second finger can play the keys.
- Seen: no breath is taken. The air falls from 63% to 2%, while the piper says "The bag's running
  low. Breathe!" It's the same with a finger resting on Low A, and a tap on Breathe is also lost if
  a key is tapped before it lifts. Stop and Heavy ignore a second finger too. It happens upright as
  well, even on a part of Breathe that bug 1 leaves working.

**3. On a sideways phone, Clear's notice covers the top keys, and playing high A throws away Undo.**

- Input: at 667 × 375, tap LA C D, scroll down to Clear, tap it, and scroll back. Within ten
  seconds, tap LA C D E F, and then High G.
- Right answer: the transcript reads LA C D E F HG. README.md expects notes to be played while Undo
  is on offer, and says that the keys are on the screen at this size.
- Seen: the notice lies over the five keys from D up. D, E and F play nothing. High G presses Undo,
  which leaves LA C D LA C. A tap on High A in its place closes the notice, and the cleared tune is
  gone for good. At 844 × 390 it covers four keys. Share's notice covers the same keys.

**4. Going Back to an earlier visit wipes out the tune that was played since, with no warning.**

- Input: in one tab, open the page, go to another address, and open the page again. Play LA C D E.
  Press Back twice, and reload.
- Right answer: LA C D E. README.md has the tab keep its tune, through a reload too. The tab is
  still open, and nothing was cleared.
- Seen: the transcript is empty after Back, after the reload, and when the page is opened again.
  Likewise, play LG LA B, open a friend's link that ends `?from=chat#tune=A50_B50` in the same tab,
  and add F HG HA. Press Back, and open the link again: only LG LA B is left. Forward did bring the
  newer notes back, when it was pressed before going anywhere else.

**5. After a stall, the drum can tap off the beat.** This one is small, and rare.

- Input: play phrase 1 of Twinkle, Twinkle in time at 100%. Keep the page busy for 1,200 ms, from
  470 ms after the third tap is sent to the speaker, which is just before the fourth would be.
- Right answer: taps at 0, 480, 960 and then 2,400 ms. README.md says that after a stall of over
  half a second the drum leaves out those taps, and comes back on the beat.
- Seen: taps at 0, 480, 960, **2,171** and 2,400. It did the same from 475 ms, and was right from
  300, 440, 455 and 465.

### For the owner to decide

- **Should a cleared tune be harder to lose?** Clear a long tune, press one key, and Clear again.
  Undo brings back only that note. A reload within the ten seconds loses the tune too.
- **Should the page say when the browser has paused the sound?** With the sound suspended in a run,
  as for a phone call, the run went on in silence and scored "7 missed". Hear then played silently,
  while the piper said "Listen!". There was no notice. Space brings the sound back, but with Auto
  breath on, nothing prompts it.
- **Should Share and Play back keep a long note?** One that's held for five seconds is shared as
  three. README.md doesn't mention that, and Amazing Grace's own high A lasts 3.7 s.
- **Should a link that's cut short be noticed?** One that ends `#tune=!A100_!c1` is offered as an
  undamaged tune of two notes, whatever came after it.
- **Should a plain repeat's grace note be shown?** Heard plain, `#tune=!A40_!A40_!c40` sounds
  LA E LA C. The staff has no E, and the tally reads "3 notes, exactly as played". This goes with
  README.md's open question.

### Tried, and found right

- All 243 changes of note, read from the staff and the slow motion. No note was next to its equal,
  and Share and a reload kept those 486 presses.
- Six runs of random links at the three speeds, with keys on and just past each limit, against a
  separate model. The verdicts, the slips and the offered phrase all agreed.
- Restoring the ornaments in the middle of a recital, Hear it twice, and taking over with a key, all
  by their sound. A recital of 100 notes took the same time plain and dressed, to within 3 ms.
- A link of 20,000 notes, learned, heard and begun in time. The worst frame was 79 ms.
- Eighteen odd or damaged links, Undo after nine seconds, full storage, a tab hidden in a run, Enter
  held on a key, double clicks on Play back and Back to yours, and a drag released off the piper.
- What a run needs stayed in sight at 13 window sizes, from 320 × 454 to 1,366 × 640.

## 2027-01-09, a second review, of a7edbc1

The code is as it was above, and those bugs weren't tried again. This review looked at a poor
connection, sound that comes back after a pause, the keyboard's focus, slow machines and long
sessions. All of it was seen on the built page in Chromium, with phones emulated.

### Bugs, worst first

**6. If the connection is down at the first breath, the page stays silent, and blames the browser.**

- Input: open the page, and let it finish loading. Have the server drop every request, as in a
  tunnel, and press Space. Bring the server back, press Esc, wait for silence, and press Space again.
- Right answer: the pipe sounds, at least once the connection is back. The page had loaded, the
  browser has Web Audio, and the address is one that README.md allows.
- Seen: "This browser won't make the sound here. It needs Web Audio, and an https address." The one
  request that failed, for `assets/audio-0-….js`, is never made again. Later breaths and Listen are
  silent, while the piper says "Steady! Now play." and "Listen!". A reload mends it, but the notice
  says that the browser is at fault, so nothing prompts one.

**7. On a slow connection, the first tune or run starts before there's any sound.**

- Input: have the server take 4 s to answer for that same file. Open
  `#tune=A50_B50_c50_d50_e50_f50_g50_a50`, and press Hear it. Or have it take 2 s, and on a new page
  learn Twinkle, Twinkle, choose phrase 1, and press Play in time.
- Right answer: eight notes, half a second apart. In the run, README.md has the drum count four
  beats once the pipe has struck in, which makes 12 taps in all.
- Seen: four seconds of silence, and then the first seven notes within half a second. With a delay
  of 2 s, it's the first three. The run has only 8 taps, since the whole count is left out, and it's
  scored as usual. There's no notice in either case. This is how a friend first hears a link.

**8. After the browser has paused the sound, the next breath blurts out the notes from the pause.**

- Input: strike in, and suspend the page's AudioContext, as a phone call does. Press Esc, and wait
  for "Take a breath". Hold Shift, and press 2, 3, 4 and 5, five times over. Then press Space.
- Right answer: the pipe strikes in on D and holds it, as it does with no pause. README.md says that
  a key that's pressed while the pipe is silent makes no sound, and all 20 are written faintly.
- Seen: the pipe races through them and their ornaments for about a second and a half, by itself.
  Likewise, listen to all of Twinkle, Twinkle during the pause, and let the bag empty. The next
  breath rattles through the tune in under two seconds.

**9. On a phone, Earlier note scrolls the fingers out of sight.** This one is small.

- Input: at 844 × 390, play LA B C D E F HG, and let the slow motion reach high G. Scroll until its
  heading is at the top and both hands show. Tap Earlier note three times, without moving your finger.
- Right answer: it goes back to F, E and D, and the hands stay in sight, since showing them is what
  the button is for.
- Seen: the first tap scrolls the page by 144 pixels, to show the staff. That puts nearly all of the
  bottom hand, and the steps, below the screen. The other taps land on the staff, so it ends on E.
  Scrolling back and tapping does it again. The page jumps as far at 667 × 375, and upright too,
  where the hands do stay in sight.

### For the owner to decide

- **Should ← and → still move the arm after Volume has been clicked?** They go on moving Volume until
  you click elsewhere, though the melody keys and Space play as usual. From 50%, ten presses of ← to
  ease the arm silenced the pipe, and the arm never moved. It's deliberate, but README.md doesn't say so.
- **Should a stray letter restart a lesson?** Choose a phrase, and play it on the home row. Part still
  has the focus, so a slip onto P, next to L, goes to the next phrase, and W, next to A and S, goes
  to the whole tune. Either loses your place and your score so far.
- **Should the piper keep time on a slow machine?** With the processor slowed four times, a link of
  200 notes of 160 ms took 37.0 s from first to last, and not 31.8. Ode to Joy was 4% slow, and 7%
  with it slowed six times. At full speed both were within 1%. README.md promises only a run's clock.

### Tried, and found right

- Two random sessions of four minutes, with over 2,000 keys, clicks and waits between them, across
  lessons, runs, recitals, Clear and Undo. There was no error, and the transcript always ended with
  just what was pressed. In 21 spot checks, the note that sounded was the key that was held down.
- A hundred quick clicks on the keys, double clicks included, and 46 quick taps. Each wrote one note.
- The keys, after the focused button had been disabled or removed, and after a click in the margin.
  The number pad, while Speed had the focus.
- A second and a third link in the same tab, heard and learned. Share's rhythm across a reload, and
  Undo after six Shares.
- A transcript of your own with 20,000 notes. A key took under 20 ms, and opening it, Share, Clear,
  Undo and Play back each took under 150 ms.
- Storage that's refused outright, the sound after going Back to a page that was left sounding, and
  turning a phone once, either way, during a run.
