# Bagpipes Never Rest

This is a Highland bagpipe in a web page, for a beginner to play. A bagpipe can't pause between
notes, so a piper separates them with very short *grace notes*, and one or more of those make an
*ornament*. You play the melody and keep the bag full. The page adds the ornaments, writes everything
on a staff as your *transcript*, and shows you the fingers in slow motion. It synthesizes all of its
sound.

## Your first notes

The page is written in Stet, whose pages are experimental, and has only been tried in Chromium. Run
this in the project's folder, and open http://127.0.0.1:8080.

    stet run --watch

1. Click **Auto breath** and **Auto arm**. These two *helpers* keep the bag full and its pressure
   steady while you learn the keys.
2. Click **Breathe**. The *drones*, which are the pipe's low, unchanging notes, swell up under a held
   E. The *piper* in the picture says "Steady! Now play."
3. Press **2 2 6 6**, which begins Twinkle, Twinkle. You'll hear low A twice and then E twice, with a
   chirp of high G before each. The staff shows LA LA E E in black, and the chirps in red. The *tally*
   above it reads "4 notes pressed, 4 grace notes added".
4. Click the second note on the staff. **Slow motion** shows the fingers going from low A to high G
   and back, which is all that kept your two low As apart.
5. Click **Remove ornaments** to see just what you pressed. Then press Esc, and the bag empties with
   a groan.

When you're ready, turn the helpers off and look after the bag yourself.

| To | Use |
|-|-|
| Breathe | Space, or **Breathe**. The first breath starts the pipe, and it needs another about every five seconds |
| Play the nine notes | 1 to 9 on the top row or the number pad, the home row from A to L, or the keys on the screen |
| Accent a note, by ornamenting it more or less | **Light**, **Firm** or **Heavy**, or hold Shift for a heavy one |
| Keep the pressure steady | Drag sideways on the piper, or use ← and →. Keep the needle in the green |
| Stop | Esc, or **Stop**, which lets the air out |

There are four tunes, and **Share** copies a link that holds your own. You can listen to the piper
play any of them, which is a *recital*. **Learn** begins a *lesson*, which waits for you to play each
note. In a lesson, **Play in time** starts a *run*, in which you play to a drum and get a score.

To publish the page, run `stet release`, which writes it to site/dist.

## What's proved, and what's only tested

    stet prove --thorough
    stet test --thorough --scripts    # the scripts need Python 3 and Chromium

A proof covers every input, but the proofs stop short of the browser. **That the page hands each key
to the proved code once, shows its answers, and sounds the right notes, is only tested,** partly over
generated sessions. That goes for everything here, starting with the four main rules.

1. **Two equal melody notes always have a different note between them.** This is proved of every
   ornament, every transcript, and the queue of notes that are waiting to be sounded.
2. **The pipe sounds one note at a time,** over its drones. It's built that way, with a single
   oscillator for the melody. That nothing is left of the previous note is only tested.
3. **Ornaments use only the nine notes.** The program has no way to name a tenth. It's proved that
   their listed pitches are the just scale on a low A of 480 Hz.
4. **Removing the ornaments leaves exactly what was pressed.** It's proved that writing a press adds
   just that press to the melody, and changes nothing before it. The compiler checks that only a key,
   a recital, Undo and loading the saved transcript can write notes. That Undo and loading bring back
   the right presses is only tested.

The proofs also cover the heart of the bag, the piper's advice, the choice of ornaments, the fingers,
the queue of notes, a lesson's progress, and a run's times and verdicts. Each of those rules is marked
*Proved* below. **Whatever isn't marked is at most tested,** which includes the gauges, the gestures,
the layouts, the recitals, saving, the links and the connection. The tests record the built page's
sound in Chromium, and emulate phones there. No test can say whether the tone is good.

## The finer rules, and the limits

### The bag

- Uneven pressure bends grace notes and melody alike.
- *Proved:* Whatever the arm does, a sounding pipe has enough pressure to play until its bag is
  empty. Then it groans for one to three seconds.
- *Proved:* The bag always loses air between breaths, though a full one lasts over eight seconds. It
  gains air during a breath unless it's full. How much a breath adds, and what the arm does to the
  pressure, are only tested.
- *Proved:* The piper gives each piece of advice in just the state of the bag that it's about, and
  air comes before tuning. You're never told to top up or squeeze while a helper has that job.
- *Limit:* A hidden tab stops at once, with no groan, and so does a recital.

### The keys

- The fingers start on E, so that's what sounds before your first key. It isn't in the transcript,
  since you didn't press it.
- A key that's pressed while the pipe is silent makes no sound, though the next breath begins on its
  note. It's still written down, faintly, and a lesson ignores it.
- During the groan the bag is empty, but the pipe isn't silent yet. A key sounds in the groan, so
  it's written in black and counts in a lesson, even one whose run has just been abandoned.
- The number pad's 1 to 9 play with Num Lock on or off, and never move the arm. Shift makes them
  heavy where the browser reports it, which on Windows it may not. The pad's other keys play nothing.
- *Limit:* Volume and a lesson's Part keep their own keys while they have the focus. ← and → then
  move Volume and not the arm, and P or W chooses another part, which restarts the lesson.

### The ornaments and the fingers

The ornaments are the traditional movements. A *flick* is one finger lifted for a note above its
neighbors, and a *dip* is a note below them.

| Ornament | What it is | When it's played |
|-|-|-|
| Grace note | A flick of D, E or high G | On a firm note, unless either note is high G or high A. On a light repeat of low G or low A |
| Thumb grace note | A flick of high A | On a firm note to or from high G, unless the other is high A |
| Strike | A dip: to low G from B, C or D, to low A from E, and otherwise by one note | On any other light repeat, and a firm repeat of high A |
| Birl | Low A dips twice to low G. From another note it first reaches low A, by a high G flick if that fits | On a heavy low A, but for the next row |
| Taorluath | A grip, and then an E flick | On a heavy low A after B, C or D |
| Grip | Low G, split by a D flick, or by B when coming from D | On a heavy repeat of B, C, E or high A |
| Throw | Low G unless it's sounding already, then D and C | On a heavy D after another note |
| Doubling | A high G flick, the new note, and a flick that splits it: D under D, or else the note above | On any other heavy note |

After high G a doubling begins with the thumb, and after high A it's a half doubling, with no first
flick. High G and high A are themselves doubled by a dip, with no flick before it, except that a
repeated high G has the thumb's. Every other change of note is plain.

- *Proved:* Each of the 243 changes of note (nine notes to nine, with three accents) gets an ornament
  that fits this table. Which of the three flicks a grace note uses is only tested, as are the names
  in the captions.
- *Proved:* The slow motion's steps are the transcript's notes, in order, and the fingers of each
  would really sound its note.
- *Proved:* In the strike and the doubling on high A, the hands go to high A and then only the thumb
  moves, brushing across its hole. So the top ring finger stays down for the high G. Everywhere else,
  a flick lifts one more finger than the note after it, and any other note has its usual fingering.
- *Limit:* The table is small, and a real piper would often choose otherwise. None has checked it.

### The sound

While the pipe sounds, no note is skipped or too short to hear, however fast you press. Notes wait
their turn in a queue. That the sound follows the queue, at the right pitch and pace, is only tested,
at five sample rates from 16 to 192 kHz.

- *Proved:* Each press joins the end of the queue with its ornament, and notes leave it one at a
  time, in order.
- *Proved:* Each lasts at least 12 ms, and at least 36 ms if fewer than seven are waiting when it ends.
- *Proved:* The queue keeps moving. A note that has lasted 60 ms gives way to the next as soon as its
  sound wave completes a cycle. With 28 or more waiting, 12 ms is enough.
- *Proved:* The queue moves on with each sample of sound, and drops its waiting notes just when the
  pressure is zero. This assumes that Stet's runtime never moves the queue itself.
- *Limit:* Nothing holds your own keys back, so above some 70 notes and grace notes a second, the
  sound lags. After ten seconds of heavy keys, it's 0.7 s behind at 20 keys a second, and 3 s behind
  at 25. Notes that are still waiting when the groan ends are written in black, but never heard.
- *Limit:* After the browser has paused the sound, as for a phone call, the next breath races through
  the notes from the pause.

### Loading the sound

- The sound needs an https address or localhost.
- It's fetched at the first breath. If that fails, or takes five seconds, the page says so, and a
  breath tries again. So a failed connection never silences the pipe beyond your first breath after
  it's back.
- The pipe then comes in on the note that the fingers are on, and notes from the silence aren't
  played late.
- *Limit:* After a request has hung, the sound can take up to five seconds to follow that breath.
- *Limit:* On a slow connection, the first recital or run starts before there's any sound. The notes
  and taps until then aren't heard, and the run is scored as usual.
- *Limit:* If the sound needs over five seconds to load, each breath starts that again, so leave the
  bag to Auto breath until it comes.

### Your transcript, and sharing it

- While its tab is open, your transcript loses notes only by **Clear**.
- A Clear can be undone for ten seconds, which keeps any notes that you've played since.
- A tab has one transcript, and each visit to the page shows the latest, whether it's reached by
  Back, Forward, a reload or a link. If another visit has changed it, this one leaves any recital's
  transcript for yours, and stops offering Undo.
- If the browser refuses the clipboard, or has none, Share shows the link in a field, to be copied by
  hand. The page doesn't scroll to it. It holds the tune as it was then, until you close it or press
  Share again.
- *Limit:* A transcript doesn't outlast its tab, so share it to keep it as a link. If the browser
  won't store it, the page says so, and it doesn't outlast the visit.
- *Limit:* Only the latest Clear can be undone, and not after a reload.
- *Limit:* Share and Play back cut a note to three seconds.
- *Limit:* A link that's cut short may pass for a shorter tune.

### Recitals

A recital starts with **Play back**, a tune's Listen button (▷), a lesson's **Hear** or a link's
**Hear it**.

- The piper has a transcript of his own, which shows until you play or press **Back to yours**.
- He turns on both helpers. Afterward, each is as you last left it.
- Any melody key takes over from him. It goes by way of your own last note, so that its ornament is
  the one that's written down.
- He doesn't run ahead of the sound, which ends within a second of him. He allows 20 ms for each note
  and grace note, even if a link asks for less, and even for those that he leaves out.
- *Limit:* He drags on a slow machine, by up to 16% with the processor slowed four times.

### Hearing a tune plain

**Remove ornaments** hides the grace notes on the staff. Until you restore them, the piper also plays
every recital *plain*. The page always opens with the ornaments on.

- *Proved,* of one note at a time: Played plain, it keeps its pitch, and has one grace note if it's a
  repeat and none otherwise. With the ornaments on, it's played as written.
- A repeat's grace note is the one that a light accent gives it, and the bare staff hides it. His
  first note is a repeat if the pipe is already on it.
- Plain or not, he plays the same melody notes, in the same order and at the same times.
- Removing or restoring the ornaments takes effect from his next note, and he carries on in time.
- His transcript records what he really played, so restoring the ornaments adds nothing to it. The
  tally, the flickering keys and the slow motion follow it.
- Your own keys always sound and are written with their ornaments. Hearing a tune plain never changes
  your transcript, its accents, or the link that Share gives.

### Lessons

Learn begins a lesson on the whole tune at 100%. Each of these four controls restarts it.

| Control | What it does |
|-|-|
| **Part** | Chooses the whole tune or one phrase. A link's phrases are eights, and then any remainder |
| **Speed** | Chooses 50%, 75% or 100%. It stretches the notes and a run's times, but never grace notes |
| **Hear** | Has the piper play the part at that speed. Other recitals keep their own |
| **Play in time** | Starts a run of the part |

- *Proved:* A lesson moves on for the right note and no other, and counts every other note as a
  *slip* until the tune ends.
- The tune chooses each right note's accent, unless you hold Shift.
- **Again** keeps the part and the speed.
- Changing Part or Speed doesn't stop the piper, though Learn does.

### Runs

A run starts like this:

- It ends any recital, shows your transcript, and takes a breath if the bag is empty. If the pipe is
  groaning, it waits for that. From then on the bag is your job, with your own helpers.
- Half a second after the pipe has come up to pressure, the drum counts four beats, and then taps
  each beat until the run ends. A link has only the count, at 500 ms a beat. The drum obeys Volume.
- The first note is due on the fifth beat, except that Scotland the Brave's opening E comes half a
  beat sooner. The rest follow by their lengths. A note's *window* is the 240 ms on either side of it.
- Until the first note's window opens, the piper says "Steady! Wait for the count." where he would
  say "Steady! Now play." *Proved:* That wait ends just as the window opens.

It keeps time like this:

- *Proved,* of the times that are planned: Nothing that you play moves the beat, and the drum and the
  notes never drift apart. Each note and tap is planned to within half a millisecond, at any speed
  and however long the tune. That each tune has the right beat, and that the page and the drum keep
  to the plan, is only tested.
- The lesson's *strip* of coming notes follows the clock. Each note slides up to a line, and is due as
  it gets there. The next note and its key light up once this one's window has closed, or halfway
  through the note if that's sooner.
- Each tap is sent early by the delay that the browser reports for its speaker, so that it's heard on
  the beat.
- *Limit:* A run's clock never waits. If the browser pauses the sound, or the page stalls for over
  half a second, the run goes on with no notice. The drum leaves out those taps and comes back on the
  beat, though after a stall, one tap can sound off the beat.

It judges your keys like this:

- The pipe plays and writes just what you press, with its ornaments, and never a note that you missed.
- A key is timed from when it went down, to the nearest millisecond.
- *Proved:* A key counts for the earliest unplayed note of its pitch whose window it's in, and is
  given that note's accent. Within 90 ms it's on time, and otherwise early or late. Both limits are
  inclusive. That Shift overrules the accent is only tested.
- *Proved:* Any other key is a slip, except before the first note's window opens, when it isn't
  judged. A note that gets no key is missed.
- *Proved:* Each note gets exactly one of those four *verdicts*. No key counts for two notes, or
  changes the verdict of a note that has been played.
- *Proved:* Only a key that counts can be in tune. Telling whether the needle was in the green is
  only tested.

It ends like this:

- The run is over when the last note's length and window both are, and the pipe plays on. You get a
  score and each note's verdict, which stay until the lesson is restarted or left. Adding up the
  verdicts for the score is only tested.
- After a whole tune of several phrases, **Practise phrase N** is offered if any note wasn't on time.
  *Proved:* It's the phrase with the most such notes, and the earliest in a tie. Counting them in each
  phrase is only tested.
- A run is abandoned if the bag empties, the tab is hidden, a recital starts, or you use Stop, Part,
  Speed, Learn or Leave tune. The drum stops, there's no score, and any lesson waits at its first note.

### Touch screens, phones and notices

- A tap on a key, an accent or a control of the bag works that control, once, and nothing else,
  whether your other fingers rest, drag, tap or have scrolled. A swipe from an accent or one of the
  bag's buttons presses nothing. The page's other buttons need a finger by itself.
- Nothing takes a touch from those controls, and no notice shifts one, or covers it however the page
  is scrolled. That's tested in 21 sizes of window.
- Notices about the sound lie over the piper. Those about the transcript, which are called *toasts*,
  lie over its tally, on the same line as Share and Clear.
- On a phone that's held sideways, the piper, the gauges, the accents or the lesson's strip, and the
  keys share one screen, which Learn scrolls back to. That's for a landscape window of up to
  1,020 × 500, and it's tested down to 568 × 320.
- *Limit:* A browser without CSS anchor positioning shows toasts in the window's corner, where they
  can cover the keys. So can Stet's own notice of a bug in the page, at the foot of the window.
- *Limit:* On a phone, the slow motion's Earlier note scrolls the page to the staff, which can put
  the fingers out of sight.

## The code

It's all in site/src, with each file's tests and styles beside it. Start with app.stet, which is the
page, and player.stet, which is what a key does.

| Part | Files |
|-|-|
| The rules of the music | notes, ornaments, transcript, fingering and steps. movements has what the ornaments are proved against |
| The rules of the bag | bag and advice |
| The rules of lessons and runs | lesson, speed, timetable and run |
| Tunes and links | notation, tunes and sharing |
| Making the sound | synth, chanter, reed, drum and tuning |
| Taking the sound to the browser | speaker, and missed, which a new synthesizer catches up from |
| The views | app, and all that aren't named here or below |

These files hold the page's state, and do what its controls ask.

| File | What it looks after |
|-|-|
| player | A key's press, the accent, and whose transcript is showing |
| keeping | Your transcript, with Clear, Undo and saving |
| copying | Share's clipboard, and the field to copy from by hand |
| wind | The bag as time passes, and the helpers |
| piping | Breathe and Stop |
| recital | The piper's playing, and his transcript |
| learning | A lesson, from Learn to Leave tune |
| practice | A run as time passes |
| study | What the slow motion is showing |
| touches | Taps that come while other fingers are down |

Three files of tests have no code beside them. layout.tests fits the whole page to windows of each
size, plain.tests hears tunes plain, and helpers.tests has what the others share. The scripts in test/
drive the built page in Chromium, and share browser.py, listening.py, transcript.py and checking.py.

The page uses Stet's look, icons and toasts, which sheet.css moves out of the keys' way. It leaves out
widgets/shortcuts, which goes by the character that's typed. These keys have to go by their place on
the keyboard, with or without Shift. Part and Speed are plain selects, since their options need none
of the markup that widgets/menus allows. The verdicts leave out extra/data_table, since they're a
line of notes, with nothing to sort.
