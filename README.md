# Bagpipes Never Rest

A Highland bagpipe in a web page. It can't pause between notes, so it separates them as a piper
does, with grace notes. You play the melody and look after the bag. The page adds the ornaments,
writes everything down, and shows you the fingers in slow motion. It synthesizes all of its sound.

    stet run --watch    # serves it at http://127.0.0.1:8080
    stet release        # writes the site to site/dist

It's written in Stet, whose pages are experimental. It has only been tried in Chromium. The sound
needs an https address or localhost.

## Playing

| To | Use |
|-|-|
| Breathe | Space, or **Breathe**. The first breath starts the pipe, and it needs another about every five seconds |
| Play the nine notes | 1 to 9 on the top row or the number pad, the home row from A to L, or the keys on the screen |
| Accent a note | **Light**, **Firm** or **Heavy**, or hold Shift for a heavy one |
| Keep the pressure steady | Drag sideways on the piper, or use ← and →. Keep the needle in the green |
| Stop | Esc, or **Stop**, which lets the air out |

**Auto breath** and **Auto arm** each take over a job while you learn the others. Pick any note in
the transcript to see its fingers. There are four tunes to hear or learn, and **Share** copies a
link that holds your own.

A few things are less obvious:

- The fingers start on E, so that's what sounds before your first key. It isn't in the transcript,
  since you didn't press it.
- A key that's pressed while the pipe is silent makes no sound, though the next breath begins on
  its note. It's still written down, faintly, and a lesson ignores it.
- During the groan the bag is empty, but the pipe isn't silent yet. A key sounds in the groan, so
  it's written in black and counts in a lesson.
- When the piper plays by himself, he has a transcript of his own, and turns on both helpers.
  Afterward each is as you last left it. Any melody key takes over, by way of your own last note, so
  that its ornament is the one that's written down.
- In a lesson, the tune chooses each right note's accent, unless you hold Shift.
- The number pad's 1 to 9 play with Num Lock on or off, and never move the arm. Shift makes them
  heavy where the browser reports it, which on Windows it may not. The pad's other keys play nothing.
- On a touch screen, the keys, the accents and the bag's controls each take a tap whatever your other
  fingers are doing. A swipe from an accent or one of the bag's buttons presses nothing. The page's
  other buttons need a finger by itself.
- The latest **Clear** can be undone for ten seconds, which keeps any notes that you've played since.
- No notice covers or shifts a key, an accent or a control of the bag. Those about the transcript lie
  over its tally, on the same line as Share and Clear, and those about the sound lie over the piper.
- A tab has one transcript, and each visit shows the latest, whether it's reached by Back, Forward, a
  reload or a link. If another visit has changed it, this one leaves the piper's transcript for yours,
  and stops offering Undo.
- The sound is fetched at the first breath. If that fails, or takes five seconds, the page says so,
  and a breath tries again. The pipe then comes in on the note that the fingers are on.
- If the browser refuses the clipboard, or has none, **Share** shows the link in a field, to be copied
  by hand. The page doesn't scroll to it. It holds the tune as it was then, until you close it or
  press **Share** again.
- On a phone that's held sideways, the piper, the gauges, the accents or the lesson's strip, and the
  keys share one screen, which **Learn** scrolls back to. That's for a landscape window of up to
  1,020 × 500, and it's tested down to 568 × 320.
- The ornaments are the traditional movements, but they're chosen by a small table, and a piper
  would often choose otherwise.

## Hearing a tune plain

**Remove ornaments** hides the grace notes on the staff. Until you restore them, the piper also plays
*plain*, in Play back, Listen, a lesson's Hear and a link's Hear it. The page always opens with the
ornaments on.

- He goes straight from one melody note to the next. Only a repeat keeps a grace note, the single
  one that a light accent gives it, which the bare staff hides. His first note is a repeat if the
  pipe is already on it.
- Plain or dressed, he plays the same melody notes, in the same order and at the same times.
- Removing or restoring the ornaments takes effect from his next note, and he carries on in time.
- His transcript records what he really played, so restoring the ornaments adds nothing to it. The
  tally, the flickering keys and the slow motion follow it.
- Your own keys always sound and are written with their ornaments. Hearing a tune plain never changes
  your transcript, its accents, or the link that Share gives.

## Practising

**Learn** begins a lesson on the whole tune at 100%. It waits for each note, and has four controls.

| Control | What it does |
|-|-|
| **Part** | Chooses the whole tune or one phrase. A link's phrases are eights, and then any remainder |
| **Speed** | 50%, 75% or 100%. It stretches the notes and every time below, but never grace notes |
| **Hear** | Has the piper play the part at that speed. Other recitals keep their own |
| **Play in time** | Starts a *run*, in which you play the part to a drum |

Each of them restarts the lesson, and **Again** keeps the part and the speed.

- A run ends any recital, shows your transcript, and takes a breath if the bag is empty. After that
  the bag is your job, with your own helpers.
- Once the pipe has struck in, the drum counts four beats, and then taps each beat until the run
  ends. A link has only the count, at 500 ms a beat. The drum obeys Volume.
- Until the first note's window opens, the piper says "Steady! Wait for the count." where he would
  say "Steady! Now play."
- The first note is due on the fifth beat, except that Scotland the Brave's opening E comes half a
  beat sooner. The rest follow by their lengths. The strip and the lit key follow the clock.
- A key counts for the earliest unplayed note of its pitch that's due within 240 ms either way, and
  takes its accent unless you hold Shift. Within 90 ms it's on time, and otherwise early or late.
  Both limits are inclusive. Only a key that counts can be in tune.
- Any other key is a slip, except before the first note's window opens, when it isn't judged. A note
  that gets no key is missed.
- The run ends when the last note's length and window are both over, and the pipe plays on. You get
  a score, and each note's verdict. After a whole tune of several phrases, **Practise phrase N**
  chooses the one with most notes not on time, if there are any, and the earliest in a tie.
- A run is abandoned if the bag empties, the tab is hidden, a recital starts, or you use Stop, Part,
  Speed, Learn or Leave tune. The drum stops, there's no score, and any lesson waits at its first note.
  Keys in the groan that follows count in that lesson.

A few things are less obvious:

- The count begins half a second after the pipe has struck in. A run that's asked for during a groan
  waits for it.
- In a run, each note in the strip slides up to a line, and is due as it gets there. The next note
  lights up once this one's window has closed, or halfway through it if that's sooner.
- A key is timed from when it went down, to the nearest millisecond. Each tap is sent early by the
  delay that the browser reports for its speaker, so that it's heard on the beat.
- Changing Part or Speed doesn't stop the piper, though Learn does.
- A finished run's score stays until the lesson is restarted or left.

## Limits

- **A tune doesn't outlast its tab,** though it outlasts a reload. **Share** it to keep it as a link.
  If the browser won't store it, the page says so, and it doesn't outlast the visit.
- **Only the latest Clear can be undone,** and not after a reload.
- **Share and Play back cut a note to three seconds.**
- **A link that's cut short may pass for a shorter tune.**
- **Volume and Part keep their own keys while they have the focus.** ← and → then move Volume and not
  the arm, and P or W chooses another part, which restarts the lesson.
- **The piper drags on a slow machine,** by up to 16% with the processor slowed four times.
- **The sound never skips a note to keep up,** so it can lag. Notes that come too fast queue and
  hurry, down to 12 ms each. After ten seconds of heavy keys, it's 0.7 s behind at 20 keys a second,
  and 3 s behind at 25. Notes that are still waiting when the groan ends are written in black, but
  never heard.
- **A hidden tab stops at once,** with no groan, and so does a recital.
- **A run's clock never waits.** If the browser pauses the sound, or the page stalls for over half a
  second, the drum leaves out those taps and comes back on the beat. After a stall, one tap can sound
  off the beat.
- **A run goes on, with no notice, while the browser has paused the sound.**
- **After the browser has paused the sound, the next breath races through the notes from the pause.**
- **On a slow connection, the first tune or run starts before there's any sound.** The notes and taps
  until then aren't heard, and the run is scored as usual. If the sound needs over five seconds to
  load, each breath starts that again, so leave the bag to Auto breath until it comes.
- **On a phone, Earlier note scrolls the page to the staff,** which can put the fingers out of sight.
- **A browser without CSS anchor positioning shows toasts in the window's corner,** where they can
  cover the keys.

## The ornaments

A *flick* is one finger lifted for a note above its neighbors, and a *dip* is a note below them.

| Ornament | What it is | When it's played |
|-|-|-|
| Grace note | A flick of D, E or high G | On a firm note, unless either note is high G or high A. On a light repeat of low G or low A |
| Thumb grace note | A flick of high A | On a firm note to or from high G, unless the other is high A |
| Strike | A dip: to low G from B, C or D, to low A from E, and otherwise by one note | On any other light repeat, and a firm repeat of high A |
| Birl | Low A dips twice to low G. From another note it first reaches low A, by a high G flick if that fits | On a heavy low A, but for the next row |
| Taorluath | A grip, and then an E flick | On a heavy low A after B, C or D |
| Grip | Low G, split by a D flick, or by B when coming from D | On a heavy repeat of B, C, E or high A |
| Throw | Low G unless it's sounding already, then D and C | On a heavy D after another note |
| Doubling | A high G flick, the new note, and a flick that splits it: D under D, or else the note above | On any other heavy note |

After high G a doubling begins with the thumb, and after high A it's a half doubling, with no first
flick. High G and high A are themselves doubled by a dip, with no flick before it, except that a
repeated high G has the thumb's. Every other change of note is plain.

In the strike and the doubling on high A, the hands go to high A and the thumb brushes across its
hole. No other finger stirs, so the top ring finger stays down for the high G.

## The rules, and how they're checked

    stet prove --thorough
    stet test --thorough --scripts    # the scripts need Python 3 and Chromium

The proofs cover the rules, and stop short of the browser. **That the page hands each key to those
rules once, shows their answers, and sounds the right notes, is only tested,** partly over generated
sessions. That goes for every rule below. REVIEWS.md has the bugs that have been found there.

### The four main rules

**Two equal melody notes always have a different note between them.** This is proved of the
ornament for every pair of notes and every accent, of every transcript, and of the queue of notes
that are waiting to be sounded.

**The pipe sounds one note at a time,** over its drones. It's built that way, with a single
oscillator for the melody. That nothing is left of the previous note is only tested.

**Ornaments use only the nine notes.** The program has no way to name a tenth. It's proved that
their listed pitches are the just scale on a low A of 480 Hz. Uneven pressure bends grace notes and
melody alike.

**Removing the ornaments leaves exactly what was pressed.** It's proved that writing a press adds
just that press to the melody, and changes nothing before it. The compiler checks that only a key, a
recital, Undo and loading the saved transcript can write notes. That Undo and loading bring back the
right presses is only tested.

### Taps, the tab and the connection

These three are only tested, in Chromium, with phones emulated.

**A tap on a key, an accent or a control of the bag works that control, once, and nothing else.**
That's tried beside a second finger that rests, drags, taps or has scrolled. In 21 sizes of window,
nothing takes a touch from those controls, and no notice shifts one, or covers it however the page is
scrolled. The exception is Stet's own notice of a bug in the page, at the foot of the window.

**While its tab is open, your transcript loses notes only by Clear.** That's tried over a random walk
through the tab's history.

**A failed connection never silences the pipe beyond your first breath after it's back,** and notes
from the silence aren't played late. That's tried with requests that fail, and with ones that hang,
after which the sound can take up to five seconds to follow the breath.

### The sound

**While the pipe sounds, no note is skipped, or too short to hear,** however fast you press. Notes
wait their turn in a queue, and it's proved that:

- Each press joins the end of the queue with its ornament, and notes leave it one at a time, in order.
- Each lasts at least 12 ms, and at least 36 ms if fewer than seven are waiting when it ends.
- The queue keeps moving. A note that has lasted 60 ms gives way to the next as soon as its sound
  wave completes a cycle. With 28 or more waiting, 12 ms is enough.
- The queue moves on with each sample of sound, and drops its waiting notes just when the pressure
  is zero. This one assumes that Stet's runtime never moves the queue itself.

That the sound follows the queue, at the right pitch and pace, is only tested, at five sample rates
from 16 to 192 kHz.

**The piper doesn't run ahead of the sound.** He allows 20 ms for each note and grace note, even if
a link asks for less, and even for those that he leaves out. This is only tested, as is that the
sound then ends within a second of him. Nothing holds your own keys back, so above some 70 notes and
grace notes a second, the sound falls behind.

**The sound comes out.** This is only tested, by recording the built page in Chromium. No test can
say whether the tone is good.

### Playing plain

**Plain or dressed, the piper plays the same melody notes, in the same order.** What's proved is
about one note at a time. Played plain, it keeps its pitch, and has one grace note if it's a repeat
and none otherwise. Dressed, it's played as written. That he goes through the tune in order and in
time, obeys the button from his next note, and writes what he sounds, is only tested.

**Hearing a tune plain never changes your transcript, its accents, or the link that Share gives.**
This is only tested. So is that your own keys keep their ornaments.

### Playing in time

**A finished run gives each note exactly one verdict, and no key counts for two notes.** This is
proved. So is which note a key counts for, its verdict and accent, which keys are slips, and that no
key changes the verdict of a note that has been played. Telling when a key went down and whether the
needle was in the green, and adding up the verdicts for the score, are only tested.

**Nothing that you play moves the beat, and the drum and the notes never drift apart.** This is
proved of the times that are planned for a run. No key changes them, and each note and tap is
planned to within half a millisecond, at any speed and however long the tune. That each tune has the
right beat, and that the strip, the count and the drum keep to the plan, is only tested.

**In a run, the pipe plays and writes just what you press,** with its ornaments, and never a note
that you missed. This is only tested, apart from the compiler's check above on what can write notes.

**"Wait for the count" ends just as the first note's window opens.** That moment is proved.

**The phrase that's offered for practice has the most notes not on time,** and is the earliest in a
tie. The choice is proved, but counting those notes in each phrase is only tested.

Which notes make up each phrase, Hear, and starting and abandoning a run, are only tested.

### The rest

These are proved:

- Each of the 243 changes of note (nine notes to nine, with three accents) gets an ornament that
  fits the table above. Which of the three flicks a grace note uses is only tested, as are the names
  in the captions. No piper has checked the table.
- The slow motion's steps are the transcript's notes, in order, and the fingers of each would really
  sound its note. Once the hands reach high A in its strike or doubling, only the thumb moves.
  Everywhere else, a flick lifts one more finger than the note after it, and any other note has its
  usual fingering.
- Whatever the arm does, a sounding pipe has enough pressure to play until its bag is empty. Then it
  groans for one to three seconds. The bag always loses air between breaths, though a full one lasts
  over eight seconds, and gains air during a breath unless it's full. How much a breath adds, what
  the arm does to the pressure, and the silence in a hidden tab, are only tested.
- Each piece of advice is given in just the state of the bag that it's about, and air comes before
  tuning. You're never told to top up or squeeze while a helper has that job.
- A lesson moves on for the right note and no other, and counts every other note as a slip until
  the tune ends. That it counts keys in the groan, and ignores them in silence, is only tested.

The gauges, the gestures, the layouts, the recitals, saving and the links are only tested.

## The code

It's all in site/src, with each file's tests and styles beside it. The scripts that drive
the built page are in test/.

| Part | Files |
|-|-|
| The rules | notes, ornaments, movements, transcript, chanter, bag, fingering, steps, advice, lesson, speed, timetable, run |
| Tunes, links and saving | notation, tunes, sharing, keeping |
| The sound | synth, reed, drum, tuning, and speaker, which takes it to the browser |
| The page's state | player, wind, recital, practice, study, touches |
| The views | app, and the rest |

It uses Stet's look, icons and toasts, which sheet.css moves out of the keys' way. It leaves out
widgets/shortcuts, which goes by the character that's typed. These keys have to go by their place on
the keyboard, with or without Shift. Part and Speed are plain selects, since their options need none
of the markup that widgets/menus allows. The verdicts leave out extra/data_table, since they're a
line of notes, with nothing to sort.
