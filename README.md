# Bagpipes Never Rest

A Highland bagpipe in a web page. It can't pause between notes, so it separates them as a piper
does, with grace notes. You play the melody and look after the bag. The page adds the ornaments,
writes everything down, and shows you the fingers in slow motion. It synthesizes all of its sound.

    stet run --watch    # serves it at http://127.0.0.1:8080
    stet release        # writes the site to site/dist

It's written in Stet, whose pages are experimental. It has only been tried in Chromium. The sound
needs an https address or localhost.

## Playing

| To | Use |
|-|-|
| Breathe | Space, or **Breathe**. The first breath starts the pipe, and it needs another about every five seconds |
| Play the nine notes | 1 to 9, the home row from A to L, or the keys on the screen |
| Accent a note | **Light**, **Firm** or **Heavy**, or hold Shift for a heavy one |
| Keep the pressure steady | Drag sideways on the piper, or use ← and →. Keep the needle in the green |
| Stop | Esc, or **Stop**, which lets the air out |

**Auto breath** and **Auto arm** each take over a job while you learn the others. Pick any note in
the transcript to see its fingers. There are four tunes to hear or learn, and **Share** copies a
link that holds your own.

A few things are less obvious:

- The fingers start on E, so that's what sounds before your first key. It isn't in the transcript,
  since you didn't press it.
- A key that's pressed while the pipe is silent makes no sound. It's still written down, faintly,
  and a lesson ignores it.
- During the groan the bag is empty, but the pipe isn't silent yet. A key sounds in the groan, so
  it's written in black and counts in a lesson.
- When the piper plays by himself, he has a transcript of his own. Any melody key takes over.
- In a lesson, the tune chooses each right note's accent, unless you hold Shift.
- Hiding the tab silences the pipe. Nothing is saved when you close it.
- The ornaments are the traditional movements, but they're chosen by a small table, and a piper
  would often choose otherwise.

## The rules, and how they're checked

**Two equal melody notes always have a different note between them.** This is proved of the
ornament for every pair of notes and every accent, of every transcript, and of the line of notes
that the synthesizer has still to play. That line is proved never to skip a note, however fast you
press. That it keeps moving, and that the grace notes can be heard in the samples, is only tested.

**The pipe sounds one note at a time,** over its drones. The chanter holds a single note and has a
single oscillator. A test measures the samples to see that nothing is left of the previous note.

**Ornaments use only the nine notes.** They're made of the same type as the melody, which has nine
cases. Each note's pitch is tested. Uneven pressure bends grace notes and melody alike.

**Removing the ornaments leaves exactly what was pressed.** It's proved that writing a press adds
just that press to the melody, and changes nothing before it. That each key is written once, and
that the staff draws what's written, is only tested.

These are proved too:

- Whatever the arm does, a sounding bag keeps its least working pressure until it's empty, and
  then it groans. Between breaths it always loses air. How all that sounds is only tested.
- The slow motion's steps are the transcript's notes in order, and in each fingering the highest
  open hole is the one for that note. Their drawings are only tested.
- A lesson moves on for the right note, and for no other.

The gauges, the gestures, the recitals and the links are only tested. So is the agreement between
what's shown and what's sent to the synthesizer, over generated sessions.

    stet prove --thorough
    stet test --thorough --scripts

## The code

It's all in site/src, with each file's tests and styles beside it.

| Part | Files |
|-|-|
| The rules | notes, ornaments, transcript, chanter, bag, fingering, steps, advice, lesson |
| Tunes and links | notation, tunes, sharing |
| The sound | synth, reed, tuning, and speaker, which takes it to the browser |
| The page's state | player, wind, recital, study |
| The views | app, and the rest |

It uses Stet's look, icons and toasts. It leaves out widgets/shortcuts, which goes by the character
that's typed. These keys have to go by their place on the keyboard, with or without Shift.
