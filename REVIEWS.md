# Reviews

## 2027-01-09, at 9951da6

### Bugs

Both were seen in the built page in Chromium, with the sound on and two tabs in one window.

**1. A recording that reaches 30 seconds in a hidden tab isn't kept, and is lost if that tab closes.**
- Input: in tab A, press Record and then Twang. Two seconds later, switch to tab B. Wait 33 seconds,
  and close A without going back to it.
- Right answer: the take is on B's shelf from the 30th second. README.md says that reaching 30
  seconds ends a recording, that all tabs share the shelf, and that a hidden recording waits when
  the sound is off, which here it isn't.
- What it did: B's shelf never got the take, before or after A was closed. A doesn't ask before it
  closes. In a second run, A still said "Recording" and "1.0 s of 30" after 35 seconds, and the take
  reached the shelf only when A was shown again.

**2. A take that's deleted in another tab plays on to its end.**
- Input: in tab A, press Record and tap T every three seconds until it stops (30.0 s, 1,146 slaps).
  Press Play take. A second later, switch to tab B, and delete that take there.
- Right answer: the sound stops, and no more slaps are added. README.md says "One that's deleted
  stops playing."
- What it did: both shelves said "No takes yet", but A played for 28.7 more seconds, with no row
  left to stop it from. 1,095 slaps were heard after the delete, and all 1,146 went into the total.
  A take of the tune did the same.

### For the owner to decide

- **False tones begin well below the 24,000 Hz that README.md gave.** The wooden ruler at 5 mm with
  the finger at 8 mm shows 15,851 Hz, and also sounds 445 Hz at over a third of that tone's level.
  With the finger at 14 mm it's 7,967 Hz, with 200 Hz at over a quarter. At 5.5 mm the board says
  "too high to hear", and 2,525 Hz comes out. A listener may take the low tone for the pitch. These
  squeaks last under a tenth of a second, and were measured, not listened to.
- **The spoon stops at 55 mm,** where the ticket says that a strip slides in to 5 mm. README.md gives
  the reason, which is that its bowl would be in the wood.
- **An audio thread that doesn't answer for over a second silences the rest of that twang,** as
  README.md says. With a freeze forced half a second in, 19 slaps were heard and 148 counted.

### What was tried, and held

- In Chromium: the ticket's cases 1 and 2, and the touch drag of case 4. A strip at 5 mm could be
  dragged out with the finger at 4, 24 or 60 mm, with and without both loads at its tip.
- Sixteen recordings of random keys, drags, sliders, loads and tricks, with the sound switched and
  the tab hidden while recording and playing. The slaps made, listed and played back always agreed,
  and nothing panicked.
- Names of 40 emoji, markup, right-to-left text and invisible characters, through links. A link
  that was cut short was refused. One of 98,000 moves, at 2 MB, opened in two seconds, was kept once
  when Keep was pressed twice, and played in real time with its listed slaps.
- Next slap through 54 swoops into a squeak, which showed every slap once.
- Four slips planted in a copy, all of which `stet prove` passed: rounding each half cycle to whole
  ticks, playing a take from the wrong desk, ignoring what its moves say, and deleting the wrong
  take. README.md now says that those parts are only tested.
