# Reviews

## 2027-01-09, at 9951da6

### Bugs

Both were seen in the built page in Chromium, with the sound on and two tabs in one window.

**1. A recording that reaches 30 seconds in a hidden tab isn't kept, and is lost if that tab closes.**
- Input: in tab A, press Record and then Twang. Two seconds later, switch to tab B. Wait 33 seconds,
  and close A without going back to it.
- Right answer: the take is on B's shelf from the 30th second. README.md says that reaching 30
  seconds ends a recording, that all tabs share the shelf, and that a hidden recording waits when
  the sound is off, which here it isn't.
- What it did: B's shelf never got the take, before or after A was closed. A doesn't ask before it
  closes. In a second run, A still said "Recording" and "1.0 s of 30" after 35 seconds, and the take
  reached the shelf only when A was shown again.

**2. A take that's deleted in another tab plays on to its end.**
- Input: in tab A, press Record and tap T every three seconds until it stops (30.0 s, 1,146 slaps).
  Press Play take. A second later, switch to tab B, and delete that take there.
- Right answer: the sound stops, and no more slaps are added. README.md says "One that's deleted
  stops playing."
- What it did: both shelves said "No takes yet", but A played for 28.7 more seconds, with no row
  left to stop it from. 1,095 slaps were heard after the delete, and all 1,146 went into the total.
  A take of the tune did the same.

### For the owner to decide

- **False tones begin well below the 24,000 Hz that README.md gave.** The wooden ruler at 5 mm with
  the finger at 8 mm shows 15,851 Hz, and also sounds 445 Hz at over a third of that tone's level.
  With the finger at 14 mm it's 7,967 Hz, with 200 Hz at over a quarter. At 5.5 mm the board says
  "too high to hear", and 2,525 Hz comes out. A listener may take the low tone for the pitch. These
  squeaks last under a tenth of a second, and were measured, not listened to.
- **The spoon stops at 55 mm,** where the ticket says that a strip slides in to 5 mm. README.md gives
  the reason, which is that its bowl would be in the wood.
- **An audio thread that doesn't answer for over a second silences the rest of that twang,** as
  README.md says. With a freeze forced half a second in, 19 slaps were heard and 148 counted.

### What was tried, and held

- In Chromium: the ticket's cases 1 and 2, and the touch drag of case 4. A strip at 5 mm could be
  dragged out with the finger at 4, 24 or 60 mm, with and without both loads at its tip.
- Sixteen recordings of random keys, drags, sliders, loads and tricks, with the sound switched and
  the tab hidden while recording and playing. The slaps made, listed and played back always agreed,
  and nothing panicked.
- Names of 40 emoji, markup, right-to-left text and invisible characters, through links. A link
  that was cut short was refused. One of 98,000 moves, at 2 MB, opened in two seconds, was kept once
  when Keep was pressed twice, and played in real time with its listed slaps.
- Next slap through 54 swoops into a squeak, which showed every slap once.
- Four slips planted in a copy, all of which `stet prove` passed: rounding each half cycle to whole
  ticks, playing a take from the wrong desk, ignoring what its moves say, and deleting the wrong
  take. README.md now says that those parts are only tested.

## 2027-01-09, a second look, at d25164a

This looked at touch screens, failing storage, slow devices and upgrades. It used the built page in
Chromium, whose phones are emulated. The code hasn't changed, so the two bugs above are still open.

### Bugs

**1. On a phone that's held sideways, the page can't be scrolled past the desk by an ordinary swipe.**
- Input: open the page on a touch screen of 844 by 390, and swipe up to reach the controls.
- Right answer: a swipe on the bare blackboard, where there's nothing to take hold of, scrolls the
  page, or there's some plain place to swipe. Record, the tricks, the slow motion, the choice of
  strip and the shelf are all below the desk, and the ticket expects players on phones.
- What it did: the desk is 468 pixels tall, and no swipe on it scrolls. A swipe from the heading
  moved the page 53 pixels, which leaves even Twang out of view. With the desk filling the window,
  none of 24 swipes, up and down all over it, moved the page. 800 by 360 was the same. The way out
  is to start a swipe in the 10-pixel margin, or on Twang once that shows, or to turn the phone.
  These swipes had no momentum, so on a real phone a hard flick from the heading may get farther.

**2. If the browser refuses to read the shelf once, the page says that there are no takes.**
- Input: record two takes, and open the page again with IndexedDB failing for its first second and a
  half. That failure was forced. Wait, and record another take.
- Right answer: the page lists the two takes, or says that it couldn't read them, as it does when it
  can't store one. README.md says that the shelf survives a reload, and that a new take has the
  lowest number that's free.
- What it did: it said "No takes yet", with no warning, and still did eight seconds later. The new
  take was stored, and listed alone as "Take 1". Nothing was lost: a reload showed all three, two of
  them called "Take 1".

### For the owner to decide

- **On a phone, the first swoop is silent if it's made in one stroke,** as "How to play" describes.
  On a fresh page at 390 by 800, a pull of 50 pixels that went on into a slide counted 357 slaps and
  sounded none, while the page said "Sound is on". The same stroke again sounded all of its 416. The
  browser allows no sound until a finger has lifted, and rule 3 covers the count, but nothing tells
  the player to tap first. The tip slips after about 33 pixels, so a first pull can easily do this.
- **Twang does nothing while another finger is sliding the strip.** A tap on the button with the
  second finger made no twang, and the same tap alone did.
- **The desk waits for the sound's script, and doesn't say so.** With that held up for five seconds,
  Twang did nothing until it came, and a two-second recording was kept as "0.0 s · 0 slaps". If it
  fails to load once, the page says that this browser won't make sound, and doesn't try again.
- **Reloading during a recording loses it,** and the page doesn't ask first.

### What was tried, and held

- Takes and a link from the release before the range grew. The takes were listed alike, and the one
  that was played had every slap at the same sample, from the shelf and from its link. An old tab
  left open didn't list a take at 10 mm, but didn't harm it.
- Storage that was really full, cleared while the page was open, or blocked from the start. Takes
  that couldn't be stored were warned of, and stored with the next change once there was room.
- Leaving in mid-recording and coming Back, a frozen page, pauses of over a second, and the tune at
  12 and 4 frames a second. The slaps that were heard, counted and listed agreed.
- Twelve busy takes of 30 seconds, which opened in a third of a second and played at 60 frames a
  second. Deleting a take and keeping it again from its link, and going Back while it played.
- Renaming while another tab adds or deletes, an arrow held as a dialog opens, letting go outside
  the desk, the sliders by mouse, key and touch, and a dark screen 320 pixels wide.
- The coin at the tip of each strip, from its shortest length to its longest and with the finger
  from 4 to 60 mm. It never bounced out of the close-up.
