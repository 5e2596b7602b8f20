# Reviews

## 2027-01-09, at 0c6d9d3

I found two bugs, in Import and in Ctrl+Z, and none in the sums. Below, a slash separates lines, and
each case starts from a first visit, so in meters with the Careful errors.

### What was tried

All of it was on the built page, in Chromium.

- 240 generated loops of 3 to 30 legs, with backward and plumbed legs, planted mistakes and
  declinations from -180 to 180, against a separate model. The verdicts, gaps, directions, drawings
  from above, suspects, best fits and adjusted stations all agreed. Each of 124 accepted suspects or
  typed best fits left the gap that it had shown.
- Six loops of 500 legs, of lengths from 0.001 to 2000. An import took 2 to 5 seconds. An edit took
  under half a second, or 1.1 with 6,000 suspects shown. 20,000 lines were refused at once.
- About 40 spellings of a declination, about 50 odd imports, and odd names through a download and back.
- Double clicks, a held Enter, Undo and Redo, reloading, a save cut short, a phone's screen, and a
  second tab that edits while the first is being typed in or is asking a question.

### Bugs

**1. With semicolons, Import skips headings whose first cell is blank, and takes feet as meters.**

- Input: import `;;Length (ft);Bearing;Slope / A;B;10;000;0 / B;C;10;090;0 / C;D;10;180;0 / D;A;10;270;0`.
- Right answer: a refusal, which is what the same sheet gets with commas or tabs. README.md says that
  Import never takes a column in another unit than the one in its heading's brackets.
- What it did: it took the legs with no warning, and said "The loop closes". B is at 10.00 under
  "North (m)", though it's 3.05 m from A.
- The same happens under `;To;Length (ft);Bearing;Slope`, and where the units have a row of their own:
  `From;To;Length;Bearing;Slope / ;;(ft);(deg);(deg)`. Headings in another order get through too. Under
  `;;Bearing;Length;Slope`, the leg `A;B;45;10;0` was given a length of 45 and a bearing of 10.

**2. Ctrl+Z does nothing to what's being typed in Declination or a usual error, which then counts.** This is minor.

- Input: enter a declination of 7. Type 12 over it, press Ctrl+Z, and then press Tab.
- Right answer: it's 7 again. README.md says that Ctrl+Z works "even in a field, where it takes back all
  that was typed there", and in a reading's field it does.
- What it did: the field kept 12, and Tab turned the loop to "declination 12° east". In the same way,
  3 typed over the Tape error outlasted Ctrl+Z and was saved.

### For the owner to decide

These may be deliberate, but each was seen and could hurt a surveyor.

- **A dropped zero can get a good reading blamed.** In both of these, the headline names a reading that's
  right, and says "just one closes the loop". The real slip isn't tried.
  - A bearing's last zero isn't put back, as a length's is. Say that 040.5 was miscopied as 045.0, which
    a spreadsheet shows as 45: `A B 50 45 0 / B C 10 130.5 0 / C D 50 220.5 0 / D A 10 310.5 0`. It blames
    the bearing of C → D. With `45.0` it lists both.
  - Nor is a length's first zero, as README.md says. With 10.58 miscopied as 01.58,
    `A B 1.58 000 0 / B C 10.00 090 0 / C D 10.58 180 0 / D A 10.00 270 0` blames the length of C → D.
- **A unit outside brackets isn't seen,** as README.md says. Under `from,to,length,bearing,slope %`, the
  legs `A,B,10,000,20 / B,C,10,090,0 / C,D,10,180,-20 / D,A,10,270,0` close with no warning. B is 3.42 m
  up, and should be 1.96. "length ft" is taken too.
- **A pasted row of more than five cells is closed up if just five are filled,** as Survex's aligned
  columns would be. With tabs between them, the cells B, C, 10, blank, 90 and 15 become a bearing of 90
  and a slope of 15. So a sheet with columns for backsights has those taken as foresights.
- **No download has the declination.** Readings that were downloaded at 30° and imported in another
  browser put B at (0.00, 10.00) and not (5.00, 8.66). Nothing in stations.csv says which north it's to.
- **A save that can't be read is overwritten by the next change,** even just entering a declination.
  The notice doesn't warn of that. The save that I tried had lost only its last five characters.
- **A slip that's within the expected error is spread.** With 10.18 miscopied as 10.81,
  `A B 10.81 000 0 / B C 10 090 0 / C D 10.18 180 0 / D A 10 270 0` closes, and D is moved 0.48 m.
- **A typed error can change its meaning with the unit.** A Tape error of 0.16 m becomes 0.16 ft on
  choosing feet, and then 0.05 m on choosing meters again.
- **A length of `1,200` is 1.2,** since a comma is a decimal mark, though 1,200 feet is within the limit.
- **The table cuts a six-character reading short,** even at 1280 pixels: 180.72 shows as "180.…". That
  makes it hard to check against the notes.

## 2027-01-09, second review, at 76c0839

I found four more bugs, of which the last three are minor, and none in the sums, the drawings or Undo.
The code hasn't changed since the first review. Cases are written as above, and ⇥ is a tab.

### What was tried

All of it was on the built page, in Chromium, and mostly where the first review didn't look.

- About 4,900 random steps: imports, examples, typing, Accept, marks, picks, the legs' menus, units,
  declinations, Facing, Undo and Redo. The history and the saved readings agreed with a separate model,
  and nothing panicked. At about 2,200 of them I also compared both drawings, with their corrections,
  enlarged moves and scale bars, and the height's gap. They all agreed.
- Storage that's blocked, full or cleared, and a save with no marks or declination in it.
- Double taps on a touch screen, typing a whole loop by keyboard, an input method, and Ctrl+Z on a
  Russian layout. Zooming, a screen of 320 pixels, and 500 legs, where a key takes about 0.1 seconds.
- About 35 more imports, eight files in different encodings or cut short, and the names in all three
  downloads.

### Bugs

**1. Import puts a Survex line in the wrong columns if it has both spaces and tabs, and just four tabs.**

- Input: import `1 2⇥10.00⇥045⇥+05⇥; by the pool / 2 3⇥10.00⇥135⇥0 / 3 4⇥10.00⇥225⇥-05 / 4 1⇥10.00⇥315⇥0`.
- Right answer: the loop closes, as it does without the comment, or with a space before it. The dialog
  asks for Survex data lines, and README.md says that their comments are skipped.
- What it did: it replaced the loop, with no refusal. Leg 1 ran from "1 2" to "10.00", with a length of
  045 and a bearing of +05. The page said "Leg 1: The slope is missing", though the line has one.
- An indent does it too: `⇥1 2⇥10.00⇥045⇥+05` has no From, and a To of "1 2". And
  `A⇥B⇥10.00 000 0⇥⇥; by the pool` gets its comment as its slope. None of these was judged as a loop, but
  each such leg has to be typed again.

**2. With semicolons, Import drops a leg whose From and length are blank.** It's akin to the first review's bug 1.

- Input: import `A;B;10;000;0 / ;C;;090;0 / C;D;10;180;0 / D;A;10;270;0`.
- Right answer: four legs, with the second pointed out, as the same sheet gets with commas or tabs.
- What it did: it took three, and didn't say that a line was skipped. It said that leg 2, now C → D, "has
  to lead on from B". A last line of `;E;10 m;0;0` under a whole loop vanished too, and the loop closed.

**3. A leg between two Hebrew names is shown running the other way.**

- Input: import these lines, where the third leg runs from gimel to alef, and look at the screen.

      א ב 10 000 0
      ב ג 10 090 0
      ג א 14.14 045 0

- Right answer: the arrow in the leg's name points at alef, since the direction says which bearing is right.
- What it did: in the headline and the suspect, it points from alef at gimel, and every other suspect's
  is turned too. So the page offers 225 for what reads as alef to gimel, whose bearing really is 045.
  The text is in the right order, so only a picture shows this.

**4. A click on Laser, Careful or Rough is lost if it makes the declination's refusal come or go.**

- Input: enter `5 W` as the declination, which is refused. Type `-5` over it, and then, without pressing
  Enter, click Rough with a mouse.
- Right answer: the declination is -5, and the errors are Rough's.
- What it did: it took the -5, but the errors stayed Careful until a second click. The click is also
  lost straight after typing `5 W`.

### For the owner to decide

- **stations.csv puts an apostrophe before a name such as 1.1, 01 or 1-1,** which are common in caves.
  `1.1 1.2 10 0 0 / 1.2 1.10 10 90 0 / 1.10 1.11 10 180 0 / 1.11 1.1 10 270 0` gives `'1.1`, `'1.2` and so
  on. That stops a spreadsheet from changing them, but a mapping program gets other names. readings.csv
  and resurvey.csv have no apostrophe there, so the files don't match, and in those a spreadsheet could
  take 1.10 for 1.1. README.md says neither.
- **A heading is known by its beginning alone.** Under `from,to,length,bearing backsight,slope backsight`,
  `A,B,10,180,-20 / B,C,10,270,0 / C,D,10,0,20 / D,A,10,90,0` closes with B 9.40 m south and 3.42 m down,
  where it's north and up. "distance horizontal" is taken as the tape's length, also with no warning.
- **The one reading to resurvey can be a good one,** which is the 1% that README.md allows. With 8.0 misread
  as 9.0, `A B 11.0 224 -16 / B C 5.5 028 20 / C D 9.0 354 -12 / D A 7.7 129 25` says "Resurvey the bearing
  of A → B", and lists nothing else. Yet typing 8.0 closes the loop, with a smaller gap than that best fit.
- **From and To copied the wrong way round isn't tried,** though it's one slip.
  `B A 10 000 +10 / B C 10 090 0 / C D 10 180 -10 / D A 10 270 0` gets "No single slip explains it".
- **Enter and the arrow keys don't select the reading that they move to,** as Tab does. So typing 12 to
  replace a length of 10 makes 1012.
- **A blank row of a CSV file, `,,,,`, becomes a leg,** though with tabs or semicolons it's skipped. After a
  whole loop, the page then says "Enter one loop at a time".
- **A file that isn't UTF-8 "couldn't be read as text",** with no hint of why. One ö in a Latin-1 comment
  is enough, and UTF-16 is refused too.
- **The table cuts names short,** as it does readings. On a phone, ogof.main.12 and ogof.main.13 both show
  as "ogof…". At 320 pixels, eight of the first example's ten lengths are cut, as in "11…".
- **A usual error's refusal can mislead.** A Tape error of 0.0005 "has to be a number from 0 to 10", with
  nothing about decimals, and the message stays after another loop is opened.
