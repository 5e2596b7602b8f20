# Reviews

## 2027-01-09, at 0c6d9d3

I found two bugs, in Import and in Ctrl+Z, and none in the sums. Below, a slash separates lines, and
each case starts from a first visit, so in meters with the Careful errors.

### What was tried

All of it was on the built page, in Chromium.

- 240 generated loops of 3 to 30 legs, with backward and plumbed legs, planted mistakes and
  declinations from -180 to 180, against a separate model. The verdicts, gaps, directions, drawings
  from above, suspects, best fits and adjusted stations all agreed. Each of 124 accepted suspects or
  typed best fits left the gap that it had shown.
- Six loops of 500 legs, of lengths from 0.001 to 2000. An import took 2 to 5 seconds. An edit took
  under half a second, or 1.1 with 6,000 suspects shown. 20,000 lines were refused at once.
- About 40 spellings of a declination, about 50 odd imports, and odd names through a download and back.
- Double clicks, a held Enter, Undo and Redo, reloading, a save cut short, a phone's screen, and a
  second tab that edits while the first is being typed in or is asking a question.

### Bugs

**1. With semicolons, Import skips headings whose first cell is blank, and takes feet as meters.**

- Input: import `;;Length (ft);Bearing;Slope / A;B;10;000;0 / B;C;10;090;0 / C;D;10;180;0 / D;A;10;270;0`.
- Right answer: a refusal, which is what the same sheet gets with commas or tabs. README.md says that
  Import never takes a column in another unit than the one in its heading's brackets.
- What it did: it took the legs with no warning, and said "The loop closes". B is at 10.00 under
  "North (m)", though it's 3.05 m from A.
- The same happens under `;To;Length (ft);Bearing;Slope`, and where the units have a row of their own:
  `From;To;Length;Bearing;Slope / ;;(ft);(deg);(deg)`. Headings in another order get through too. Under
  `;;Bearing;Length;Slope`, the leg `A;B;45;10;0` was given a length of 45 and a bearing of 10.

**2. Ctrl+Z does nothing to what's being typed in Declination or a usual error, which then counts.** This is minor.

- Input: enter a declination of 7. Type 12 over it, press Ctrl+Z, and then press Tab.
- Right answer: it's 7 again. README.md says that Ctrl+Z works "even in a field, where it takes back all
  that was typed there", and in a reading's field it does.
- What it did: the field kept 12, and Tab turned the loop to "declination 12° east". In the same way,
  3 typed over the Tape error outlasted Ctrl+Z and was saved.

### For the owner to decide

These may be deliberate, but each was seen and could hurt a surveyor.

- **A dropped zero can get a good reading blamed.** In both of these, the headline names a reading that's
  right, and says "just one closes the loop". The real slip isn't tried.
  - A bearing's last zero isn't put back, as a length's is. Say that 040.5 was miscopied as 045.0, which
    a spreadsheet shows as 45: `A B 50 45 0 / B C 10 130.5 0 / C D 50 220.5 0 / D A 10 310.5 0`. It blames
    the bearing of C → D. With `45.0` it lists both.
  - Nor is a length's first zero, as README.md says. With 10.58 miscopied as 01.58,
    `A B 1.58 000 0 / B C 10.00 090 0 / C D 10.58 180 0 / D A 10.00 270 0` blames the length of C → D.
- **A unit outside brackets isn't seen,** as README.md says. Under `from,to,length,bearing,slope %`, the
  legs `A,B,10,000,20 / B,C,10,090,0 / C,D,10,180,-20 / D,A,10,270,0` close with no warning. B is 3.42 m
  up, and should be 1.96. "length ft" is taken too.
- **A pasted row of more than five cells is closed up if just five are filled,** as Survex's aligned
  columns would be. With tabs between them, the cells B, C, 10, blank, 90 and 15 become a bearing of 90
  and a slope of 15. So a sheet with columns for backsights has those taken as foresights.
- **No download has the declination.** Readings that were downloaded at 30° and imported in another
  browser put B at (0.00, 10.00) and not (5.00, 8.66). Nothing in stations.csv says which north it's to.
- **A save that can't be read is overwritten by the next change,** even just entering a declination.
  The notice doesn't warn of that. The save that I tried had lost only its last five characters.
- **A slip that's within the expected error is spread.** With 10.18 miscopied as 10.81,
  `A B 10.81 000 0 / B C 10 090 0 / C D 10.18 180 0 / D A 10 270 0` closes, and D is moved 0.48 m.
- **A typed error can change its meaning with the unit.** A Tape error of 0.16 m becomes 0.16 ft on
  choosing feet, and then 0.05 m on choosing meters again.
- **A length of `1,200` is 1.2,** since a comma is a decimal mark, though 1,200 feet is within the limit.
- **The table cuts a six-character reading short,** even at 1280 pixels: 180.72 shows as "180.…". That
  makes it hard to check against the notes.
