# Closing a Cave Loop

This is a calculator for cave surveyors. A loop of readings should end where it began. The page
measures the gap, draws it from above and from the side, and looks for the one copying mistake that
would explain it. It also says which readings are worth measuring again. If the gap is only ordinary
error, it spreads that round the loop instead.

It runs in the browser, with no server. It's written in Stet, whose pages are experimental, and it
has been tried only in Chromium.

## Start it

You need Stet, and Node 22.15 or later. Run this in the project's folder, and then open
http://127.0.0.1:8080.

    stet run --watch

The page opens on a made-up loop, and **Examples** has more of them.

## Find a slip

1. Press **Import**, paste these three legs, and press **Use these legs**. Each line has the From
   station, the To station, the length, the bearing and the slope.

       A B 10 000 0
       B C 10 090 0
       C A 14.14 045 0

2. The page says "Suspect the bearing of C → A", and gives the gap as 28.28 m. The first suspect is
   a reversed bearing, which would be 225 and not 045. The drawings show that correction in blue.
3. Press **Accept** beside it. The page says "The loop closes", and the gap is 0.00 m. The 045 stays
   in the table, crossed out, and Undo would bring it back.
4. Press **Download CSV** to get the adjusted stations, in stations.csv.

       name,east (m),north (m),up (m),moved (m)
       A,0.00,0.00,0.00,0.00
       B,0.00,10.00,0.00,0.00
       C,10.00,10.00,0.00,0.00

For your own survey, import its legs, or press **New loop** and type them in order. Enter moves to
the next reading. Set your instruments' **Usual errors**, or start from Laser, Careful or Rough. To
work to true north, enter the **Declination**.

Check a suspect against the original notes before you accept it. If the reading was copied rightly,
press **Matches notes** instead. If the notes themselves may be wrong, download the **Readings to
resurvey** for the next trip.

## What is proved, and what is only tested

The reasoning about a loop is proved for every input. Above all, a loop within the expected error is
never accused, each correction changes exactly one reading and leaves the gap that was worked out
for it, and no suggestion changes a typed reading until it's accepted. Under "The rules", below,
each subject says just what is proved of it.

The proofs don't rule out a crash, since they're about the answer when there is one. These things
are only tested, and the proofs take the first three as right.

- **The trigonometry** gives where a leg ends, how much error to expect of it, and each best fit.
  Tests compare it with unrounded sums, simulated instruments and a plain search.
- **The list of mistakes to try** is compared with plain arithmetic. Tests also plant each kind and
  find it, in loops of up to 500 legs.
- **Reading a number** from its text is tested, as is telling which names are the same station.
- **What the page shows** is read back and compared with answers that were worked out separately.
  Tests check that each control makes and saves the right edit, and measure the table's fields and
  the legs' arrows on the screen. They don't look at colors.
- **Import, the downloads, saving, Undo and a second tab** are tested through the page, and the
  first two on generated text as well.

## Known limits

- From and To copied the wrong way round isn't among the mistakes that are tried.
- A mistake that's smaller than the expected error goes unnoticed.
- A length's first zero isn't put back, so if 10.58 was miscopied as 01.58 and shown as 1.58, the
  slip isn't found. Nor is an angle's last zero, as when 040.5 was miscopied as 045.0 and shown
  as 45. A good reading may be suspected instead.
- A file to import has to be UTF-8.
- Import knows a heading by its beginning alone, so "bearing backsight" is taken as an ordinary
  bearing.
- Import doesn't see a unit that isn't in a heading's brackets. Under "length ft" or "slope %", or
  with the unit in a comment, it takes lengths in the page's unit and angles in degrees.
- A row with tabs and more than five cells is closed up if just five are filled, as Survex's aligned
  columns are. So a sheet with columns for backsights can have those taken as foresights.
- A spreadsheet may take a downloaded name such as 1.10 for 1.1, or 01 for 1, unless that column is
  opened as text.
- Ctrl+Z doesn't take back what's being typed in Declination or a usual error. It works once that
  has been entered.
- A click on Laser, Careful or Rough is lost if it makes the declination's refusal come or go, since
  the button moves while it's pressed. Click it again.
- The next change overwrites a saved loop that couldn't be read, and the page doesn't warn of that.
- A browser has no lock on its storage, so if two tabs save within a few milliseconds, one's edit
  can be lost. A browser that's killed may lose its last minute of saves.

## The rules

These settle what the brief in SPEC.md leaves open. Those under "Proved" hold for every input, and
the rest are only tested.

### Loops and readings

- A **loop** has 3 to 500 legs with valid readings, joined end to end, and is back at its first
  station without visiting another twice. A leg may be measured in either direction.
- An unfinished loop is drawn, and the page says what it lacks. Station names ignore capitals.
- A reading has up to three decimals, after a point or a comma. A length is more than 0 and at most
  2,000. A plumbed leg is written with a slope of ±90 and any bearing.

Proved:

- Every loop is judged, and nothing else is. Each leg is judged by the numbers typed for it, in the
  direction that it was measured.
- Typing changes only its own field. Adding or inserting a leg puts in a blank one, up to 500, and
  removing one takes out just that. Marks, the title, the unit, the errors and the declination
  change no reading.
- Only the controls meant for it can ask to type, accept, mark, remove a leg, enter a declination,
  open another loop, undo or redo.

### The verdict

- The **expected error** is three standard deviations, from the errors of the tape, the compass, the
  clino and the position at each station, which are taken to be independent. The level gap and the
  height are judged separately. A loop **closes** if it passes both, and is otherwise **accused**.
- Three to five honest loops in a thousand are accused by chance. Allowing more would let more small
  mistakes through.
- Each leg is worked to a millionth, so even 500 of them put a gap out by less than a thousandth.

Proved:

- A loop is accused exactly when one of its two gaps, to the nearest hundredth, is more than its
  allowance, which is rounded up to a hundredth. So a gap within the expected error has no suspects.
- When a gap is spread, the loop ends exactly at its first station, which stays put. Each other
  station moves by its share of the gap, by length, to within a millionth, which is Bowditch's rule.
  The moves are all enlarged by one factor for the drawings.

### Suspects

- The mistakes that are tried are a reversed bearing, a slope's wrong sign, and two neighboring
  digits that are swapped, even across the decimal point.
- A bearing counts as having three whole digits and a slope two, so 47 may be a slip for 074.
- A spreadsheet drops last zeros, so each length counts as having as many decimals as the loop's
  length that has most. Beside 7.67, then, 2.9 may be a slip for 2.09, and 14 for 10.40. The
  suggestion is written with that many, after a comma if its own reading has one.
- In simulated surveys of up to 20 legs, at least 85% of the planted mistakes that get a loop
  accused come first.
- If several suspects close the loop, the headline says so. If none does, it's about the readings to
  resurvey, and if there are none of those either, it says that no single slip explains the gap.
- Accept applies only the suspect beside it, even if the list changes while it's pressed. While any
  reading is crossed out, the drawings' key says "As corrected".

Proved:

- Of the corrections that the page thinks of for each unmarked reading, an accused loop's
  **suspects** are exactly those that close it or narrow its gap. Each is a valid reading with a new
  value.
- Those that close the loop come first, and then those that leave a smaller gap.
- Any suspect can be accepted. That changes its one reading, and no other reading or station, and
  keeps what was typed. If the reading has since been changed or marked, nothing changes.
- The loop then has just the gap that was worked out for that suspect, and closes exactly if the
  suspect said that it would.

### Marks

- A **mark** says that a reading matches the notes, and shows as a tick. A suspect's button marks
  its reading. A leg's menu marks all three of its readings, or marks or unmarks any one.
- A marked reading's guesses aren't counted as tried, but a marked length still counts toward the
  loop's decimals. No mark changes the adjusted stations.

Proved:

- Marking changes just the marks asked for. It passes over a blank reading, but takes a bad or a
  corrected one.
- Typing clears a reading's mark exactly if its text changes, even from 2.9 to 2.90. Accept and the
  other edits leave the marks on every leg that's still there.
- No suspect is in a marked reading. Marking or unmarking one doesn't change the other readings'
  suspects, the gap, whether the loop closes, or the readings to resurvey.

### Readings to resurvey

- A **best fit** is the value of one reading that leaves the smallest whole gap, before that's
  rounded, while every other reading stays. It isn't a measurement, so it can be drawn but not
  accepted.
- It's in hundredths for a length and tenths of a degree for an angle, within the reading's limits,
  and as the leg was shot. It's written with a point and with no plus or zeros in front, as in 72.0.
  North is 0.0, and the shortest length is 0.01.
- Ten are shown until the rest are asked for. In simulated 15-leg loops, at least 99% of the
  misreadings that get a loop accused are listed.

Proved:

- An accused loop lists exactly the readings whose best fit closes it, each once. Any other loop
  lists none.
- The smallest gap, as it's shown, comes first. Ties go by leg, and then by length, bearing and
  slope.
- Any listed best fit, typed in alone, closes the loop with just the gap that was worked out for it.
  The list itself can't change a reading.

### The unit and the usual errors

- A usual error is from 0 to 10, and counts once Enter is pressed or its field is left.
- Choosing a unit changes what the lengths mean.

Proved:

- If the Tape or Station error is the one that Laser, Careful or Rough gives that instrument,
  choosing a unit changes it to that one's number in the new unit. Any other error stays.

### The declination

- East is plus. The page doesn't look it up, and a loop has just one, so legs that were surveyed
  years apart all get the same.
- It's written as a reading is, and counts once Enter is pressed or its field is left. A refused
  entry changes nothing, and its refusal shows until a good one is made or the declination changes
  in another way.
- It turns the whole loop about its first station, to true north. That covers both drawings, Facing,
  the gap's direction, and the adjusted stations and their download. **That these end up in the
  right places is only tested,** against a plain rotation.
- While it isn't 0, each drawing and the table of stations say so. The download doesn't, since its
  headings stay the same.
- The verdict, each gap's size, both lists and each move's size and enlargement come from the
  bearings as they were read, since turning them first could tip a figure that's on the edge of
  being rounded.
- Readings stay as the compass gave them in the table, both lists and their downloads, since those
  are compared with the notes or with the compass.

Proved:

- An entry is valid exactly if it's a number from -180 to 180, or blank for 0. Other edits to the
  loop leave the declination alone.
- A leg's true bearing is its bearing plus the declination, brought round into 0 to 360, and its
  length and slope stay. The first station stays put. No station's height changes, as measured or as
  adjusted, and nor does its Moved.
- With 0, the legs, the places and the adjusted stations are exactly those of the bearings as they
  were read.

### Import

- Import takes five columns: from, to, length, bearing and slope. They may be Survex's data lines or
  a sheet. Its text is kept until it's used, or until a reload.
- A sheet gets the same legs, or the same refusal, whether commas, tabs or semicolons separate its
  columns. A row of five blank cells is skipped.
- Headings that it doesn't know, or that are in another order, are refused.
- A heading's unit is whatever a reading's heading has in round or square brackets, in any capitals.
  A length's has to be the page's unit (m, meters or metres, or else ft or feet), and an angle's has
  to be °, deg or degrees. Import refuses anything else, or a bracket that's left open, and converts
  nothing. Where only spaces separate the columns, a heading can't have a space, so write
  "length(ft)".

Each line is read by the first of these that applies.

1. Where semicolons separate the legs' columns, a line of five such cells is a row, even if it
   begins with one. But a Survex leg that has three numbers, and a space before its comment, never
   is.
2. A line that's blank, or that begins with a semicolon, is skipped.
3. A Survex command is refused, since it could change what the numbers mean. A name in a sheet may
   begin with a star, but a row with tabs is refused if it begins as a real command does, such as
   `*fix`.
4. Five cells are a row, and five words are a Survex leg, however spaces and tabs are mixed. Either
   may have a comment after it. But a line with just four tabs and no comment is split at its tabs,
   even if it has spaces too. Anything else is refused.

A semicolon in a row's cell begins a comment if five cells or words come before it. It doesn't if
the cell is in quotes or the row is the usual headings. With no space before it, it also doesn't if
it's a slip, as `5;5` is for 5.5, or if it's in a long name that the readings follow.

A line that could be either a row with semicolons or a leg with a comment is read as the other legs
are. If they're all like that, they're rows, unless one has three numbers or a space just before its
first semicolon.

### Downloads

- They have the readings as they now stand, all the readings to resurvey, or the adjusted stations.
  None has the instruments' errors, the marks or the declination.
- Each heading of a length names its unit, as in "length (m)". So the readings can be imported
  again, but only in their own unit.
- All three write a name as it was typed, with an apostrophe only where a spreadsheet would run it
  as a formula, as in `'=A1`. If a station is typed in two ways, such as a1 and A1, each leg keeps
  its own, and the stations' download has the one by which the loop first comes to it.

### Undo, saving and other loops

- Ctrl+Z is the page's Undo, even in the table or the title, where it takes back all that was typed
  in that field. The browser's own undo is kept out of the fields. Each marking is a step, and so is
  each change of the declination. The history is lost at a reload, or when another tab makes a
  change.
- One loop is kept in the browser, with its marks and its declination, and is shared by the
  browser's tabs. A tab that slept through another's change catches up at its next edit, says so,
  and leaves that edit unmade.
- A saved loop opens as it was, and the compiler refuses a new version whose format would lose
  what's saved. A loop that was saved without a declination has 0.
- A saved loop that can't be read gives way to an example, and the page says so until the next
  change. A tab that already has the loop open keeps it.
- Another loop replaces this one only after a question, or Import's warning, if a name, a reading or
  a mark would be lost. It starts with no marks.
- Import keeps the unit, the errors and the declination. An example has its own unit and errors, and
  a declination of 0, so it asks before it changes those.

Proved:

- New loop keeps the unit, the errors and the declination.

### The screen

- One line of the two lists is drawn. Until one is picked, it's the best suspect if that closes the
  loop, or else the first reading to resurvey, or else the best suspect anyway. A pick lasts while
  its line is listed and its reading stays the same, or until another loop is opened.
- The suspects come first on the page, unless the headline is about the readings to resurvey.
- The table shows whole any reading of up to seven characters, and any name of up to four, at any
  width from 360 pixels. Longer ones may be cut. On a phone, a leg's readings go under its names.
- A leg's arrow points from its From station, on the left, at its To station, in any script.

## The code

    stet prove          # proves the claims
    stet test --scripts # runs the tests, some of them in Chromium
    stet release        # writes the site to site/dist

The program is in site/src.

- **rules/** has the survey's rules. Start with diagnosis.stet, which decides what to say about a
  loop. A function's claims, and the spec functions that they're stated in, stand beside it.
- **rules/proofs/** has the other code that only the prover needs. promises.stet compares a loop
  before and after a change, and one_reading.stet has the steps that those proofs share. Each other
  file supports the proofs in the file of the same name in rules/.
- **importing/** reads Import's text. leg_text.stet goes through the lines, line.stet has the nine
  rules for one, and headings.stet checks the headings and their units.
- **downloads.stet** writes all three files, and station_list.stet works out the adjusted stations.
- **survey.stet** holds the open notebook, and preview.stet the line that's picked.
- **views/** draws the page, with the pictures' layout from drawing/ and the wording from
  words.stet. app.stet puts it together, and has the claims about which controls may change the
  notebook.

Tests stand beside what they test. The page's tests share steps.tests, and the rules' tests share
rules/helpers.tests and rules/slips.tests, whose arithmetic has to stay apart from the page's own.

The page uses Stet's look, data table, zoomable frame, undo history, dialogs, menus, toasts,
tooltips, shortcuts, icons and file button. It leaves out the data table's `grid`, which keeps an
edit only when it's finished, whereas here the loop is redrawn at each key. The suspects and the
readings to resurvey aren't data tables, since each line is one button to pick, in an order that
mustn't be changed.
