# Closing a Cave Loop

A calculator for cave surveyors. A loop of readings should end where it began. This page measures
the gap, draws it from above and from the side, and looks for the one copying mistake that would
explain it. It also says which readings are worth measuring again. If the gap is only ordinary error,
it spreads that round the loop instead.

It runs in the browser, with no server. It's written in Stet, whose pages are experimental, and it
has been tried only in Chromium.

## Using it

1. Type a loop's legs in order, ending back at the first station. Enter moves to the next reading.
   Or press **Import** to paste them, or try the **Examples**, which are made up.
2. Set your instruments' usual errors, or choose one of the three starting points. To work to true
   north, enter the **Declination**. The page doesn't look it up, and a loop has just one, so legs
   that were surveyed years apart all get the same.
3. If the gap is too wide, pick a suspect to see its correction drawn. Check it against the original
   notes, and then **Accept** it. What you typed stays beside it, crossed out, and Undo takes it back.
   While any reading is crossed out, the drawings' key says "As corrected".
4. If it was copied rightly, press **Matches notes**, and it's no longer suspected. A leg's menu marks
   all three of its readings, or marks or unmarks any one. The table shows a tick on each that's marked.
5. If the notes themselves may be wrong, look at **Readings to resurvey**, and download that list for
   the next trip. A best fit isn't a measurement, so it can be drawn but not accepted.
6. Once the loop closes, download the adjusted stations or the corrected readings.

To run it you need Stet, and Node 22.15 or later.

    stet run --watch    # serves it at http://127.0.0.1:8080
    stet prove          # proves the claims
    stet test --scripts # runs the tests, some of them in Chromium
    stet release        # writes the site to site/dist

## The rules that it keeps

A loop **closes** if its gap is within the expected error, and is **accused** if it isn't. A **suspect**
is a correction that would close an accused loop or narrow its gap. A **mark** says that a reading
matches the notes. A **best fit** is the value of one reading that would leave the smallest gap.
"What was decided", below, has the details.

These limits apply to every proof in the table:

- **What the page shows and downloads is only tested.** So is that each control acts on the right leg
  and reading, and so are saving, Undo and Redo, a second tab, and asking before a loop is replaced.
- **The trigonometry is only tested:** where a leg ends, how much error to expect of it, and each
  reading's best fit. So are reading a number from its text, and telling which names are the same
  station. The proofs take those answers as right.
- **The proofs don't rule out a crash.** They're about the answer, when there is one.

| Rule | Proved | Only tested |
|-|-|-|
| **Every loop is judged, and nothing else is.** | The legs get a verdict exactly when they're a loop: 3 to 500 of them, with valid readings, joined end to end, and back at the first station without visiting another twice. Each is judged by the numbers typed for it, in the direction that it was measured. | What's said about legs that aren't a loop yet. |
| **Every mistake is tried on every unmarked reading.** | Of the corrections that the page thinks of for each unmarked reading, an accused loop lists exactly those that close it or narrow its gap. Each is a valid reading with a new value. | That it thinks of every reversed bearing, wrong sign and swap of digits, and of nothing else. That's compared with plain arithmetic for every angle and every length to 200, at up to two decimals, and for samples of the rest. Also the count of those tried. |
| **Each correction changes exactly one reading.** | Accepting a suspect changes its one reading, and no other reading or station. What was typed is kept beside it. If that reading has since been changed or marked, nothing changes. | That Accept applies the suspect beside it, even if the list changes while it's pressed. |
| **Each shows the gap that would remain.** | Any suspect can be accepted. The loop then has just the gap that was worked out for that suspect, and closes exactly if the suspect said that it would. | |
| **Typed readings stay untouched until a correction is accepted.** | Typing changes only its own field. Adding or inserting a leg puts in a blank one, up to 500, and removing one takes out just that. Marks, the title, the unit, the errors and the declination change no reading. Only the controls meant for it can ask to type, accept, mark, remove a leg, open another loop, undo or redo. | That the edit that's asked for is the one that's made and saved, and that the browser's own undo is kept out of the fields. |
| **A marked reading is never suspected, and a mark changes nothing else.** | No suspect is in a marked reading. Marking or unmarking one doesn't change the other readings' suspects, the gap, whether the loop closes, or the readings to resurvey. | That it doesn't change the adjusted stations. |
| **A mark stays with its reading.** | Marking changes just the marks asked for, and never marks a blank. Typing clears a reading's mark exactly if its text changes. Accept and the other edits leave the marks on every leg that's still there. | That another loop starts with no marks. |
| **The readings to resurvey are those whose best fit closes the loop.** | An accused loop lists exactly those readings, each once, with the smallest gap first. Any other loop lists none. | That the value given really is the best fit, which is compared with a plain search. In simulated 15-leg loops, at least 99% of the misreadings that get a loop accused are listed. |
| **A best fit closes the loop, but only if it's typed.** | Any listed best fit, typed in alone, closes the loop with just the gap that was worked out for it. The list itself can't change a reading. | |
| **A loop within the expected error is never accused.** | A gap within three standard deviations, both from above and from the side, has no suspects. A loop is accused exactly when one of those two gaps, to the nearest hundredth, is more than its allowance, which is rounded up to a hundredth. | That the gap and the standard deviations are right. They're compared with unrounded sums, and with a simulated tape, compass and clino. |
| **Choosing a unit converts just a starting point's errors.** | If the Tape or Station error is that of Laser, Careful or Rough, it becomes that one's number in the new unit. Otherwise it stays. No angle or reading changes. | The starting points' own numbers, in meters and in feet. |
| **The declination turns the whole loop about its first station, and changes no distance or height.** | A leg's true bearing is its bearing plus the declination, and its length and slope stay. The first station stays put. No station's height changes, as measured or as adjusted, and nor does its Moved. | **That the other stations end up in the right places,** in the drawings and under East and North, and so keep their level distances. That's compared with a plain rotation, for up to 500 legs. Also that the verdict, the gap's size, the suspects and the readings to resurvey stay the same. |
| **With a declination of 0, nothing changes.** | The legs, the stations' places and the adjusted stations are exactly those of the bearings as they were read. | |
| **The declination is what was last entered.** | An entry is valid exactly if it's a number from -180 to 180, or blank for 0. Only its own field can enter one. Other edits to the loop leave it alone, and New loop keeps it. | That a refused entry changes nothing, that Import keeps it, and that an example asks before it sets it to 0. |
| **Import never takes a column in another unit than the one in its heading's brackets.** | Nothing. | All of it, and that a download is read back only in its own unit. |
| **A sheet is read alike with commas, tabs or semicolons.** | Nothing. | All of it, on generated sheets with headings, blank cells and blank rows. |
| **A Survex leg with a comment is read as its five words.** | Nothing. | All of it, with generated gaps, readings and comments. |
| **A station has the same name in all three downloads.** | Nothing. | All of it, with generated names. |
| **A saved loop opens as it was.** | Nothing, though the compiler refuses a new version whose format would lose what's saved. | That a loop from an earlier version opens unchanged, and that the page says when one can't be read. |
| **The best suspect is first.** | Those that close the loop come first, and then those that leave a smaller gap. | That the best is usually the real mistake. In simulated surveys of up to 20 legs, at least 85% of the planted mistakes that get a loop accused come first. |
| **A spread loop closes.** | It ends exactly at its first station, which stays put. Each other station moves by its share of the gap, by length, to within a millionth. The moves are all enlarged by one factor for the drawings. | With a declination, that East and North are those of the spread loop, as above. |

Page tests read back the figures, lists and drawings, and compare them with answers that were worked
out separately. They don't look at colors. They measure the table's fields at 16 widths, and
test/arrows.mjs measures which way each leg's arrow points, between names in several scripts. On loops
of up to 500 legs, the whole list of suspects is also compared with a plain search that does its own
arithmetic, and each kind of mistake is planted and found.

## What was decided

The brief leaves these open, and this is how they're settled.

- **The expected error** is three standard deviations, from the errors of the tape, the compass, the
  clino and the position at each station. The level gap and the height are judged separately, and a
  loop has to pass both. The errors are taken to be independent, and a mistake that's smaller than
  the expected error goes unnoticed. Three to five honest loops in a thousand fall outside it by
  chance. That's accepted, since allowing more would let more small mistakes through. A typed error
  counts once Enter is pressed or its field is left.
- **Swapped digits** are two neighbors, even across the decimal point. A bearing counts as having
  three whole digits and a slope two, so 47 may be a slip for 074. Only a slope has a sign.
- **A spreadsheet drops last zeros,** so for swapped digits each length counts as having as many
  decimals as the loop's length that has most. Beside 7.67, then, 2.9 may be a slip for 2.09, and 14
  for 10.40. The suggestion is written with that many, after a comma if its own reading has one.
  A zero in front isn't put back, so if 10.58 was miscopied as 01.58 and shown as 1.58, it isn't found.
  Nor is an angle's last zero, so 040.5 miscopied as 045.0 and shown as 45 isn't found either.
- **A suspect** is a correction that closes the loop or narrows its gap. If several close it, the page
  says so. If none does, the headline is about the readings to resurvey, and if there are none of
  those either, it says that no single slip explains the gap.
- **A mark** says that a reading matches the notes. Any reading that isn't blank can have one, even a bad
  or a corrected one, and a leg's menu passes over those that are blank. A marked reading has no
  suspects, and its guesses aren't counted as tried, but a marked length still counts toward the loop's
  decimals. A mark goes when its reading's text changes at all, even from 2.9 to 2.90. Marks are
  saved with the loop, and each marking is a step for Undo.
- **A best fit** is the value of one reading that leaves the smallest whole gap, before that's rounded,
  while every other reading stays. It's in hundredths for a length and tenths of a degree for an
  angle, within the reading's limits, and as the leg was shot. It's written with a point and with no
  plus or zeros in front, as in 72.0. North is 0.0, and the shortest length is 0.01.
- **The readings to resurvey** are those of an accused loop whose best fit closes it, whether or not
  they're marked. The smallest gap, as it's shown, comes first. Ties go by leg, and then by length,
  bearing and slope. Ten are shown until the rest are asked for, and the download has them all.
- **One line of the two lists is drawn.** Until one is picked, it's the best suspect if that closes the
  loop, or else the first reading to resurvey, or else the best suspect anyway. A pick lasts while its
  line is listed and its reading stays the same, or until another loop is opened. The suspects come
  first on the page, unless the headline is about the readings to resurvey.
- **The declination** is from -180 to 180 degrees, with east as plus, and is written as a reading is.
  Blank means 0. It counts once Enter is pressed or its field is left, and any other entry is refused.
  It's saved with the loop, and each change is a step for Undo. A loop that was saved without one has 0.
  A refusal is shown until a good entry is made, or the declination changes in another way.
- **Places and directions are to true north.** They're worked out from true bearings, each of which is a
  leg's bearing plus the declination, brought round into 0 to 360. That covers both drawings, Facing,
  the gap's direction, and the adjusted stations and their download. While the declination isn't 0,
  each drawing and the table of stations say so. The download doesn't, since its headings stay the same.
- **The declination changes no distance or height.** So the verdict, the size of each gap, how far a
  station moves and how much that's enlarged are worked out from the bearings as they were read.
  That's the same sum, but turning them first could tip a figure that's on the edge of being rounded
  up, and even the verdict.
- **Readings stay as the compass gave them,** in the table, the suspects, the best fits and the
  downloads of readings, since those are compared with the notes or with the compass.
- **A gap is spread** by Bowditch's rule, in proportion to the legs' lengths.
- **A loop** has 3 to 500 legs, and visits no station twice. A leg may be measured in either
  direction. Station names ignore capitals. An unfinished loop is drawn, but not judged. At 500
  legs, neither Add a leg, Insert nor Enter makes another.
- **Readings** have up to three decimals, after a point or a comma. A length is more than 0 and at
  most 2,000. A plumbed leg is written with a slope of ±90 and any bearing. Each leg is worked to a
  millionth, so even 500 of them put a gap out by less than a thousandth.
- **Choosing a unit** changes what the lengths mean, and converts no reading and no angle. Tape and
  Station are each taken on their own. A number that a starting point gives that same instrument in
  the old unit becomes that starting point's number in the new one, and any other number stays.
- **Import** takes five columns: from, to, length, bearing and slope. It skips Survex's comments. It
  refuses its `*` commands, and headings that it doesn't know or that are in another order, since
  ignoring those could change what the numbers mean. Its text is kept until it's used, or a reload.
- **A sheet of five columns** gets the same legs, or the same refusal, whether commas, tabs or
  semicolons separate them. A row of five blank cells is skipped. Where semicolons separate the legs'
  columns, a line of five cells is a row even if it begins with a semicolon. Any other line that begins
  with one is a comment. A name may begin with a star, but a row with tabs is refused if it begins as one
  of Survex's own commands does, such as `*fix`.
- **Five words and then a comment** are a Survex leg, however spaces and tabs are mixed. But a line with
  just four tabs and no comment can't be told from a spreadsheet's row, so it's split at its tabs, even
  if it has spaces too. In a row, `5;5` is kept as a slip for 5.5, and begins no comment. Any other
  semicolon in a sheet's cell may begin one, unless the cell is in quotes.
- **A line that could be either a row or a leg with a comment,** since it has four semicolons, is read
  as the other legs are. If they're all like that, they're rows, unless one has three numbers or a space
  just before its first semicolon. A Survex leg that has both is never taken for a row.
- **A heading's unit** is whatever a reading's heading has in round or square brackets, in any capitals.
  A length's has to be the page's unit (m, meters or metres, or else ft or feet), and an angle's has to
  be °, deg or degrees. Import refuses anything else, or a bracket that's left open, and converts
  nothing. Where only spaces separate the columns, a heading can't have a space: write "length(ft)".
- **A unit that isn't in a heading's brackets isn't seen.** Under "length ft" or "slope %", or with the
  unit in a comment, lengths are taken in the page's unit and angles in degrees.
- **Downloads** name the unit in each heading of a length, as in "length (m)" or "east (ft)". They
  don't carry the instruments' errors, the marks or the declination.
- **All three downloads write a name as it was typed,** with an apostrophe only where a spreadsheet would
  run it as a formula, as in `'=A1`. **A spreadsheet may take 1.10 for 1.1,** or 01 for 1, unless that
  column is opened as text. If a station is typed in two ways, such as a1 and A1, each leg keeps its
  own, and the stations' download has the one by which the loop first comes to it.
- **Another loop** replaces this one only after a question, or Import's warning, if a name, a reading
  or a mark would be lost. An example has its own unit and errors, and a declination of 0, so it asks
  before it changes those too. New loop and Import keep all three. A new, imported or example loop
  starts with no marks.
- **The table shows whole** any reading of up to seven characters, and any name of up to four, at any
  width from 360 pixels. Longer ones may be cut. On a phone, a leg's readings go under its names.
- **A leg's arrow** points from its From station, on the left, at its To station, in any script.
- **Ctrl+Z** is the page's Undo, even in the table or the title, where it takes back all that was typed
  in that field.
- **One loop is kept** in the browser, and shared by its tabs. Undo's history is lost at a reload, or
  when another tab makes a change. A tab that slept through another's change catches up at its next
  edit, says so, and leaves that edit unmade. A browser has no lock on this storage, so if two tabs
  save within a few milliseconds, one's edit can be lost. A browser that's killed may lose its last
  minute of saves.
- **A saved loop that can't be read** gives way to an example, and the page says so until the next
  change. A tab that already has the loop open keeps it.

## Known limits

- Ctrl+Z doesn't take back what's being typed in Declination or a usual error. It works once that has
  been entered.
- A click on Laser, Careful or Rough is lost if it makes the declination's refusal come or go, since
  the button moves while it's pressed. Click it again.
- Import knows a heading by its beginning alone, so "bearing backsight" is taken as an ordinary bearing.
- A row with tabs and more than five cells is closed up if just five are filled, as Survex's aligned
  columns are. So a sheet with columns for backsights can have those taken as foresights.
- A file to import has to be UTF-8.
- The next change overwrites a saved loop that couldn't be read, and the page doesn't warn of that.
- From and To copied the wrong way round isn't among the mistakes that are tried.

## The code

Everything is in site/src. rules/ has the survey's rules and their claims, and diagnosis.stet there is
the place to start. Beside it, promises.stet has the claims that compare two verdicts, and
declination.stet turns legs to true north for whatever shows a place or a direction. drawing/ lays
out the pictures, survey.stet and preview.stet hold the state, and views/ draws it. The claims about
which controls may change the notebook are in app.stet.

The page uses Stet's look, data table, zoomable frame, undo history, dialogs, menus, toasts, tooltips,
shortcuts, icons and file button. It leaves out the data table's `grid`, which keeps an edit only when
it's finished, whereas here the loop is redrawn at each key. The suspects and the readings to resurvey
aren't data tables, since each line is one button to pick, in an order that mustn't be changed.
