# Closing a Cave Loop

A calculator for cave surveyors. A loop of readings should end where it began. This page measures
the gap, draws it from above and from the side, and looks for the one copying mistake that would
explain it. It also says which readings are worth measuring again. If the gap is only ordinary error,
it spreads that round the loop instead.

It runs in the browser, with no server. It's written in Stet, whose pages are experimental, and it
has been tried only in Chromium.

## Using it

1. Type a loop's legs in order, ending back at the first station. Enter moves to the next reading.
   Or press **Import** to paste them, or try the **Examples**, which are made up.
2. Set your instruments' usual errors, or choose one of the three starting points. To work to true
   north, enter the **Declination**. The page doesn't look it up, and a loop has just one, so legs
   that were surveyed years apart all get the same.
3. If the gap is too wide, pick a suspect to see its correction drawn. Check it against the original
   notes, and then **Accept** it. What you typed stays beside it, crossed out, and Undo takes it back.
   While any reading is crossed out, the drawings' key says "As corrected".
4. If it was copied rightly, press **Matches notes**, and it's no longer suspected. A leg's menu marks
   all three of its readings, or marks or unmarks any one. The table shows a tick on each that's marked.
5. If the notes themselves may be wrong, look at **Readings to resurvey**, and download that list for
   the next trip. A best fit isn't a measurement, so it can be drawn but not accepted.
6. Once the loop closes, download the adjusted stations or the corrected readings.

To run it you need Stet, and Node 22.15 or later.

    stet run --watch    # serves it at http://127.0.0.1:8080
    stet prove          # proves the claims
    stet test           # runs the tests, some of them in Chromium
    stet release        # writes the site to site/dist

## The rules that it keeps

| Rule | Proved | Only tested |
|-|-|-|
| **Every loop is judged, and nothing else is.** | Rows get a verdict exactly when they're a loop, as that's defined below: joined up, with good readings, and ending at the first station. Each leg has the three numbers in its row, and counts as backward exactly when it runs against the loop. | What's said about rows that aren't a loop, and how much of them is drawn. |
| **Every mistake is tried on every unmarked reading.** | If a loop is accused, then of the guesses about every reading that isn't marked, its suspects are exactly those that close the loop or narrow its gap. If one of them is all that keeps a loop from closing, it's listed as closing it. Each guess is a valid reading with a new value. | That the guesses are just the reversed bearings, wrong signs and swaps, with each length filled out to the loop's decimals. They're compared with plain arithmetic for every bearing, every slope and every length to 200, at up to two decimals, and for samples of the rest. Also the count of those tried. |
| **Each correction changes exactly one reading.** | Accepting a suspect changes the text of its one reading, and of no other reading or station, and what was typed is kept beside it. If that reading has changed or been marked since, nothing changes. | That each Accept button applies the suspect that it's beside, even if the list changes while it's pressed. |
| **Each shows the gap that would remain.** | Any suspect can be accepted. The loop is then still judged, has just the gap that was worked out for the suspect, and closes exactly if the suspect said that it would. | That the list and the drawings show that gap. |
| **Typed readings stay untouched until a correction is accepted.** | Typing changes only its own field, and marking changes no text. Adding or inserting a leg puts in one with no readings, unless there are 500 already. Removing one takes out just that, and the title, unit, errors and declination change no row. The compiler checks that the notebook is saved only by those edits, Accept, Undo, Redo and opening another loop. It also checks that only the Accept button's function can apply a correction, only a field can type, only a leg's menu or a suspect's button can mark, only a leg's menu can remove a leg, only New loop, an example or Import can open a loop, and only their own buttons and keys can undo and redo. | That each control passes on the right leg and text, and that survey.stet makes and saves the edit that it's asked for. Undo and Redo, keeping the browser's own undo out of the fields, importing, reloading, a second tab, and asking before a loop is replaced. |
| **A marked reading is never suspected, and a mark changes nothing else.** | No suspect is in a marked reading. Marking or unmarking leaves every other reading's suspects, the gap, whether the loop closes, and which readings are listed to resurvey. | The count of those tried, the adjusted stations and the downloads. |
| **A mark stays with its reading.** | Marking changes just the marks that it's asked to, and never marks a blank. Typing clears its own reading's mark exactly if the text changes. No other edit, and no Accept, changes a mark on a leg that's still there. | That each control marks the right reading, and that the table shows it. Saving marks, Undo and Redo, asking before they're replaced, and that another loop starts with none. |
| **The readings to resurvey are those whose best fit closes the loop.** | An accused loop lists exactly the readings whose worked-out value would close it, each once, with the smallest shown gap first, and ties by leg and then length, bearing, slope. Any other loop lists none. | That the value is the best fit, within its limits and with its decimals. It's compared with a plain search, for generated legs and on loops of up to 500. In simulated 15-leg loops, at least 99% of the misreadings that show are listed. Also the list, the headline, what's drawn and the download. |
| **A best fit closes the loop, but only if it's typed.** | Any listed best fit, typed in alone, closes the loop with just the gap that was worked out for it. The compiler checks that only the controls above change a reading, and the list of best fits isn't one of them. | That the list and its download show that value and that gap. |
| **A loop within the expected error is never accused.** | A gap within three standard deviations, both from above and from the side, has no suspects. A loop is accused exactly when one of its two gaps is more than its allowance, to the hundredth. | That the gap is the true one, which is compared with unrounded sums. Working out the standard deviations, which is compared with a simulated tape, compass and clino. |
| **Choosing a unit converts just a starting point's errors.** | Tape and Station each take a starting point's number in the new unit if they had its number in the old one, and otherwise stay. No angle or reading changes. | The starting points' own numbers, in meters and in feet. |
| **The declination turns the whole loop about its first station, and changes no distance or height.** | Every leg's bearing is turned by the declination, and nothing else in it changes. The first station stays put and none is raised or lowered, as measured or as adjusted. Each station's listed move stays the same. Entering a declination changes no reading or error, and those are all that the verdict, the gap's size and the two lists are worked out from. | That turning every leg turns the loop as one, and so keeps the level distances between its stations. That's compared with a plain rotation, to about a millionth a leg, for up to 500 legs. Also the drawings, Facing, the gap's direction, the table, its download and the words "True north". |
| **With a declination of 0, nothing changes.** | The legs, the stations' places and the adjusted stations are exactly those of the bearings as they were read. | What the page shows and downloads, by the tests that it had before there was a declination. |
| **The declination is what was last entered.** | An entry is taken exactly if it's blank, which is 0, or a number from -180 to 180. No other edit changes it, and a new loop keeps it. The compiler checks that only its field can enter one. | The field and its refusal, saving, Undo and Redo, that Import keeps it, and that an example asks first. |
| **Import never takes a column in another unit than the one in its heading's brackets.** | Nothing. | All of it, with right and wrong units in each reading's heading, and jumbled brackets. Also that a download is read back only in its own unit. |
| **A saved loop opens as it was.** | Nothing, though the compiler refuses a change to the notebook's type that would lose what's saved. | That a loop from an earlier version opens unchanged, and that the page says when one can't be read. |
| **The best suspect is first.** | Those that close the loop come first, and then those that leave less. | That the best is usually the real mistake. In simulated surveys of up to 20 legs, at least 85% of the planted mistakes that show come first. |
| **A spread loop closes.** | It ends exactly at its first station, which stays put. Each other station moves by its share, by length, of the gap, to within a millionth. That's the gap that was judged, or with a declination, the gap of the turned legs. The moves that are worked out for the drawings are all enlarged by one factor. | The table, the file, the drawings and their key. |

The proofs are about calls that return, so they don't rule out a panic. They take five things as they
find them: how a number is read from its text, which names are the same station, and three that are
trigonometry: each leg's offset, its variance and each reading's best fit. Those are only tested.

No claim says what a view draws. Page tests read back the figures, lists and drawings, and compare
them with answers that were worked out separately. They don't look at colors. On loops of up to 500
legs, the whole list of suspects is also compared with a plain search that does its own
arithmetic, and each kind of mistake is planted and found.

## What was decided

The brief leaves these open, and this is how they're settled.

- **The expected error** is three standard deviations, from the errors of the tape, the compass, the
  clino and the position at each station. The level gap and the height are judged separately, and a
  loop has to pass both. The errors are taken to be independent, and a mistake that's smaller than
  the expected error goes unnoticed. Three to five honest loops in a thousand fall outside it by
  chance. That's accepted, since allowing more would let more small mistakes through. A typed error
  counts once Enter is pressed or its field is left.
- **Swapped digits** are two neighbors, even across the decimal point. A bearing counts as having
  three whole digits and a slope two, so 47 may be a slip for 074. Only a slope has a sign.
- **A spreadsheet drops last zeros,** so for swapped digits each length counts as having as many
  decimals as the loop's length that has most. Beside 7.67, then, 2.9 may be a slip for 2.09, and 14
  for 10.40. The suggestion is written with that many, after a comma if its own reading has one.
  A zero in front isn't put back, so if 10.58 was miscopied as 01.58 and shown as 1.58, it isn't found.
- **A suspect** is a correction that closes the loop or narrows its gap. If several close it, the page
  says so. If none does, the headline is about the readings to resurvey, and if there are none of
  those either, it says that no single slip explains the gap.
- **A mark** says that a reading matches the notes. Any reading that isn't blank can have one, even a bad
  or a corrected one, and a leg's menu passes over those that are blank. A marked reading has no
  suspects, and its guesses aren't counted as tried, but a marked length still counts toward the loop's
  decimals. A mark goes when its reading's text changes at all, even from 2.9 to 2.90. Marks are
  saved with the loop, and each marking is a step for Undo.
- **A best fit** is the value of one reading that leaves the smallest whole gap, before that's rounded,
  while every other reading stays. It's in hundredths for a length and tenths of a degree for an
  angle, within the reading's limits, and as the leg was shot. It's written with a point and with no
  plus or zeros in front, as in 72.0. North is 0.0, and the shortest length is 0.01.
- **The readings to resurvey** are those of an accused loop whose best fit closes it, whether or not
  they're marked. The smallest gap, as it's shown, comes first. Ties go by leg, and then by length,
  bearing and slope. Ten are shown until the rest are asked for, and the download has them all.
- **One line of the two lists is drawn.** Until one is picked, it's the best suspect if that closes the
  loop, or else the first reading to resurvey, or else the best suspect anyway. A pick lasts while its
  line is listed and its reading stays the same, or until another loop is opened. The suspects come
  first on the page, unless the headline is about the readings to resurvey.
- **The declination** is from -180 to 180 degrees, with east as plus, and is written as a reading is.
  Blank means 0. It counts once Enter is pressed or its field is left, and any other entry is refused.
  It's saved with the loop, and each change is a step for Undo. A loop that was saved without one has 0.
  A refusal is shown until a good entry is made, or the declination changes in another way.
- **Places and directions are to true north.** They're worked out from true bearings, each of which is a
  leg's bearing plus the declination, brought round into 0 to 360. That covers both drawings, Facing,
  the gap's direction, and the adjusted stations and their download. While the declination isn't 0,
  each drawing and the table of stations say so. The download doesn't, since its headings stay the same.
- **The declination changes no distance or height.** So the verdict, the size of each gap, how far a
  station moves and how much that's enlarged are worked out from the bearings as they were read.
  That's the same sum, but turning them first could tip a figure that's on the edge of being rounded
  up, and even the verdict.
- **Readings stay as the compass gave them,** in the table, the suspects, the best fits and the
  downloads of readings, since those are compared with the notes or with the compass.
- **A gap is spread** by Bowditch's rule, in proportion to the legs' lengths.
- **A loop** has 3 to 500 legs, and visits no station twice. A leg may be measured in either
  direction. Station names ignore capitals. An unfinished loop is drawn, but not judged. At 500
  legs, neither Add a leg, Insert nor Enter makes another.
- **Readings** have up to three decimals, after a point or a comma. A length is more than 0 and at
  most 2,000. A plumbed leg is written with a slope of ±90 and any bearing. Each leg is worked to a
  millionth, so even 500 of them put a gap out by less than a thousandth.
- **Choosing a unit** changes what the lengths mean, and converts no reading and no angle. Tape and
  Station are each taken on their own. A number that a starting point gives that same instrument in
  the old unit becomes that starting point's number in the new one, and any other number stays.
- **Import** takes five columns: from, to, length, bearing and slope. It skips Survex's comments. It
  refuses its `*` commands, and headings that it doesn't know or that are in another order, since
  ignoring those could change what the numbers mean. Its text is kept until it's used, or a reload.
- **A heading's unit** is whatever a reading's heading has in round or square brackets, in any capitals.
  A length's has to be the page's unit (m, meters or metres, or else ft or feet), and an angle's has to
  be °, deg or degrees. Import refuses anything else, or a bracket that's left open, and converts
  nothing. Where only spaces separate the columns, a heading can't have a space: write "length(ft)".
- **A unit that isn't in a heading's brackets isn't seen.** Under "length ft" or "slope %", or with the
  unit in a comment, lengths are taken in the page's unit and angles in degrees.
- **Downloads** name the unit in each heading of a length, as in "length (m)" or "east (ft)". They
  don't carry the instruments' errors, the marks or the declination.
- **Another loop** replaces this one only after a question, or Import's warning, if a name, a reading
  or a mark would be lost. An example has its own unit and errors, and a declination of 0, so it asks
  before it changes those too. New loop and Import keep all three. A new, imported or example loop
  starts with no marks.
- **Ctrl+Z** is the page's Undo, even in a field, where it takes back all that was typed there.
- **One loop is kept** in the browser, and shared by its tabs. Undo's history is lost at a reload, or
  when another tab makes a change. A tab that slept through another's change catches up at its next
  edit, says so, and leaves that edit unmade. A browser has no lock on this storage, so if two tabs
  save within a few milliseconds, one's edit can be lost. A browser that's killed may lose its last
  minute of saves.
- **A saved loop that can't be read** gives way to an example, and the page says so until the next
  change. A tab that already has the loop open keeps it.

## The code

Everything is in site/src. rules/ has the survey's rules and their claims, and diagnosis.stet there is
the place to start. Beside it, promises.stet has the claims that compare two verdicts, and
declination.stet turns legs to true north for whatever shows a place or a direction. drawing/ lays
out the pictures, survey.stet and preview.stet hold the state, and views/ draws it. The claims about
which controls may change the notebook are in app.stet.

The page uses Stet's look, data table, zoomable frame, undo history, dialogs, menus, toasts, tooltips,
shortcuts, icons and file button. It leaves out the data table's `grid`, which keeps an edit only when
it's finished, whereas here the loop is redrawn at each key. The suspects and the readings to resurvey
aren't data tables, since each line is one button to pick, in an order that mustn't be changed.
