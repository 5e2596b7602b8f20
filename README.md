# Closing a Cave Loop

A calculator for cave surveyors. A loop of readings should end where it began. This page measures
the gap, draws it from above and from the side, and looks for the one copying mistake that would
explain it. If the gap is only ordinary error, it spreads that round the loop instead.

It runs in the browser, with no server. It's written in Stet, whose pages are experimental, and it
has been tried only in Chromium.

## Using it

1. Type a loop's legs in order, ending back at the first station. Enter moves to the next reading.
   Or press **Import** to paste them, or try the **Examples**, which are made up.
2. Set your instruments' usual errors, or choose one of the three starting points.
3. If the gap is too wide, pick a suspect to see its correction drawn. Check it against the original
   notes, and then **Accept** it. What you typed stays beside it, crossed out, and Undo takes it back.
4. Once the loop closes, download the adjusted stations or the corrected readings.

To run it you need Stet, and Node 22.15 or later.

    stet run --watch    # serves it at http://127.0.0.1:8080
    stet prove          # proves the claims
    stet test           # runs the tests, some of them in Chromium
    stet release        # writes the site to site/dist

## The rules that it keeps

| Rule | Proved | Only tested |
|-|-|-|
| **Each correction changes exactly one reading.** | Accepting a suspect changes the text of its one reading, and of no other reading or station. If that reading has changed since, nothing changes. | That the new text is what a reversed bearing, a wrong sign or a swap would have come from. |
| **Each shows the gap that would remain.** | The gap worked out for a suspect is the gap that's measured from the rows once it's accepted. | That the list and the drawings show that gap. |
| **Typed readings stay untouched until a correction is accepted.** | The compiler checks that only the Accept button's handler can apply a correction. | That picking a suspect, spreading a gap and reloading leave every field as it was typed. |
| **A loop within the expected error is never accused.** | A gap within three standard deviations, both from above and from the side, has no suspects. A loop is accused exactly when one of its two gaps is more than its allowance, to the hundredth. | Working out the standard deviations, which is compared with simulated instruments. |
| **The best suspect is first.** | Those that close the loop come first, and then those that leave less. | That none is missed. In simulated surveys, every planted mistake that shows is listed, and at least 85% come first. |
| **A spread loop closes.** | It ends exactly at its first station, which stays put. Each other station moves by its share of the gap, to within a thousandth. | The table and the file that list them. |

The proofs are about calls that return, and they start from each leg's offset and variance. So
reading the numbers, telling which legs were measured backward, and the trigonometry are only tested.
Page tests read back the figures, lists and drawings, and compare them with answers that were worked
out separately.

## What was decided

The brief leaves these open.

- **The expected error** is three standard deviations, from the errors of the tape, the compass, the
  clino and the position at each station. The level gap and the height are judged separately, and a
  loop has to pass both. The errors are taken to be independent, so an honest loop still falls outside
  a few times in a thousand, and a mistake that's smaller than the expected error goes unnoticed.
- **Swapped digits** are two neighbors, even across the decimal point. A bearing counts as having
  three whole digits and a slope two, so 47 may be a slip for 074. Only a slope has a sign.
- **A suspect** is a correction that closes the loop or narrows its gap. If several close it, the page
  says so, and if none does, it says that no single slip explains the gap.
- **A gap is spread** by Bowditch's rule, in proportion to the legs' lengths.
- **A loop** has 3 to 500 legs, and visits no station twice. A leg may be measured in either
  direction. Station names ignore capitals. An unfinished loop is drawn, but not judged.
- **Readings** have up to three decimals, after a point or a comma. A length is more than 0 and at
  most 2,000. A plumbed leg is written with a slope of ±90 and any bearing. Each leg is worked to a
  thousandth, so a figure's last digit may differ by one from an unrounded sum.
- **Choosing feet** changes what the lengths mean, and converts nothing that was typed.
- **Import** takes five columns: from, to, length, bearing and slope. It refuses Survex's `*` commands
  and headings in another order, since ignoring those could change what the numbers mean.
- **One loop is kept** in the browser, and shared by its tabs. Undo's history is lost at a reload, or
  when another tab makes a change. A download has the readings, but not the unit or the errors.

## The code

Everything is in site/src. rules/ has the survey's rules and their claims, and diagnosis.stet there is
the place to start. drawing/ lays out the pictures, survey.stet and preview.stet hold the state, and
views/ draws it.

The page uses Stet's look, data table, zoomable frame, undo history, dialogs, menus, toasts, tooltips,
shortcuts, icons and file button. It leaves out the data table's `grid`, which keeps an edit only when
it's finished, whereas here the loop is redrawn at each key.
