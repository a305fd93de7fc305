# Reviews

## 2027-01-06, at 0ba46e2: no bug found

### What was tried
All of it was typed into the built program, on a terminal.
- 3,000 random chains, with boxes, dew points, ties and the ends of each range, against a model
  written for this review. Every figure, last column, box share and balance agreed in all but 32.
  In those, the first row to differ was a mix or a box on the saturation curve, and it differed
  only by a trace of fog or of rounding (4 below).
- The dew point ticket's cases 1 to 6, 31 odd spellings of a humidity, pasted text, and a
  temperature that's typed or nudged below the dew point.
- 25 runs of 60 random edits, on screens from 40 to 132 columns. Each was saved, reopened and then
  undone to the start. A chain of 30,001 steps opens in 0.2 s.
- Files that are cut short, doubled, empty or have conflicting fields, and a pipe, a folder or a
  link in a file's place. Twenty odd names, two copies of the program saving one chain, and a save
  from the question about discarding changes.

### For the owner to decide
Each follows the ticket, README.md or NOTES.md, but could hurt a user.
1. **Unsaved work has no recovery file.** Type `mch` and close the terminal, and the steps are gone.
   So are unsaved changes at a SIGTERM, or at `q` and then one Ctrl-C.
2. **Quitting doesn't notice that the chain's file has gone.** Type `m`, save it as `a`, delete
   a.air.json, and type `q`. It quits with no question, and the only copy is lost. It's the same if
   another copy of the program has overwritten the file.
3. **A winter dew point from a weather report comes out too dry.** Reports usually give it over
   water, and the ticket asks for it over ice. At -10 °C, `-12d` gives 1.34 g/kg, where the report
   means about 1.51. The `?` screen says that it's over ice, but the form doesn't.
4. **A trace of fog can be missed or made up.** Outdoor -3, `100`, 7122.2 and return 0.1, `0.1d`,
   200000, with Mix 100 %, shows no fog, where the exact formulas give 0.17 kg/h of frost. That's
   within the 0.001 °C that NOTES.md allows.
5. **A linked folder of chains can't be used by its link.** If `chains` in the working folder links
   to a folder elsewhere, `--folder chains` is refused, and the message says to edit package.stet.
   The real path works.

### What's called proved
Three slips were made in scratch copies, and all 227 claims were still proved. The program has none
of them, and README.md now calls these jobs only tested.
- A save that hides a full disk, so that the chain counts as saved. A test catches it.
- A save that goes to the name in lower case, which may be another chain's file.
- A file that gets 0 °C for any dew point above that. Tests catch it. So does the compiler's check
  of saved types, which was turned off to reach the claims.

## 2027-01-06, at 5ab670b: no bug found

### What was tried
This looked where the review above didn't, and again in the built program, on a terminal.
- The chart, for 1,600 random chains, half of them at the ends of the ranges, on screens from 80 by
  24 to 200 by 60. Its axes, markers and labels were checked against the table, and its saturation
  curve against another formula. So was the dew point, temperature or airflow in each explanation.
  No figure was cut off. In another 300 chains, each long leg ran between the right two states.
- Those 300 chains, which had no dew points, against the program from before that ticket (23a20e5).
  The screens and the saved files were the same, byte for byte.
- Clicks, the wheel, Tab in a form, 26 stray keys and escape codes, Ctrl-Z in a form, and resizing
  down to 1 by 1 with each dialog open but the overwrite question. Over 15,000 random keys, clicks
  and pastes, with resizes among them, caused no panic.
- A folder that's deleted or replaced while in use, one with 20,000 chains, names up to and past the
  longest, a hard link, and a file edited by hand, with CRLF, a byte-order mark and odd numbers.
- Speed: a nudge to a foggy box takes about 2 ms, and 2,000 added steps are all undone in 4 s.

Saving over a read-only file as an ordinary user is still untried, since this ran as root.

### For the owner to decide
These are in addition to the five above, which are still open.
1. **An undo can't be taken back.** Type `mch` and then `uuu`. No key brings the steps back, and `q`
   quits with no question. An undo can also skip what was saved: add a coil at 12, then →, save, →
   and `u`. That gives 12.0, and not the saved 12.5, since a save doesn't end a run of nudges.
2. **A frosting coil's load reads low.** Outdoor 5, `100`, 1000, with Cool to -10, shows -31.25 kW.
   With the heat of freezing it's about -32.7. The `?` screen says that this is left out, but
   README.md and the coil's explanation don't.
3. **A winter relative humidity is over ice too,** as the dew point is in 3 above. At -20 °C, `80`
   gives 0.51 g/kg, where a sensor that reads over water means about 0.62. Only `?` says so.
4. **Long names can't be told apart in the open list.** It shows 50 characters at any screen width.
   So `Riverside School, east wing, air handler 3, design day, summer` and the same with `winter`
   are two identical lines, and the heading at 80 columns is shorter still.
5. **A crowded chart can hide a label or a marker.** In 7 of the 1,600 chains, a humidity curve's
   label was partly covered, as `●5%` for `75%`. In 7 more, all at the ends of the ranges, a row's
   label or marker was covered. The table isn't affected.
