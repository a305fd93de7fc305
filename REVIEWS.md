# Reviews

## 2027-01-06, at 0ba46e2: no bug found

### What was tried
All of it was typed into the built program, on a terminal.
- 3,000 random chains, with boxes, dew points, ties and the ends of each range, against a model
  written for this review. Every figure, last column, box share and balance agreed in all but 32.
  In those, the first row to differ was a mix or a box on the saturation curve, and it differed
  only by a trace of fog or of rounding (4 below).
- The dew point ticket's cases 1 to 6, 31 odd spellings of a humidity, pasted text, and a
  temperature that's typed or nudged below the dew point.
- 25 runs of 60 random edits, on screens from 40 to 132 columns. Each was saved, reopened and then
  undone to the start. A chain of 30,001 steps opens in 0.2 s.
- Files that are cut short, doubled, empty or have conflicting fields, and a pipe, a folder or a
  link in a file's place. Twenty odd names, two copies of the program saving one chain, and a save
  from the question about discarding changes.

### For the owner to decide
Each follows the ticket, README.md or NOTES.md, but could hurt a user.
1. **Unsaved work has no recovery file.** Type `mch` and close the terminal, and the steps are gone.
   So are unsaved changes at a SIGTERM, or at `q` and then one Ctrl-C.
2. **Quitting doesn't notice that the chain's file has gone.** Type `m`, save it as `a`, delete
   a.air.json, and type `q`. It quits with no question, and the only copy is lost. It's the same if
   another copy of the program has overwritten the file.
3. **A winter dew point from a weather report comes out too dry.** Reports usually give it over
   water, and the ticket asks for it over ice. At -10 °C, `-12d` gives 1.34 g/kg, where the report
   means about 1.51. The `?` screen says that it's over ice, but the form doesn't.
4. **A trace of fog can be missed or made up.** Outdoor -3, `100`, 7122.2 and return 0.1, `0.1d`,
   200000, with Mix 100 %, shows no fog, where the exact formulas give 0.17 kg/h of frost. That's
   within the 0.001 °C that NOTES.md allows.
5. **A linked folder of chains can't be used by its link.** If `chains` in the working folder links
   to a folder elsewhere, `--folder chains` is refused, and the message says to edit package.stet.
   The real path works.

### What's called proved
Three slips were made in scratch copies, and all 227 claims were still proved. The program has none
of them, and README.md now calls these jobs only tested.
- A save that hides a full disk, so that the chain counts as saved. A test catches it.
- A save that goes to the name in lower case, which may be another chain's file.
- A file that gets 0 °C for any dew point above that. Tests catch it. So does the compiler's check
  of saved types, which was turned off to reach the claims.
