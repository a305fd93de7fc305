# Moist Air Chart
This is a terminal program for ventilation technicians who want to think through an air handler
before they adjust it. You enter the outdoor and return air, and chain heating, cooling and mixing
steps on a humidity chart. A table gives the air that leaves each step, the energy that the step
uses and the water that it condenses.

## Running it
It needs a UTF-8 terminal, of 80 by 24 or more to show everything. A larger one gives a finer chart.
These commands build it and open an example, which mixes, cools and reheats summer air.

    stet build
    tmp/main summer --folder examples

```
summer                   0 m, 101.3 kPa · ideal coil · fog drains · -50 to 60 °C
                                     saturation ⡠⠒⠁       75%          ├20 g/kg
                                            ⣀⠤⠊⠁      ⡀⠄⠂⠁     OA   50%│
                                        ⣀⠤⠒⠉      ⡀⠄⠂⠁       ⣀⠤⠒●⠄⠂⠁   ├15
                                    ⣀⠤⠒⠉      ⡀⠄⠂⠁  1   ⢀⡠⠤⠒⠉⠄⠂⠁       │
                               ⣀⣀⣀⣀⣀⣀⣀⣀⣀⣀⣀⣀⣀⣀⣀⣀⣀⣀⣀⣀⣀●⡠⠔⠊⠁⠂⠁            │
                        2⢀⣀⠤⠔⠒⠉⠁   ⡀⠄⠄⠂⠁      RA●⠠⠐⠈⠂⠁                 ├10
                   ⣀⡠⠤⠔⠒●⠉⠉⠉⠉⠉⠉⠉⠉⠉●3    ⡀⡀⠄⠄⠂⠂⠁⠁                ⡀⡀⠄⠄25%│
          ⣀⣀⡠⠤⠤⠒⠒⠉⠉⡀⡀⠄⠄⠄⠂⠂⠁⠁   ⡀⡀⡀⠄⠄⠂⠂⠁⠁              ⡀⡀⡀⠄⠄⠂⠂⠂⠁⠁       │
⣀⡠⠤⠤⠔⠒⠒⠊⠉⠉⠄⠄⠄⠂⠂⠂⠁⠁⡁⡀⡀⡀⠄⠄⠄⠂⠂⠂⠂⠁⠁        ⡀⡀⡀⡀⡀⠄⠄⠄⠂⠂⠂⠂⠁⠁⠁                 ├5
⡂⡂⡁⠅⠅⠅⠄⠄⠄⠂⠂⠂⠂⠂⠁⠁⡁⡁⡀⡀⡀⡀⡀⡀⠄⠄⠄⠄⠄⠄⠂⠂⠂⠂⠂⠁⠁⠁⠁                                │
⠂⠂⠂⠂⠂⠂⠂⠁⠁⠁⠁⠁⠁⠁⠁⠁                                                       ├0
0─────────5─────────10────────15────────20────────25────────30────────35 °C
Step                °C RH %  g/kg Dew °C kJ/kg    L/s Heat kW Water kg/h
OA Outdoor air    32.0   55 16.49   21.8  74.4    500
RA Return air     24.0   50  9.30   12.9  47.8   1500
 1 Mix 100% RA    26.0   53 11.05   15.6  54.3   2000    0.00       0.00
 2 Cool to 12.0   12.0  100  8.73   12.0  34.1   1900  -46.52      19.33 wet
 3 Heat to 17.0   17.0   72  8.73   12.0  39.2   1933  +11.85       0.00
Heating leaves the moisture unchanged.
Energy kW  125.9 in + 11.85 heating = 90.94 out + 46.52 cooling + 0.27 drain
Water kg/h 92.22 in = 72.89 out + 19.33 condensed
h heat  c cool  m mix  b box  ↑↓ select  ←→ nudge  , . fine  [ ] move  x delete
Enter type  a altitude  s save  o open  u undo  z zoom  ? limits  q quit
```

The last step is selected, and the sentence under the table explains it. Press ↑ to select the coil
and read why it's wet, and then ← or → to see what another setting would cost. `q` quits.

There are two more examples in that folder. `pool-hall` has a winter mix that makes fog, and
`free-cooling` has a mixing box that reaches 13 °C with its coil idle.

### Making a chain of your own
Run `tmp/main` alone to start a new chain. These keys then give the screen above.
1. Type `m` to mix in the return air, and `c` to add a cooling coil.
2. Type Enter, `12` and Enter to set the coil to 12 °C.
3. Type `h` to add a heater.
4. Type `s`, `summer` and Enter to save the chain.

| Key | What it does |
|-|-|
| ↑ ↓ | Selects an inlet or a step |
| Enter | Types its values: an inlet's temperature, humidity and airflow, or a step's settings |
| `h` `c` `m` | Adds a heater, a cooling coil or a mix with return air, after the selected row |
| `b` | Adds a mixing box there, which sets the share of outdoor air at a fixed airflow |
| ← → | Nudges a step by 0.5 °C or 5 %, or an inlet's temperature by 0.5 °C |
| `,` `.` | Nudges by 0.1 °C or 1 % |
| `[` `]` | Moves the step earlier or later |
| `x` `u` | Deletes the step, or undoes an edit |
| `a` | Types the site's altitude, which sets the pressure |
| `s` `o` | Saves or opens a chain, as NAME.air.json in the working folder or in `--folder` |
| `z` | Gives the chart more of the screen |
| `?` | Shows the model's assumptions and their limits |
| `q` | Quits, and asks first if there are unsaved changes, or the chain's file is gone or changed |

Heating is red, cooling is cyan and mixing is green. A step's last column says `wet` or `dry` for a
coil, `fog`, `frost` for water that condenses below 0 °C, `idle` if the step has nothing to do, and
`short` if earlier steps left it less return air than it asks for. If a short mix also condenses,
the column says `fog` or `frost`, and the sentence under the table says both when the step is
selected.

### An inlet's humidity
A plain number is a relative humidity, and one with a `d` after it is a dew point, such as `18d` or
`-7.5d`. An inlet holds the kind that was typed last. So with a dew point, its moisture stays the
same as its temperature changes, and its relative humidity follows.

Air can't be colder than its dew point. A nudge stops there, and the form refuses a temperature
below it unless the humidity is changed too.

### The mixing box
A mix adds to the airflow, but a box keeps it fixed, as dampers and a fan do. Enter types its
airflow, its share of outdoor air by dry air mass, and a target temperature or `off`. With a target,
the share is a minimum, and the box takes the one whose air leaves nearest the target. Nudges move
the target if there is one, and otherwise the share.

Its label has the share in use, and the outdoor row has the air that it draws, in place of the typed
airflow. Its last column says `fog` or `frost`, else `short` if it had to take a higher share for
lack of return air, else `limit` if it misses its target by more than 0.1 °C. A chain has one box at
most. Heaters and coils before it work on just the outdoor air, and mixes can only come after it.

### The model
The model is in SI units, with ASHRAE's ideal-gas formulas from -50 to 60 °C. The coil is ideal, so
all the air reaches its target, and it leaves saturated if that's below the dew point.

Two limits matter in winter:
- Below 0 °C, a relative humidity and a dew point are both over ice, while sensors and weather
  reports usually give them over water. So at -20 °C, `80` gives 0.51 g/kg, where such a sensor
  means 0.62. Each inlet's form warns of this.
- Frost is counted as liquid water, so the heat of freezing is left out. A frosting coil that shows
  -31.25 kW may really take about -32.7. The explanation of a coil marked `frost` warns of this.

## What's proved
The compiler proves these four guarantees for every chain, against the saturation curve that the
program works out.
1. **Water condenses just when it should.** A coil condenses water just when its target is below the
   dew point of the air that reaches it. Otherwise the moisture is unchanged, and a heater never
   changes it. A mix or a box makes fog just when the two streams together are beyond saturation.
2. **No air is left beyond saturation.** A coil condenses only down to the curve, and fog to within
   0.00001 °C and 0.00003 g/kg of it.
3. **Dry air, water and energy balance exactly,** at each step and from end to end. So a mix is
   weighted by dry air mass. A chain never takes more return air than there is.
4. **The table tells you when water condenses.** A step's last column says `wet`, `fog` or `frost`
   just when it does, and that water is never shown as 0.00.

The rest of this section is proved too.

### The inlets and the steps
- A chain starts from the altitude and the inlets that were entered, except that a box decides the
  outdoor airflow. Temperatures and dew points are exact, a relative humidity is right to 0.01 %,
  and an airflow to 0.00001 L/s.
- An inlet that has a dew point shows it in the table, and a nudge never changes it. At one
  altitude, that inlet's moisture is the same at any temperature.
- The steps run in order, each on the air from the one before. A heater never takes heat out, and a
  coil never puts it in. Each temperature is the one that the air's enthalpy gives, rounded down to
  0.00001 °C, and saturation is judged there.
- Each mix gets its share, or what the box and the earlier mixes left if that's less, to about a
  milligram a second. Once earlier mixes have asked for 100 %, it gets none.
- A box delivers the airflow that was set, to 0.01 L/s, with at least the outdoor share that was
  set. Without a target, it wants that share. With one, it wants the share from there to 100 % whose
  air leaves nearest the target, counting any fog, and the lowest of those that are equally near.
- A box is short just when there's too little return air for the share that it wants, and then takes
  the lowest higher one for which there's enough. Its share is a whole tenth of a percent.
- Working out the inlets and the steps always ends, and never overflows or fails a range check.

### What's said of each step
- The last column says `frost` if water condenses and the air leaves below 0 °C. It says `dry` just
  when a coil cools without condensing, and `idle` only if the air is unchanged.
- Unless the step condenses, it says `short` just when a mix or a box has too little return air, and
  otherwise `limit` just when a box misses its target by more than 0.1 °C. The explanation always
  mentions a shortage or a miss.
- An explanation begins "Wet coil", "Dry coil" or "Fog" just when that's so, and never "No fog" if
  there's some. A coil's ends by saying that the heat of freezing is left out just when it's marked
  `frost`.
- The L/s column says `0` for return air that doesn't flow, and for no other row.

### Your work
- Any difference from the chain as it was last saved or opened is an unsaved change. Only a save
  that reports no failure marks the chain as saved, and an edit or an undo never does.
- With unsaved changes, `q` quits and `o` opens another chain only at a `y` to their question. The
  same goes for a chain that was saved or opened, unless reading its file has just given it back.
- Without a `y`, a save overwrites a file only under the chain's own name, and only if the file
  still holds what was last saved or opened.
- What's saved has exactly the chain's altitude and steps.
- Adding or moving a step changes nothing if it's refused.

## What's only tested
- **The formulas.** Those for the curve, the pressure at an altitude, relative humidity and the
  air's volume are tested against published values, and so is reading the curve between its points.
  The proofs take them as they are, so a mix within about 0.001 °C of the true curve may be judged
  either way.
- **Agreement with a separate plain model,** which has another formula for saturation. That covers
  each step's air, energy and water, and whether it condenses, unless it's within 0.3 % of the
  curve. The model is given a box's share and the return air that it leaves, and judges those two on
  their own.
- **A box's rounding.** It neither makes the box short nor leaves a trace of return air to fog a
  later mix.
- **The screen.** Tests cover the chart and its labels, the figures as they're shown, the open list,
  and putting each verdict at the right step. They check that a step's number and setting are whole
  up to step 9,999, and that the totals and the drawing don't overflow or fail a range check.
- **The rest of an explanation.** Its dew point and its shares agree with its verdict, it never
  gives some air as none, and a box's mentions no shortage or miss that isn't there.
- **The keys, the forms and undo.** That includes keeping a dew point that's left blank, and how
  each kind of save affects a run of nudges.
- **The files.** Saving and reading reach the file of that name, a save says so if it fails, and a
  chain reopens with its inlets' exact values. The tests include a power cut, a full disk and a
  second save during a save.
- **The questions.** Each appears just when it's due, even while someone else changes the files, and
  Ctrl-C asks too. A second Ctrl-C, a signal or a closed terminal ends the program with no further
  question.

Some rules are checked as the program runs. Each time the curve is made, it's checked to be in range
and to rise at every point. Each time a chain is changed or opened, it's checked that no inlet is
colder than its dew point, and that there's one box at most, with no mix before it.

## The code
`stet prove` proves the claims, and `stet test --scripts` runs the tests. NOTES.md has the rules
that must always hold, and the smaller ones that this page leaves out.

| In src/ | What it has |
|-|-|
| saturation, air, mixing | The physics, in whole numbers |
| plan | What's entered |
| chain, inlets, mixing_box, sharing | What follows from it, and who gets the return air |
| app, form, field, shelf | Editing with undo, typed values and saved chains |
| row, cells, explanations, balances, figures, assumptions | The words and numbers that are shown |
| verdicts | What must be said of a step, for the claims |
| chart, curve_labels, plot | The chart |
| main, view, dialogs | The command line, the screen and its keys |

A module's tests are in the .tests file of its name. The other files of tests each have a subject.

| In src/ | What it tests |
|-|-|
| chain_model | Chains, against the plain model |
| box, box_keys | What a mixing box does, and the keys that set it |
| editing, undo | The keys that change the steps, and taking a change back |
| typing, dew_points | The forms, and inlets that have a dew point |
| saving, questions | Saving and opening, and the questions that guard a chain |
| readme | The picture above |

They share driver.tests, which types keys and reads the screen, and samples.tests, which has inlets
and chains. test/keys.stet names the keys, and test/run.stet types into the built program.
