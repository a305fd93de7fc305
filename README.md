# Moist Air Chart
Think through an air handler before you adjust it. Enter the outdoor and return air, chain heating,
cooling and mixing steps on a humidity chart, and read the air, the energy and the water at each.

```
summer                   0 m, 101.3 kPa · ideal coil · fog drains · -50 to 60 °C
                                     saturation ⡠⠒⠁       75%          ├20 g/kg
                                            ⣀⠤⠊⠁      ⡀⠄⠂⠁     OA   50%│
                                        ⣀⠤⠒⠉      ⡀⠄⠂⠁       ⣀⠤⠒●⠄⠂⠁   ├15
                                    ⣀⠤⠒⠉      ⡀⠄⠂⠁  1   ⢀⡠⠤⠒⠉⠄⠂⠁       │
                               ⣀⣀⣀⣀⣀⣀⣀⣀⣀⣀⣀⣀⣀⣀⣀⣀⣀⣀⣀⣀⣀●⡠⠔⠊⠁⠂⠁            │
                        2⢀⣀⠤⠔⠒⠉⠁   ⡀⠄⠄⠂⠁      RA●⠠⠐⠈⠂⠁                 ├10
                   ⣀⡠⠤⠔⠒●⠁⠉⠉⠉⠉⠉⠉⠉⠉●3    ⡀⡀⠄⠄⠂⠂⠁⠁                ⡀⡀⠄⠄25%│
          ⣀⣀⡠⠤⠤⠒⠒⠉⠉⡀⡀⠄⠄⠄⠂⠂⠁⠁   ⡀⡀⡀⠄⠄⠂⠂⠁⠁              ⡀⡀⡀⠄⠄⠂⠂⠂⠁⠁       │
⣀⡠⠤⠤⠔⠒⠒⠊⠉⠉⠄⠄⠄⠂⠂⠂⠁⠁⡁⡀⡀⡀⠄⠄⠄⠂⠂⠂⠂⠁⠁        ⡀⡀⡀⡀⡀⠄⠄⠄⠂⠂⠂⠂⠁⠁⠁                 ├5
⡂⡂⡁⠅⠅⠅⠄⠄⠄⠂⠂⠂⠂⠂⠁⠁⡁⡁⡀⡀⡀⡀⡀⡀⠄⠄⠄⠄⠄⠄⠂⠂⠂⠂⠂⠁⠁⠁⠁                                │
⠂⠂⠂⠂⠂⠂⠂⠁⠁⠁⠁⠁⠁⠁⠁⠁                                                       ├0
0─────────5─────────10────────15────────20────────25────────30────────35 °C
Step                °C RH %  g/kg Dew °C kJ/kg    L/s Heat kW Water kg/h
OA Outdoor air    32.0   55 16.49   21.8  74.4    500
RA Return air     24.0   50  9.30   12.9  47.8   1500
 1 Mix 100% RA    26.0   53 11.05   15.6  54.3   2000    0.00       0.00
 2 Cool to 12.0   12.0  100  8.73   12.0  34.1   1900  -46.52      19.33 wet
 3 Heat to 17.0   17.0   72  8.73   12.0  39.2   1933  +11.85       0.00
Wet coil: the air goes below its dew point of 15.57 °C, so water condenses.
Energy kW  125.9 in + 11.85 heating = 90.94 out + 46.52 cooling + 0.27 drain
Water kg/h 92.22 in = 72.89 out + 19.33 condensed
h heat  c cool  m mix  b box  ↑↓ select  ←→ nudge  , . fine  [ ] move  x delete
Enter type  a altitude  s save  o open  u undo  z zoom  ? limits  q quit
```

## Running it
It needs a UTF-8 terminal, of 80 by 24 or more to show everything. A larger one gives a finer chart.

    stet build
    tmp/main                                  # starts a new chain
    tmp/main summer --folder examples         # opens the chain above
    tmp/main pool-hall --folder examples      # a winter mix that makes fog
    tmp/main free-cooling --folder examples   # a mixing box that reaches 13 °C with its coil idle

To make the chain above from a new one, type `m`, `c`, Enter, `12`, Enter, `h`.

| Key | What it does |
|-|-|
| ↑ ↓ | Selects an inlet or a step |
| Enter | Types its values: an inlet's temperature, humidity and airflow, or a step's settings |
| `h` `c` `m` | Adds a heater, a cooling coil or a mix with return air, after the selected row |
| `b` | Adds a mixing box there, which sets the share of outdoor air at a fixed airflow |
| ← → | Nudges a step by 0.5 °C or 5 %, or an inlet's temperature by 0.5 °C |
| `,` `.` | Nudges by 0.1 °C or 1 % |
| `[` `]` | Moves the step earlier or later |
| `x` `u` | Deletes the step, or undoes an edit |
| `a` | Types the site's altitude, which sets the pressure |
| `s` `o` | Saves or opens a chain, as NAME.air.json in the working folder or in `--folder` |
| `z` | Gives the chart more of the screen |
| `?` | Shows the model's assumptions and their limits |
| `q` | Quits, and asks first if there are unsaved changes, or the chain's file is gone or changed |

Heating is red, cooling is cyan and mixing is green. A step's last column says `wet` or `dry` for a
coil, `fog`, `frost` for water that condenses below 0 °C, `idle` if the step has nothing to do, and
`short` if earlier steps left it less return air than it asks for. If a short mix also condenses,
the column says `fog` or `frost`, and the sentence under the table says both when the step is
selected.

### An inlet's humidity
A plain number is a relative humidity, and one with a `d` after it is a dew point, such as `18d` or
`-7.5d`. An inlet holds the kind that was typed last. So with a dew point, its moisture stays the
same as its temperature changes, and its relative humidity follows.

Air can't be colder than its dew point. A nudge stops there, and the form refuses a temperature
below it unless the humidity is changed too.

### The mixing box
A mix adds to the airflow, but a box keeps it fixed, as dampers and a fan do. Enter types its
airflow, its share of outdoor air by dry air mass, and a target temperature or `off`. With a target,
the share is a minimum, and the box takes the one whose air leaves nearest the target. Nudges move
the target if there is one, and otherwise the share.

Its label has the share in use, and the outdoor row has the air that it draws, in place of the typed
airflow. Its last column says `fog` or `frost`, else `short` if it had to take a higher share for
lack of return air, else `limit` if it misses its target by more than 0.1 °C. A chain has one box at
most. Heaters and coils before it work on just the outdoor air, and mixes can only come after it.

### The model
The model is in SI units, with ASHRAE's ideal-gas formulas from -50 to 60 °C. The coil is ideal, so
all the air reaches its target, and it leaves saturated if that's below the dew point.

Two limits matter in winter:
- Below 0 °C, a relative humidity and a dew point are both over ice, while sensors and weather
  reports usually give them over water. So at -20 °C, `80` gives 0.51 g/kg, where such a sensor
  means 0.62. Each inlet's form warns of this.
- Frost is counted as liquid water, so the heat of freezing is left out. A frosting coil that shows
  -31.25 kW may really take about -32.7. The explanation of a coil marked `frost` warns of this.

## What's proved
**The air.** These hold for every chain, against the saturation curve that the program works out.
- A chain starts from the altitude and the inlets that were entered. Temperatures and dew points are
  exact, a relative humidity is right to 0.01 %, and an airflow to 0.00001 L/s. With a box, the box
  decides the outdoor airflow.
- An inlet that has a dew point shows it in the table, and a nudge never changes it. At one
  altitude, that inlet's moisture is the same at any temperature. That the form keeps a dew point
  that's left blank is only tested.
- A coil condenses water just when its target is below the dew point of the air that reaches it.
  Otherwise the moisture is unchanged, and a heater never changes it. A heater never takes heat
  out, and a coil never puts it in.
- No air is left beyond saturation. A mix or a box makes fog just when the two streams together are
  beyond it. A coil condenses only down to the curve, and fog to within 0.00001 °C and 0.00003 g/kg
  of it.
- Dry air, water and energy balance exactly at each step, and from end to end. So a mix is weighted
  by dry air mass. Each temperature is the one that the air's enthalpy gives, rounded down to
  0.00001 °C, and saturation is judged there.
- The steps run in order, each on the air from the one before.
- A chain never takes more return air than there is. Each mix gets its share, or what the box and
  the earlier mixes left if that's less, to about a milligram a second. Once earlier mixes have
  asked for 100 %, it gets none.
- Working out the inlets and the steps always ends, and never overflows or fails a range check.

**The mixing box.**
- It delivers the airflow that was set, to 0.01 L/s, with at least the outdoor share that was set.
  Its share is exactly a whole number of tenths of a percent, by dry air mass.
- Without a target, it wants the share that was set. With one, it wants the share from there to
  100 % whose air leaves nearest the target, and the lowest of those that are equally near. That's
  judged with any fog, and on the air that the heaters and coils before it really deliver.
- It's short just when there's too little return air for that share, and then takes the lowest
  higher one for which there's enough.
- Adding or moving a step changes nothing if it's refused.

**The verdict on each step.**
- Its last column says `wet`, `fog` or `frost` just when it condenses water. The word is `frost` if
  the air leaves the step below 0 °C. It says `dry` just when a coil cools without condensing, and
  `idle` only if the air is unchanged.
- If a mix asks for more return air than the earlier steps leave, its explanation says so. Its last
  column says `short` just when that's so and it doesn't condense.
- A box's last column says `short` just when it's short and doesn't condense. It says `limit` just
  when it misses its target by more than 0.1 °C, and neither condenses nor is short. Its explanation
  always mentions a shortage or a miss.
- A step's explanation begins "Wet coil", "Dry coil" or "Fog" just when that's so, and never "No
  fog" if there's some. A step that condenses water never shows it as 0.00.
- A coil's explanation ends by saying that the heat of freezing is left out just when it's marked
  `frost`.
- The L/s column says `0` for return air that doesn't flow, and for no other row. That an
  explanation never gives some air as none is only tested.

**Your work.** That saving and reading reach the file of that name, and that a save says so if it
fails, is only tested.
- Any difference from the chain as it was last saved or opened is an unsaved change. Only a save
  that reports no failure marks the chain as saved, and an edit or an undo never does.
- With unsaved changes, the screen quits or opens another chain only at a `y` to its question. The
  same goes for a chain that was saved or opened, unless reading its file has just given that chain
  back. That Ctrl-C asks too is only tested. A second Ctrl-C, a signal or a closed terminal ends the
  program with no further question.
- Without a `y`, a save overwrites a file only under the chain's own name, and only if the file
  still holds what was last saved or opened.
- What's saved has exactly the chain's altitude and steps. That it has the inlets' exact values is
  only tested.

## What's only tested or checked
- The formulas for the curve, the pressure at an altitude, relative humidity and the air's volume
  are tested against published values, and so is reading the curve between its points. The proofs
  take them as they are, so a mix within about 0.001 °C of the true curve may be judged either way.
  That the curve is in range and rises at every point is checked each time it's made.
- Each time a chain is changed or opened, it's checked that no inlet is colder than its dew point,
  and that there's one box at most, with no mix before it.
- Each step of a chain is compared with a separate plain model, which has another formula for
  saturation. That covers the air, the energy, the water and whether it condenses, except that the
  last isn't judged within 0.3 % of the curve, where the two formulas may differ. The model is
  given a box's share and the return air that it leaves, and judges those two on their own.
- It's only tested that a box's explanation mentions no shortage or miss that isn't there, and that
  its rounding neither makes it short nor leaves a trace of return air to fog a later mix.
- The chart, the figures as they're shown, the keys and the forms are tested. So is putting each
  verdict on the screen, at the right step, and that the dew point and the shares in an explanation
  agree with it.
- It's tested that a curve's label is whole or left out, that a step's number and setting are whole
  up to step 9,999, and that the open list shows the selected name whole at 80 by 24.
- Undo is tested, with a model of how each kind of save affects a run of nudges.
- That a question appears just when it's due, and that saving, opening and quitting then work, is
  tested against a model in which someone else also changes the files. Reopening a chain is tested,
  and so are a power cut, a full disk and a second save during a save.
- That the totals and the drawing don't overflow or fail a range check is tested, and checked as
  the program runs.

## The code
| In src/ | What it has |
|-|-|
| saturation, air, mixing | The physics, in whole numbers |
| plan, chain, mixing_box | What's entered, and what follows from it |
| app, form, shelf | Editing with undo, typed values and saved chains |
| view, dialogs, chart, plot, report, figures, assumptions | The screen |
