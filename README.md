# dewater

Before each level of an open pit is dug, the groundwater has to be lowered below its floor. This command works out which pumps to run, and when, to keep every stage of the digging dry. It also forecasts how much water they take, and how far the neighbors' wells fall.

You give it a folder that describes the rock, the faults, the possible pump sites and the digging calendar. To build it and run the example, type this in the project's top folder:

    stet build -o dewater
    ./dewater example

In a second or two, it prints this report:

```text
Wattle Creek pit, 2027-01-01 to 2033-01-01
Every stage is dry.

Stages (levels in m)
stage      start       end          floor  target  highest water  on
395 bench  2027-10-01  2028-07-01  395.00  392.00         389.26  2027-10-01  dry
380 bench  2028-07-01  2029-07-01  380.00  377.00         374.99  2028-07-01  dry
365 bench  2029-07-01  2030-07-01  365.00  362.00         360.46  2029-07-01  dry
355 bench  2030-07-01  2031-07-01  355.00  352.00         351.99  2030-07-01  dry

Pumps (6 owned, at most 5 running)
site  added for  start       stop        pumped ML  first L/s  last L/s
DW1   395 bench  2027-03-26  2031-07-01   3542.648       30.0      20.5
DW3   395 bench  2027-03-26  2031-07-01   1144.965       17.5       5.0
DW7   380 bench  2027-09-10  2031-07-01   1876.731       20.0      10.3
DW6   365 bench  2027-01-29  2031-07-01   2344.136       20.0      10.8
DW2   355 bench  2029-03-09  2031-07-01    500.306        9.4       5.9

Neighbors' wells (m)
well                 at start  greatest fall  on          due to pumps  on
Glenroy homestead      402.40          14.65  2031-08-08         15.74  2031-08-22
Yarrabee stock bore    400.20          16.97  2032-10-15         20.22  2032-12-24
Kurrajong Downs        397.80           1.43  2032-12-10          0.00  -
Mulga Park             399.80          23.78  2033-01-01         27.00  2033-01-01  still growing

Water balance (ML)
recharge            552.125941
in across edges    3739.605913
out across edges   -295.210743
pumped            -9408.786851
storage change    -5412.265662
mismatch              0.000077
tolerance             0.014996
```

## Reading the report
- **Stages.** A stage's target is its floor less the margin. It's dry if its highest water never rises above the target between its start and its end. Here the 355 bench is the closest, with a centimetre to spare. Otherwise its row ends with words such as "WET by 2.86 m, in 1 of 3 cells". That means that no plan was found to dry it, though one may exist.
- **Pumps.** Each row is one run of a pump at a site, and names the stage that it was added for. DW1 has to start on 26 March 2027, six months ahead of the first bench. It takes 3,543 megalitres (ML), and slows from 30 to 20.5 litres a second as the water falls. The plan uses five of the six pumps.
- **Neighbors' wells.** The greatest fall is measured from the level at the start. The fall that's due to pumps is measured from where the level would have been with no pumps. So the pumps cost Mulga Park 27 m, which is still growing when the forecast ends. Kurrajong Downs is behind a sealing fault, and would have fallen 1.43 m anyway.
- **Water balance.** The first four rows add up to the change in stored water. The mismatch is what's left over, and has to be within the tolerance.

A project with a licence also gets a "Licence (ML)" section. It shows what each water year allowed, pumped and left, and the setting that the pumps were turned down to, or "-" if none ran.

To also save each date's well levels and pump rates for a spreadsheet, run `./dewater example --history history.csv`.

The exit code is 0 if every stage is dry, 1 if one is wet, 2 for bad input, 3 if output was lost, and 4 if the levels couldn't be solved or the water balance didn't close.

## What's proved and what's tested
**These rules are proved** for any run that finishes. They're about the levels and rates that the model works out, so a stage that's called dry is dry in the model.
- A stage's row reads "dry" exactly when every one of its cells clears the margin, on each step date from its start to its end. Every stage is judged by its own floor, margin and dates. "Every stage is dry" and a forecast's exit code of 0 are given only if they all pass.
- The verdicts, the pumps' rates and the wells' levels all come from one simulation of just the plan's pumps, as they're turned down and stopped. The wells are compared with a simulation that has no pumps.
- The plan never has more pumps running than are owned.
- A pump draws only during its run, and its rate is never negative or over its capacity. It draws in a step only if its cell's water is still above its intake when that step ends.
- A pump is turned down to its water year's setting, but never to below its least rate. Without a licence, none is turned down.
- The formula for flow never sends water uphill, or out of a cell that has drained to its base. It passes none across a cell face that a sealing fault follows.
- A project that's accepted has at most 1,000,000 cells. None of its sites or wells stands on a held edge, or has a fault between it and its cell's center. No two sites whose dates overlap are less than a fifth of a cell apart, to within a ten-thousandth of a millimetre.

**These are checked on every run,** and there's no report if either fails. It's proved that both checks apply the rule as it's stated on this page.
- The change in stored water matches inflow minus pumping, within one cubic metre plus a millionth of the water that came and went.
- No water year's pumping is over its allowance.

**The rest is only tested,** including the work that feeds those rules:
- The levels are compared with Theis's and Dupuit's solutions and Darcy's law, and are checked cell by cell in random rough ground. Tests also cover what a bore can give, what a leaky fault passes, that the flow formula is given each cell's own base and level and no negative permeability, and that water moves in no other way.
- The calendar, the water years, the cells of stages, sites and wells, and the refusal of narrow openings are compared with exact models. Tests also cover finding the held cells and the faults in a point's way, and that a fault's faces leave no gap.
- The choice of pumps, dates and settings is tried on random mines. The tests check that a pump keeps to its site's dates, that planning a stage never costs an earlier one, that every run helps, and that each setting is the highest that fits. In small mines they compare the plan with simpler ones that would dry it.
- Reading the files, adding up the volumes, and printing the figures in the report and the history are tested too.

## Describing a mine
A project is a folder that holds project.json and the grid files that it names. Copy [example/](example/project.json) to begin. Positions are `[easting, northing]` in metres, levels are elevations in metres, and dates are like `2027-10-01`.

| Key | Meaning |
|-|-|
| `name`, `start`, `end` | These are the forecast's title and dates. Without `end`, it stops with the last stage. A later one shows the fall at wells after pumping stops. |
| `step_days` | This is the time step, which is any whole number of days, and 7 by default. Steps are also split at each stage's and site's dates, and where a water year begins. |
| `margin_m` | This is how far below a stage's floor the water must stay. |
| `pumps_owned` | This is the most pumps that may run at once. |
| `grid` | It has `west`, `south`, `cell_size`, `columns` and `rows`. A grid of more than 1,000,000 cells is refused. |
| `aquifer` | It has `permeability_m_per_day`, `storage` (specific yield), `base_m`, `initial_level_m` and `recharge_mm_per_year`. Each is a number, or the name of an Esri ASCII grid that matches `grid` and has no gaps. `held_edges` lists which of `west`, `east`, `south` and `north` keep their initial level. No water crosses the other edges. |
| `faults` | These are optional. Each has a `name` and a `line` of points. It seals, unless it gives both its `width_m` (above 0) and its `permeability_m_per_day` (0 or more, where 0 seals). That's the recommended way to describe a leaky fault. In place of those two, `leakage` can give the share of the usual flow that passes. |
| `sites` | Each has a `name`, `at`, `intake_m` and `capacity_l_per_s`, and may have the bore's `diameter_m` (0.3 by default), and dates on which it `opens` and `closes`. `min_l_per_s` is the least that a pump there can be turned down to: from 0, the default, up to `capacity_l_per_s`, which means a pump with one speed. It only matters with a licence. |
| `stages` | Each has a `name`, `start`, `end`, `floor_m` and an `outline` of points, and may have its own `margin_m`. |
| `wells` | These are optional. Each has a `name` and `at`. |
| `licence` | This is optional. `ml_per_year` is the most that may be pumped in a water year: a number that's 0 or more, or a list with one for each year from the one that holds `start`, whose last repeats. A year begins on the first of `first_month` (1 to 12, and 7 by default). `carry_over_ml` (0 by default) is the most that a year may pass on to the next. |

## The model
### Water
The rock is one unconfined layer, with no perched water or pressure under the floor, and it's stepped by the implicit Euler method. The pit itself drains nothing, and the neighbors' own pumping isn't modeled. A pump runs at its capacity until the water in its bore reaches the intake, and then takes only what flows in.

Water flows from a cell to each neighbor whose level is lower, at K × (d × f − t² / 2) cubic metres a day:
- K is the harmonic mean of their permeabilities, and f is the fall from the upper level to the lower.
- d is the upper level's height over the higher of their two bases.
- t is the part of the fall that the water makes by thinning. It's f less any drop in the base toward the neighbor, and at least 0.

On a level base that's Dupuit's formula, and for water of even depth on an even slope it's Darcy's law, with any size of cell. Level water stays still, and a drained cell gives no more.

Nearby bores' shared inflow is only approximate, since they feel each other only through their cells' levels. Two sites that are less than a fifth of a cell apart are refused with exit code 2, unless one `closes` on or before the date that the other `opens`.

### Faults
A fault, sealing or leaky, follows the nearest cell faces, and sites and wells are kept on their own side of it:
- If the straight line from a site or a well to its cell's center neither crosses nor touches a fault's line, it stays in that cell.
- Otherwise it counts as standing in one of the up to eight cells around that one: the cell with the nearest center that it can reach by such a line. Ties go to the southernmost, then the westernmost. It takes that cell's rock and levels.
- If it can reach none, as when it's on a fault's line or squeezed between two faults, the project is refused with exit code 2. Move it, or use smaller cells.
- A site or a well that counts as standing on a held edge is refused too, since the level there can't fall.

An opening at a fault's end may be too narrow for the cells. An end is loose if it's inside the grid, touches no other fault and closes no ring. The model takes it to the nearest cell corner, with ties going east and north. The project is refused with exit code 2 if that corner is on the grid's border, or on a face that another fault follows, unless the two faults are joined: they touch or cross, directly or through other faults. Leaky faults count too. Extend the line, or use smaller cells. These limits remain:
- An opening that's kept passes at least a cell's width of flow.
- One beside a bend, or between faults that are joined elsewhere, may still vanish. So may a narrow strip between two faults that run side by side.

A stage is judged on each side of a fault that it reaches. Each point inside its outline counts in the cell that a well at that point would count in, and the stage's cells are all of those. Only ground with some area counts, so a wall that's drawn along a fault takes nothing from beyond it. These limits remain, and smaller cells shrink them all:
- In a cell that a fault passes through, a part of the stage that's narrower than a fiftieth of a cell may be overlooked, though a stage never loses all its cells that way. So with 100 m cells, a pit that cuts less than 2 m through a fault may be called dry while that strip is wet. Any other cell counts however slightly it's overlapped.
- Ground that can reach no center counts in the cell that holds it, whose water may be across a fault. That can happen between two close faults, inside a sharp bend of one, or between a fault and the grid's border.
- Each cell has one level, which is that of its center. A cell whose center is right on a fault's line can't be reached, so its ground counts in the cells around it.

Each face that a fault with a width and a permeability follows passes 1 / (1 + K × width / (permeability × cell size)) of its usual flow, where K is the harmonic mean of the two cells' permeabilities. So the fault holds back water equally on any grid. A `leakage` doesn't: smaller cells make that fault leakier. Either way, a fault that runs diagonally follows a staircase of faces that's up to 41% longer than its line, and can leak that much more.

### Licences
A water year's allowance is its `ml_per_year`, plus what the year before left of its own allowance, up to `carry_over_ml`. A year that the forecast only partly covers gets all of it. Allowances and pumping are taken to the nearest litre. A stage is left wet rather than exceed the licence.

Each year has one setting, which multiplies every pump's capacity for that whole year, though never to below its site's `min_l_per_s`. It's the highest setting, in tenths of a percent, at which the pumps keep to the allowance. If their least rates would exceed it even at a setting of 0, shorter or fewer runs are planned. A bore that gives less than its least rate still yields only what flows in, and the report doesn't warn of that. The report and the history show the pumps as they're turned down.

### Plans, and what they can miss
Stages are planned in order of their starts. A wet one gets the pumps that help it most, and pumps may be started sooner or moved as far as the earlier stages allow. The plan then uses as few pumps as it can, and starts them as late as it can. With a licence it also stops them early, so a site may have several runs. [src/planner.stet](src/planner.stet) leads to the steps of the search.

The search is greedy, so a better plan may exist, even for a stage that it calls wet:
- A later closing date for a site can leave a stage wet that an earlier one dries, where the plan needs more than one change. That happened in about one small random mine in 800, or one in 300 with a tight licence.
- A pump isn't moved while another is free. So a smaller fleet, or one pump at two sites in turn, sometimes does better. To see whether you could do with fewer, lower `pumps_owned`.

With a licence, it has these limits too:
- One setting for a whole year may miss a plan that varies the rates, between pumps or within the year.
- It can miss a plan that needs two stages' runs changed at once. That left a stage wet in about one in a hundred random pairs of pits that shared a tight licence.
- A pump can start months sooner than it has to, even where there are only a few dates to choose from. Among more than 12 dates, a much earlier stop may be missed too, though no run could be dropped or stop a step sooner.
- Only the few most promising sites and periods are tried for a pump that starts late, or that other runs have to be cut short for. When water is short, the search gives up on a wet stage once a round cuts its water above the target by less than 5%.
- A pump that's held at its least rate can only save water a whole step at a time, so a shorter `step_days` fits the allowance more closely. In random pairs of pits with one-speed pumps, about one in fourteen that could have been dried was left wet.

### Grids, steps and speed
Keep the grid's edges far from the pit and the farms, since a held edge understates the fall near it and a closed one overstates it. Long steps understate recovery whenever a pump stops, whether its site closes, it's moved or a licence stops it early. So keep `step_days` short.

On four cores, the example's 1,920 cells take under two seconds, 12,000 take about 15 seconds, and 40,000 take two to four minutes. A million cells, with one site and four steps, take about a minute and 220 MB. A licence makes planning slower, and more so for each stage that it leaves wet. The example takes about 13 seconds with 2,300 ML a year, a minute with 2,000 ML, and three and a half minutes with 1,500 ML. Least rates slow it further: if every pump has one speed, it takes about 35 seconds with 2,200 ML and four minutes with 2,000 ML, where the plan has many short runs. A wet project with least rates is also planned without them, which can take as long again.
