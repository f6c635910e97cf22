# dewater

Plans the pumps that keep a deepening open pit dry. It steps groundwater levels through the digging calendar, adds pumps wherever a stage would be wet, and reports their start dates, the volumes pumped, and how far the neighbors' wells fall.

    stet build -o dewater
    ./dewater example
    ./dewater example --history history.csv

The report is printed. `--history` also saves each date's well levels and pump rates. The exit code is 0 if every stage is dry, 1 if one is wet, 2 for bad input, 3 if output was lost, and 4 if the levels couldn't be solved or the water balance didn't close.

## A project
A project is a folder that holds project.json and the grid files that it names. Copy [example/](example/project.json) to begin. Positions are `[easting, northing]` in metres, levels are elevations in metres, and dates are like `2027-10-01`.

| Key | Meaning |
|-|-|
| `name`, `start`, `end` | The forecast's title and dates. Without `end`, it stops with the last stage. A later one shows the fall at wells after pumping stops. |
| `step_days` | The time step, 7 by default. Steps are also split at each stage's and site's dates, and where a water year begins. |
| `margin_m` | How far below a stage's floor the water must stay. |
| `pumps_owned` | The most pumps that may run at once. |
| `grid` | `west`, `south`, `cell_size`, `columns` and `rows`. A grid of more than 1,000,000 cells is refused. |
| `aquifer` | `permeability_m_per_day`, `storage` (specific yield), `base_m`, `initial_level_m` and `recharge_mm_per_year`. Each is a number, or the name of an Esri ASCII grid that matches `grid` and has no gaps. `held_edges` lists which of `west`, `east`, `south` and `north` keep their initial level. No water crosses the other edges. |
| `faults` | Optional. Each has a `name` and a `line` of points. It seals, unless it gives both its `width_m` (above 0) and its `permeability_m_per_day` (0 or more, where 0 seals). That's the recommended way to describe a leaky fault. In place of those two, `leakage` can give the share of the usual flow that passes. |
| `sites` | Each has a `name`, `at`, `intake_m` and `capacity_l_per_s`, and may have the bore's `diameter_m` (0.3 by default), and dates on which it `opens` and `closes`. `min_l_per_s` is the least that a pump there can be turned down to: from 0, the default, up to `capacity_l_per_s`, which means a pump with one speed. It only matters with a licence. |
| `stages` | Each has a `name`, `start`, `end`, `floor_m` and an `outline` of points, and may have its own `margin_m`. |
| `wells` | Optional. Each has a `name` and `at`. |
| `licence` | Optional. `ml_per_year` is the most that may be pumped in a water year: a number that's 0 or more, or a list with one for each year from the one that holds `start`, whose last repeats. A year begins on the first of `first_month` (1 to 12, and 7 by default). `carry_over_ml` (0 by default) is the most that a year may pass on to the next. |

## How it works
The rock is one unconfined layer, stepped by the implicit Euler method. A pump runs at its capacity until the water in its bore reaches the intake, and then takes only what flows in. The pit itself drains nothing.

Water flows from a cell to each neighbor whose level is lower, at K × (d × f − t² / 2) cubic metres a day:
- K is the harmonic mean of their permeabilities, and f is the fall from the upper level to the lower.
- d is the upper level's height over the higher of their two bases.
- t is the part of the fall that the water makes by thinning. It's f less any drop in the base toward the neighbor, and at least 0.

On a level base that's Dupuit's formula, and for water of even depth on an even slope it's Darcy's law, with any size of cell. Level water stays still, and a drained cell gives no more.

Nearby bores' shared inflow is only approximate, since they feel each other only through their cells' levels. Two sites that are less than a fifth of a cell apart are refused with exit code 2, unless one `closes` on or before the date that the other `opens`.

A fault, sealing or leaky, follows the nearest cell faces, and sites and wells are kept on their own side of it:
- If the straight line from a site or a well to its cell's center neither crosses nor touches a fault's line, it stays in that cell.
- Otherwise it counts as standing in one of the up to eight cells around that one: the cell with the nearest center that it can reach by such a line. Ties go to the southernmost, then the westernmost. It takes that cell's rock and levels.
- If it can reach none, as when it's on a fault's line or squeezed between two faults, the project is refused with exit code 2. Move it, or use smaller cells.
- A site or a well that counts as standing on a held edge is refused too, since the level there can't fall.

An opening at a fault's end may be too narrow for the cells. An end is loose if it's inside the grid, touches no other fault and closes no ring. The model takes it to the nearest cell corner, with ties going east and north. The project is refused with exit code 2 if that corner is on the grid's border, or on a face that another fault follows, unless the two faults are joined: they touch or cross, directly or through other faults. Leaky faults count too. Extend the line, or use smaller cells. These limits remain:
- An opening that's kept passes at least a cell's width of flow.
- One beside a bend, or between faults that are joined elsewhere, may still vanish. So may a narrow strip between two faults that run side by side.

A stage is judged on each side of a fault that it reaches. Each point inside its outline counts in the cell that a well at that point would count in, and the stage's cells are all of those. Only ground with some area counts, so a wall that's drawn along a fault takes nothing from beyond it. These limits remain, and smaller cells shrink them all:
- In a cell that a fault passes through, a part of the stage that's narrower than a fiftieth of a cell may be overlooked, though a stage never loses all its cells that way. So with 100 m cells, a pit that cuts less than 2 m through a fault may be called dry while that strip is wet. Any other cell counts however slightly it's overlapped.
- Ground that can reach no center counts in the cell that holds it, whose water may be across a fault. That can happen between two close faults, inside a sharp bend of one, or between a fault and the grid's border.
- Each cell has one level, which is that of its center. A cell whose center is right on a fault's line can't be reached, so its ground counts in the cells around it.

Each face that a fault with a width and a permeability follows passes 1 / (1 + K × width / (permeability × cell size)) of its usual flow, where K is the harmonic mean of the two cells' permeabilities. So the fault holds back water equally on any grid. A `leakage` doesn't: smaller cells make that fault leakier. Either way, a fault that runs diagonally follows a staircase of faces that's up to 41% longer than its line, and can leak that much more.

Stages are planned in order of their starts. For a wet one, a pump is simulated at every free site, and the one that helps most is added, until the stage is dry. If none can be added, pumps are started sooner or moved, as far as earlier stages allow. A run is then canceled if the stages do as well without it, even if the others have to start sooner, and a pump is saved if one can go on from a site that closes. The new pumps then get the latest start that still does the job. If the stage is still wet, each spell in which a pump stands idle is tried at every free site, and the search goes on from the best.

Last, a pump is tried at another site for the first or the last part of its run, so that a move doesn't depend on the day that a site closes. That's done if it dries the stage. A pump that was going on to a site when its own closed also goes there sooner if that only helps. Each such move is tried for one step, and the three that gain most are tried in full.

This search is greedy, so a better plan may exist, even for a stage that it calls wet. A later closing date can still make another site or order look best at first, in a way that these moves don't undo. In small random mines, each planned with 12 closing dates, that left a stage wet in about one mine in 800, or one in 300 with a tight licence. It doesn't move a pump while another is free, so to see whether moves would let you do with fewer, lower `pumps_owned`.

### With a licence
A water year's allowance is its `ml_per_year`, plus what the year before left of its own allowance, up to `carry_over_ml`. A year that the forecast only partly covers gets all of it. Each year has one setting, which multiplies every pump's capacity for that whole year, though never to below its site's `min_l_per_s`. So where one pump is held at its least rate, the others are turned down further. A bore that gives less than that rate still yields only what flows in. The setting is the highest, in tenths of a percent, at which the pumps take no more than the allowance, to the nearest litre. The report's "Licence (ML)" section has a row for each year, with "-" for the setting if no pump runs. All the other figures, and the history, show the pumps as they're turned down.

Every plan is judged with its settings, and a stage is left wet rather than exceed the licence. Stages are planned as above, with these additions:
- The earlier stages' runs go on for the next stage before a pump is added, unless that costs a stage. A new pump is tried up to the stage's start, as well as to its end.
- If the stage is still wet, the runs are tried with other stops and other starts, together and one at a time, and a new pump is tried from a later start. That's repeated while it helps. If it doesn't dry the stage, the earlier stages' runs are tried by themselves, going on part of the way, and then a last move is tried.
- The new pumps get the latest start that does the job with some stop. Then each run, newest first, stops as soon as every stage does as well. A pump that has stopped is free, and so is its site, so a site may have several runs.
- Runs whose least rates would exceed an allowance, even at a setting of 0, are never planned. A new pump is then tried for as long as the licence allows, around the stage's wettest date or the start of an earlier water year, and the pumps that are already running may be cut short to share the water with it.

If a stage is wet after all that, the same project is planned with no licence, and then with no least rates. The first of those plans that dries every stage, when it's run under both, is used. Its runs are then stopped as early as any others.

This search is greedy too, and has these limits:
- One setting for a whole year may miss a plan that varies the rates, between pumps or within the year.
- It changes one run, or one group, at a time. So it can miss a plan that needs two stages' runs changed at once. In random pairs of sealed pits that shared a tight licence, that left a stage wet in about one in a hundred.
- A range of more than 12 dates is sampled, and then searched more closely around the best. A much earlier stop may be missed that way, and a later start may be missed even among few dates, though no run in the plan could be dropped or stop a step sooner.
- A late pump is tried only in the three free spells that would help most with no licence, up to the stage's start and up to its end.
- A pump that's held at its least rate can only save water a whole step at a time, so a shorter `step_days` fits the allowance more closely. Other runs are cut short for a new pump only in the three spells that would help most with no licence. In random pairs of pits with one-speed pumps, about one in fourteen that could have been dried was left wet.
- Once the pumps are turned down, or least rates cut their runs short, a wet stage's search ends with the first round that cuts its water above the target by less than 5%.

### Grids, steps and speed
Keep the grid's edges far from the pit and the farms, since a held edge understates the fall near it and a closed one overstates it. Long steps understate recovery whenever a pump stops, whether its site closes, it's moved or a licence stops it early. So keep `step_days` short.

On four cores, the example's 1,920 cells take under two seconds, 12,000 take about 15 seconds, and 40,000 take two to four minutes. A million cells, with one site and four steps, take about a minute and 220 MB. A licence makes planning slower, and more so for each stage that it leaves wet. The example takes about 13 seconds with 2,300 ML a year, a minute with 2,000 ML, and three and a half minutes with 1,500 ML. Least rates slow it further: if every pump has one speed, it takes about 35 seconds with 2,200 ML and four minutes with 2,000 ML, where the plan has many short runs. A wet project with least rates is also planned without them, which can take as long again.

## What's checked
**Proved,** for any run that finishes. These rules are about the levels and rates that the model works out. That it works them out rightly, and that they're printed rightly, are only tested, so a stage that's called dry is dry in the model.
- A stage's row reads "dry" exactly when every one of its cells clears the margin, on each step date from its start to its end. Every stage in the file is judged, by its own floor, margin and dates. "Every stage is dry", and a forecast's exit code of 0, are given only if they all pass. Finding a stage's cells and the step dates is only tested.
- The verdicts, the pumps' rates and the wells' levels all come from one simulation, which runs just the plan's pumps, as they're turned down and stopped. The wells are compared with a simulation that has no pumps.
- The plan never has more pumps running than are owned.
- A pump draws only during its run, and its rate is never negative or over its capacity. It draws in a step only if its cell's water is still above its intake when that step ends. The water inside the bore stands lower than that, and how much a bore can give is only tested.
- A pump is turned down to its water year's setting, but never to below its site's least rate. Without a licence, none is turned down. A pump still draws less than its least rate if that's all that its bore gives.
- The formula for flow between two cells never sends water uphill, or out of a cell that has drained to its base. That it's given each cell's own base and level, and no negative permeability, is only tested.
- No water passes a cell face that a sealing fault follows, however the fault is described and whatever other faults share the face. Finding those faces, that they leave no gap, and that the solver moves water by no other way, are only tested.
- In a project that's accepted, no site or well stands on a held edge, or has a fault between it and its cell's center. Finding the faults in the way and the held cells, and choosing among the cells, are only tested.
- In a project that's accepted, no two sites whose dates overlap are less than a fifth of a cell apart, to within a ten-thousandth of a millimetre. That a pump keeps to its site's dates is only tested.
- A project that's accepted has a grid of at most 1,000,000 cells.

**Checked on every run,** with no report if a check fails:
- Storage change matches inflow minus pumping within the reported tolerance, which is one cubic metre plus a millionth of the water that came and went. It's proved that the tolerance is just that, and that a balance passes exactly when it's within it.
- No water year's pumping is over its allowance. It's proved that the allowance follows the rule under "With a licence", and that every year is checked.

What goes into those two checks is only tested: adding up the pumps' rates, the volumes and the storage change, reading the licence's figures, and finding which water year each step is in. The settings rely on that last one too.

**Only tested:**
- The levels, against Theis's and Dupuit's solutions, Darcy's law on random slopes, and cell by cell in random rough ground, and that cells ringed by a sealing fault keep their own water.
- What a leaky fault passes, against the resistances of the rock and the fault in series.
- The cell that a site or a well stands in, and the calendar, against exact models.
- Which loose ends are refused, against an exact model, and that water gets around accepted faults that run due north and leave an opening.
- A stage's cells: that among random faults no part that's a fiftieth of a cell across is missed, against an exact model, and that none is taken from beyond a straight fault that the stage doesn't cross.
- The choice of pumps and dates. In random mines, planning a stage never wets an earlier one, no idle pump could help the stage that was just planned, every run helps, and in a plan with no moves no pump could be saved by starting the others sooner. In a single sealed cell with no licence, the plan has the fewest pumps that could dry it. In random pairs of sealed cells that one move could dry, no later closing date leaves a stage wet.
- That a year's setting is the highest that keeps to its allowance, and that the planner only keeps runs that have such a setting.
- The choice of dates within a licence, with least rates and without. In random mines, planning a stage never costs an earlier one, no run could be dropped or stop a step sooner, and no stage is left wet that stopping one run sooner would dry. In 400 single cells with one site and one stage, a stage that one run could dry is dried, and a lone run has the latest start of all and then the earliest stop. Neither holds for every small project: with a licence, a pump can start months sooner than it has to, even where there are only a few dates to choose from.
- That no stage is left wet if the plan with no licence, or with no least rates, would dry them all, or if an earlier run could dry it by going on. Both are tried in 700 small mines.
- Reading the files, and the figures in the report and the history.
