# dewater

Plans the pumps that keep a deepening open pit dry. It steps groundwater levels through the digging calendar, adds pumps wherever a stage would be wet, and reports their start dates, the volumes pumped, and how far the neighbors' wells fall.

    stet build -o dewater
    ./dewater example
    ./dewater example --history history.csv

The report is printed. `--history` also saves each date's well levels and pump rates. The exit code is 0 if every stage is dry, 1 if one is wet, 2 for bad input, 3 if output was lost, and 4 if the levels couldn't be solved or the water balance didn't close.

## A project
A project is a folder that holds project.json and the grid files that it names. Copy [example/](example/project.json) to begin. Positions are `[easting, northing]` in metres, levels are elevations in metres, and dates are like `2027-10-01`.

| Key | Meaning |
|-|-|
| `name`, `start`, `end` | The forecast's title and dates. Without `end`, it stops with the last stage. A later one shows the fall at wells after pumping stops. |
| `step_days` | The time step, 7 by default. Steps are also split at each stage's and site's dates. |
| `margin_m` | How far below a stage's floor the water must stay. |
| `pumps_owned` | The most pumps that may run at once. |
| `grid` | `west`, `south`, `cell_size`, `columns` and `rows`. |
| `aquifer` | `permeability_m_per_day`, `storage` (specific yield), `base_m`, `initial_level_m` and `recharge_mm_per_year`. Each is a number, or the name of an Esri ASCII grid that matches `grid` and has no gaps. `held_edges` lists which of `west`, `east`, `south` and `north` keep their initial level. No water crosses the other edges. |
| `faults` | Optional. Each has a `name` and a `line` of points. It seals, unless `leakage` gives the share of the usual flow that passes. |
| `sites` | Each has a `name`, `at`, `intake_m` and `capacity_l_per_s`, and may have the bore's `diameter_m` (0.3 by default), and dates on which it `opens` and `closes`. |
| `stages` | Each has a `name`, `start`, `end`, `floor_m` and an `outline` of points, and may have its own `margin_m`. |
| `wells` | Optional. Each has a `name` and `at`. |

## How it works
The rock is one unconfined layer, stepped by the implicit Euler method. A pump runs at its capacity until the water in its bore reaches the intake, and then takes only what flows in. The pit itself drains nothing.

A fault, sealing or leaky, follows the nearest cell faces, and sites and wells are kept on their own side of it:
- If the straight line from a site or a well to its cell's center neither crosses nor touches a fault's line, it stays in that cell.
- Otherwise it counts as standing in one of the up to eight cells around that one: the cell with the nearest center that it can reach by such a line. Ties go to the southernmost, then the westernmost. It takes that cell's rock and levels, and a site that lands on a held edge is refused.
- If it can reach none, as when it's on a fault's line or squeezed between two faults, the project is refused with exit code 2. Move it, or use smaller cells.

Stages are still judged by whole cells, so an outline that ends within a cell of a fault needs a finer grid.

Stages are planned in order of their starts. For a wet one, a pump is simulated at every free site, and the one that helps most is added, until the stage is dry. If none can be added, pumps are started sooner or moved, as far as earlier stages allow. The new pumps then get the latest start that still does the job. This search is greedy, so a better plan may exist, even for a stage that it calls wet.

Keep the grid's edges far from the pit and the farms, since a held edge understates the fall near it and a closed one overstates it. On four cores, the example's 1,920 cells take under two seconds, 10,000 take about 15 seconds, and 40,000 take about two minutes.

## What's checked
**Proved:**
- On each date that a stage is checked, it stays dry only if every one of its cells clears the margin, and its verdict reads "dry" only if it stayed so. Finding a stage's cells, checking it on each of its step dates, and laying out the report are only tested.
- A pump that draws water in a step still has its cell's water above its intake when that step ends, and its rate is never negative or over its capacity. The further drop inside the bore is only tested.
- The forecast's schedule never has more pumps running than the project owns. That the simulation follows the schedule is only tested.
- In a project that's accepted, every site and well has a cell whose center it reaches with no fault in its way. Finding whether a fault is in the way, choosing among the cells, and using that cell in the forecast are only tested.

**Checked on every run:** storage change matches inflow minus pumping within the reported tolerance, which is one cubic metre plus a millionth of the water that came and went. It's proved that no balance can be made without passing this check. Adding up the volumes is only tested.

**Only tested:** the levels, against Theis's and Dupuit's solutions and cell by cell in random rough ground; that faults seal; the cell that a site or a well stands in, against an exact model; the choice of pumps and dates; reading the files; and the report's figures.
