# Notes

## Rules that must always hold
1. A stage is called dry only when every one of its cells clears the margin, with the pumps as they're turned down and stopped. Within the limits that README.md gives, that covers every side of a fault that the pit reaches.
2. No site draws from, and no well reports the level of, a cell across a fault from where it stands. Within those limits, no stage is judged by water across a fault that its outline doesn't cross.
3. No water crosses a sealing fault, however it's described. None flows uphill, or out of a cell that has none.
4. The change in stored water matches inflow minus pumping, within the tolerance that the report gives.
5. No pump draws from below its intake.
6. Running pumps never outnumber those owned.
7. No accepted project has two sites open together less than a fifth of a cell apart.
8. Pumps are added only for a stage that would be wet, most helpful first, and never at the cost of an earlier stage.
9. In no water year do the pumps take more than its allowance, and no setting turns a running pump down below its site's least rate.
10. If the plan for the same project with no licence, or with no least rates, dries every stage when it's run under both, then no stage is left wet. This comes before any limit on planning time.

## Other rules
### Stages and water
- A date means the start of that day.
- Water exactly at the margin counts as dry, with the floor less the margin taken to the nearest nanometre.
- An outline may cross itself, and covers all that it goes around, once or more. An inner ring that's drawn the other way around is a hole.
- Ground that's narrower than a thousandth of a millimetre has no area. So a stretch where an outline runs out and back takes no cell, and a stage that's only a line is refused.
- In a cell that a fault passes through, ground counts only if the ground a thousandth of a cell around it counts in the same cell. So a wall that's rounded to just beyond a fault takes nothing from there. If that leaves a stage no cell, it goes by the ground just inside its walls.
- A level never falls below the aquifer's base, so a stage whose target is below that is wet. There's no ground surface, so rain on sealed rock raises its level without limit.
- A well is marked "still growing" if the drop that's due to the pumps grew in the last step.

### Places
- A point on a face is in the cell to its east or north, and one on the grid's border is on the grid. In placing a site, a well or a fault's end, lengths within a ten-thousandth of a millimetre count as equal.
- A fault that runs through a cell's center passes to its east, or to its north if it runs due east and west. Where faults share a face, the one that passes the smaller share counts.
- A fault's end closes a ring if it touches its own line anywhere, with some ground inside the loop there. An end that's on the grid's border isn't loose. Faults that meet off the grid are joined, but being joined doesn't excuse a loose end whose corner is on the border.
- Two sites are too close by where they stand, even across a fault or in different cells. The `closes` and `opens` that excuse them count as they're written, even outside the forecast.

### Plans
- "Most helpful" means leaving the least water above the target, added up over the stage's cells and dates. Among pumps that dry the stage, it means leaving the water lowest. A pump or a move that cuts that total by less than 0.1% isn't made, and a change of that size is no cost to a stage that's wet anyway.
- A stage that can't be dried keeps the pumps that help it, even if they could have dried a later one. The calendar is never moved.
- Using few pumps comes before starting them late, across stages too, so a later stage can bring an earlier one's pump forward or take its place. Of the runs that could be done without, the last one added goes first.
- The pumps that are added for one stage start together, on a step date, unless a site or a pump isn't free until later. With a licence they may also start apart, if no shared date does as well.
- A site holds one pump at a time, and any pump gives its site's capacity. A move takes no time. A pump counts as running even while its bore is dry, or its setting is 0.
- Without a licence, a pump runs until the last stage ends, its site closes or it's moved. One that's put to work in an idle spell moves when it's due at its next site.
- For a stage that would be left wet, a pump may move on any step date, and come back, whether or not its site closes. Such a move has to dry the stage, unless the pump was going to that site anyway when its own closed.
- A pump that would stop and start again at once, at the same site, has one run, which is shown as added for the earlier stage.

### Licences
- A late start counts for more than an early stop, and the newest run is cut short first. Before a stage is left wet, stopping runs sooner is tried, and so is starting a new pump later than it could.
- Earlier stages' runs go on for a later one before a pump is added, unless that costs a stage. They do so even where a rest between the two would take less water.
- Runs that can't go on to a later stage's end go on part of the way, if that dries the stage. Where their least rates are what stops them, that comes before adding a pump. Otherwise it's tried before the stage is left wet.
- An earlier year isn't turned down to carry water over for least rates. A year in which only one-speed pumps run has a setting of 100%.
- Under rule 10, the plan with no licence is tried first. A plan that's taken keeps its starts and the stages that its runs were added for, unless a run or a pump can be saved. Its runs are stopped as early as any others.
- The forecast's last day is the one before `end`, so a water year that begins on `end` has no row. A forecast that ends on its start has a row for that date's year.

### Input
- A `licence` of null is no licence. Entries of `ml_per_year` beyond the forecast are checked, and not used.
- In a grid file with no `NODATA_value` line, -9999 is a gap, as in Esri's format.
- These are refused as mistakes: a site, a well or a stage off the grid, a bore wider than a fifth of a cell, a fault that separates no cells, a null for any of a fault's keys, a stage outside the forecast's dates, an initial level below the base, a repeated name, an unknown key, a grid file outside the project's folder, and a `--history` that names an input.
- A refusal for reaching no cell names the first listed fault that's between the point and its own cell's center.
