# Notes

## Rules that must always hold
1. A stage is called dry only when every one of its cells clears the margin.
2. No pump draws from below its intake.
3. Running pumps never outnumber those owned.
4. The change in stored water matches inflow minus pumping, within the tolerance that the report gives.
5. No water crosses a sealing fault, however it's described.
6. Pumps are added only for a stage that would be wet, most helpful first, and never at the cost of an earlier stage.
7. No site draws from, and no well reports the level of, a cell across a fault from where it stands.
8. Within the limits that README.md gives, a stage is called dry only when the water clears the margin on every side of a fault that the pit reaches.
9. Within those limits, no stage is judged by water across a fault that its outline doesn't cross.
10. In no water year do the pumps take more than its allowance.
11. A stage is called dry only if it's dry with the pumps as they're turned down and stopped.
12. A project with no licence has no water years, settings or early stops, in its plan, its report or its history.
13. No setting turns a running pump down below its site's least rate.
14. No accepted project has two sites open together less than a fifth of a cell apart.
15. No water flows uphill, or out of a cell that has none.
16. If the plan for the same project with no licence, or with no least rates, dries every stage when it's run under both, then no stage is left wet. This comes before any limit on planning time.

## Other rules
- In a cell that a fault passes through, ground counts only if the ground a thousandth of a cell around it counts in the same cell. So a wall that's rounded to just beyond a fault takes nothing from there. If that leaves a stage no cell, it goes by the ground just inside its walls.
- Water exactly at the margin counts as dry, with the floor less the margin taken to the nearest nanometre.
- An outline may cross itself, and covers all that it goes around, once or more. An inner ring that's drawn the other way around is a hole.
- Ground that's narrower than a thousandth of a millimetre has no area. So a stretch where an outline runs out and back takes no cell, and a stage that's only a line is refused.
- A date means the start of that day. A stage must be dry from its start to its end, and is checked on those dates and each step date between them.
- Any `step_days` is accepted, though a long step understates how fast water comes back whenever a pump stops.
- A fault follows the nearest cell faces. One that runs through a cell's center passes to its east, or to its north if it runs due east and west. Where faults share a face, the one that passes the smaller share counts.
- A fault's end that's on the grid's border isn't loose. One closes a ring if it touches its own line anywhere, with some ground inside the loop there, so a line that only turns back along itself doesn't. Faults that meet off the grid are joined. Being joined doesn't excuse a loose end whose corner is on the border.
- In placing a site, a well or a fault's end, lengths within a ten-thousandth of a millimetre count as equal, so that rounding can't decide a touch or a tie.
- Two sites are too close by where they stand, even across a fault or in different cells. Only a `closes` on one and an `opens` on the other excuse them, and those count as they're written, even outside the forecast.
- A point on a face is in the cell to its east or north, and one on the grid's border is on the grid.
- A refusal for reaching no cell names the first listed fault that's between the point and its own cell's center.
- A well's level is that of the cell that it counts as standing in. A neighbor's own pumping isn't modeled.
- A farm's fall is reported both from its level at the start, and from what it would have been with no pumps.
- The rock is one unconfined layer, with no perched water or pressure under the floor. A stage whose target is below its base is wet.
- There's no ground surface, so rain on sealed rock raises its level without limit.
- A level never falls below the aquifer's base.
- "Most helpful" means that it leaves the least water above the target, added up over the stage's cells and dates. Among pumps that dry the stage, it's the one that leaves the water lowest.
- Each choice adds one run, and a pump is moved only when none is free. So a smaller fleet, or one pump at two sites in turn, sometimes does better than the plan.
- For a stage that would be left wet, a pump may move on any step date, and come back. That goes for a site with no closing date too, as the latest of all. Such a move has to dry the stage, unless the pump was going to that site anyway when its own closed.
- A stage that can't be dried keeps the pumps that help it, even if they could have dried a later one. The calendar is never moved.
- A pump or a move that cuts that total by less than 0.1% isn't made. A change of that size doesn't count as a cost to a stage that's wet anyway.
- Every run in a plan helps: without it, some stage would be wet, or wetter.
- Using few pumps comes before starting them late, across stages too, so a later stage can bring an earlier one's pump forward or take its place. Of the runs that could be done without, the last one added goes first.
- The pumps that are added for one stage start together, on a step date, unless a site or a pump isn't free until later. With a licence they may also start apart, if no shared date does as well.
- Without a licence, a pump runs until the last stage ends, its site closes or it's moved. One that's put to work in an idle spell moves when it's due at its next site. It counts as running even while its bore is dry.
- With a licence, no run in the finished plan could stop a step sooner with every stage doing as well. The newest run is cut short first. A pump that has stopped is free, and so is its site.
- With a licence, a late start counts for more than an early stop. Before a stage is left wet, stopping runs sooner is tried, and so is starting a new pump later than it could.
- A water year's allowance is its `ml_per_year`, plus what the year before left of its own allowance, up to `carry_over_ml`. Each of those, and each year's pumping, is taken to the nearest litre.
- A water year's setting is the highest, in tenths of a percent, at which the pumps take no more than its allowance. A pump counts as running even at a setting of 0, where its capacity is its least rate.
- If the least rates would take more than a year's allowance even at a setting of 0, those runs are never planned. Shorter or fewer runs are used, or the stage is left wet. An earlier year isn't turned down to carry water over for them.
- Earlier runs that can't go on to a later stage's end within the licence go on part of the way, if that dries the stage. Where their least rates are what stops them, that comes before adding a pump. Otherwise it's tried before the stage is left wet.
- A pump runs on when its bore gives less than its least rate, and takes what flows in. So the report can show a rate under `min_l_per_s`, with no warning.
- A year in which only one-speed pumps run has a setting of 100%.
- With a licence, a pump runs on between two stages that both need it, if the licence lets it, even where a rest would take less water.
- A plan that's taken from the project with no licence, or no least rates, keeps its starts and the stages that its runs were added for, unless a run or a pump can be saved. It's only taken if it dries every stage.
- The forecast's last day is the one before `end`, so a water year that begins on `end` has no row. A forecast that ends on its start has a row for that date's year.
- A pump that would stop and start again at once, at the same site, has one run, which is shown as added for the earlier stage.
- A `licence` of null is no licence. Entries of `ml_per_year` beyond the forecast are checked, and not used.
- A move takes no time, and any pump gives its site's capacity. A site holds one pump at a time.
- A well is marked "still growing" if the drop that's due to the pumps grew in the last step.
- In a grid file with no `NODATA_value` line, -9999 is a gap, as in Esri's format.
- Refused as mistakes: a site, a well or a stage off the grid, a site or a well that counts as standing on a held edge, a bore wider than a fifth of a cell, a fault that separates no cells, a null for any of its keys, a stage outside the forecast's dates, an initial level below the base, a repeated name, an unknown key, a grid file outside the project's folder, and a `--history` that names an input.
