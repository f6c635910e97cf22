# Notes

## Open questions about the spec
- **How long must a stage stay dry?** The spec says "before each new level is dug". Here it has to be dry from its start date to its end date, so that a pit can't refill while people work in it.
- **Is a farm's drop measured from today's level, or from what it would have been with no mine?** Both are reported.
- **What if the pumps can't dry a stage?** The pumps that help are still planned, and the stage is reported as wet. The calendar is never moved.
- **Is one layer enough?** The spec gives one grid, so the rock is one unconfined aquifer. Perched water and pressure under the floor aren't modeled.

## Rules that must always hold
1. A stage is called dry only when every one of its cells clears the margin.
2. No pump draws from below its intake.
3. Running pumps never outnumber those owned.
4. The change in stored water matches inflow minus pumping, within the tolerance that the report gives.
5. No water crosses a sealing fault.
6. Pumps are added only for a stage that would be wet, most helpful first, and never at the cost of an earlier stage.
