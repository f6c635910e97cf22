# Reviews

## 2027-01-07, at ca327b2
Three bugs were found, and the program wasn't changed.

**What was tried**
- 40,000 random rows of sealed cells with licences, carry-over and least rates, against a separate model. Every verdict, level, setting and yearly volume agreed. No run was outside its site's dates, or could be dropped or stop a step sooner.
- 48,000 small one-cell projects, against every plan with a single run. That found bugs 2 and 3.
- 6,000 random grids with rough bases, faults and held edges. None gave a panic or exit code 4. The slowest had 80 cells, least rates and permeabilities far beyond any real rock, and took 76 s.
- The example with 11 mixes of licence and least rates, which took from 11 s to under two minutes.
- The edges of `min_l_per_s` and `ml_per_year`, dates in the years 0 and 9999, odd names, a repeated key, a site listed twice, grid files that were cut short or linked, and `--history` aimed at an input through links and at a full disk. Only the repeated site went wrong (bug 1).

Each input below is this project.json, with the changes that it lists:

```json
{"name": "t", "start": "2027-01-01", "step_days": 30, "margin_m": 2, "pumps_owned": 1,
 "grid": {"west": 0, "south": 0, "cell_size": 500, "columns": 1, "rows": 1},
 "aquifer": {"permeability_m_per_day": 2, "storage": 0.04, "base_m": 0, "initial_level_m": 100,
             "recharge_mm_per_year": 0, "held_edges": []},
 "sites": [{"name": "A", "at": [100, 250], "intake_m": 20, "capacity_l_per_s": 20}],
 "stages": [{"name": "G1", "start": "2027-03-02", "end": "2027-05-01", "floor_m": 92,
             "outline": [[150, 150], [350, 150], [350, 350], [150, 350]]}]}
```

### Bug 1: two sites at or near one spot get a wet stage called dry
**Input:** `step_days` 10, `pumps_owned` 2, 5 by 5 cells of 100 m, and permeability 1. Site A is at [250, 250], with intake 90 and 30 L/s. G1 ends on 2027-03-12, with floor 97 and outline [[100, 100], [200, 100], [200, 200], [100, 200]]. Add a site B that's the same as A, either at [250, 250] or at [252, 250].

**Right answer:** wet, with exit code 1. A alone is held back by what flows in, takes 44.161 ML, and leaves G1 wet by 1.04 m. A second pump in the same hole, at the same intake, can get no more, so that input could also be refused. Bores 2 m apart mostly share one inflow: on 250 by 250 cells of 2 m, the program itself has the pair take 50.710 ML, and G1 wet by 0.65 m. The coarse grid isn't otherwise at fault, since A alone takes 44.103 ML on the fine one.

**What it did:** for both positions, "Every stage is dry." and exit code 0, with 58.704 ML pumped and no warning. A standby bore beside a duty bore is such an input, and so is one bore that's listed with two choices of pump. Neither README.md nor NOTES.md names this limit.

### Bug 2: the only pump is moved to a weak site, and a stage is left wet with half the licence unused
**Input:** add a site B at [400, 250], with intake 20 and 3 L/s. Add a stage G2 from 2027-06-30 to 2027-07-30, with floor 81 and G1's outline. The `licence` is `{"ml_per_year": 300, "first_month": 10}`.

**Right answer:** both stages are dry if A just runs on until 2027-05-31, which takes 259.2 ML. The program gives that plan if B is deleted, or if A has one speed. NOTES.md says that earlier runs that can't go on to a later stage's end within the licence go on as far as it lets them, if that dries the stage. README.md does allow that a greedy search misses plans, but this one changes only the stop of one run.

**What it did:** A stops on 2027-03-02, and the pump moves to B. G2 is "WET by 7.53 m", with exit code 1 and 157.440 ML left. It's the same with `step_days` 7.

### Bug 3: with a licence, a pump starts months sooner than it has to
**Input:** recharge 200. G1 is from 2027-01-31 to 2027-04-01, with floor 103. The `licence` is `{"ml_per_year": 50}`.

**Right answer:** A runs from 2027-03-02 to 2027-04-01. README.md says that new pumps get the latest start that does the job with some stop, and excuses only a range of more than 12 dates, where this has four. With `"opens": "2027-03-02"` on A, the program gives that run, and G1 is dry.

**What it did:** A runs from 2027-01-01 to 2027-01-31. With `step_days` 7, recharge 50, 100 ML and G1 from 2027-03-05 to 2028-06-30, it starts on 2027-02-26, though 2027-10-15 does the job. That's 33 weeks early, and in the wrong water year. Neither input has a least rate.

### For the owner to decide
README.md or NOTES.md names each of these gaps, and each could hurt a user.
1. **A pump can be planned to run far under its least rate, with no warning.** Take `step_days` 10, 500 ML, A with intake 90 and one speed of 30 L/s, and G1 from 2027-06-01 to 2027-06-20 with floor 95. The plan is called dry, with A going from 17.8 down to 5.5 L/s. The ticket says that such a pump overheats, or can't be run so. Should the report flag it? This is the open question in NOTES.md.
2. **A long step can call a wet stage dry after a licence stops a pump.** README.md warns only of sites that close, but a licensed plan stops its pumps as soon as it can. Take 2 columns, a held east edge, permeability 5, A at 30 L/s, floor 100.3 and 1,000 ML. A runs from 2027-01-31 to 2027-04-01, and G1 is dry. With `step_days` 1, no licence, and A open for just those dates, G1 is wet by 0.53 m. Should the warning cover every licence?
3. **One-speed pumps can leave a stage wet even in one cell.** README.md gives odds only for pairs of pits. Take `step_days` 10, recharge 50, 20 ML, A with one speed, a one-speed B of 1 L/s placed as in bug 2, and G1 from 2027-02-20 to 2027-03-12 with floor 101. The plan uses B, and G1 is wet by 0.74 m. With B deleted, A dries it with 17.28 ML. Should the report say that "WET" only means that no plan was found?
4. **A thin strip beyond a fault is overlooked.** With 100 m cells, a pit that cut 0.5 m through a sealing fault was called dry, with the water there 7 m above the target. At 1.5 m it was wet. That's within the limit that an earlier ticket set, but the report doesn't say when it applies.

## 2027-01-07, second review, at 32c9e2b
Three more bugs were found, and the program wasn't changed. They're numbered on from those above, worst first.

**What was tried**
- About 1,600 random grids with no licence, in which water flows between cells, against a separate solver. They had five grid files, held edges, sealing and leaky faults, and levels below sea level. Every verdict, volume and well's fall agreed, as did each level and rate in the history. That solver shares the program's equations, so coarse grids were also compared with fine ones and with Darcy's law. That found bugs 4 and 6.
- 20,000 small projects with no licence and sites that open or close, each planned again with a licence too large to matter, and the wet ones with a site or a pump fewer. Ten changed their verdict, and one of those led to bug 5. The others were taken for greedy misses, though not all were followed up.
- About 4,000 triangles of three sealing faults that meet at corners or in a T, at map coordinates. No well outside one fell.
- The example with daily steps, a hundred years, 45 stages, 40 sites, outlines of 20,000 points, and a wall along a finely traced fault. None took over 20 s.
- Windows line ends, a byte order mark, `xllcenter`, misspelled keys, a well named like a formula, and one core in place of four. None went wrong.

Each input below is the first review's project.json, with the changes that it lists.

### Bug 4: an 80 m gap between two faults is sealed, so a wet stage is called dry and a farm is shown no fall
**Input:** 20 columns and 10 rows of 100 m. A is at [450, 450]. G1 is from 2028-01-01 to 2029-01-01, with floor 87. Add a well Farm at [1250, 550], and two sealing faults, F1 along [[1000, 0], [1000, 460]] and F2 along [[1000, 540], [1000, 1000]].

**Right answer:** wet, with the farm falling about 11 m, since water passes through the gap. A refusal or a warning would also do. On 100 by 50 cells of 20 m, the program itself has G1 wet by 2.58 m and the farm down 11.44 m, and 10 m cells give 2.69 m and 11.55 m. The coarse grid isn't otherwise at fault: with the same gap moved 11 m north, it gives 2.23 m and 10.79 m.

**What it did:** "Every stage is dry.", exit code 0, and 0.00 m for both of the farm's falls, with no warning. It's the same for a gap of 98 m, from 451 to 549, and for one fault that ends 40 m short of the grid's border. It also goes the other way: a gap of 0.2 m, from 549.9 to 550.1, passes as much as one of 80 m. README.md says that a fault follows the nearest cell faces, but neither it nor NOTES.md warns that an opening can vanish.

### Bug 5: a closing date that the plan doesn't need leaves a stage wet by 10 m, with no licence
**Input:** 2 columns, with a sealing fault along [[500, 0], [500, 500]]. A has `"closes": "2027-06-30"`. Add a site B at [600, 250], with intake 20 and 20 L/s. Add a stage G2 from 2027-06-30 to 2027-07-30, with floor 92 and outline [[650, 150], [850, 150], [850, 350], [650, 350]].

**Right answer:** both stages are dry if A runs from 2027-01-01 to 2027-03-02, and B from 2027-05-01. The program gives that plan if A never closes, and also if A closes sooner, on 2027-03-02. README.md says that pumps are moved "as far as earlier stages allow". It does allow greedy misses, but this is one move of the only pump to the only other site.

**What it did:** A runs until it closes, taking 207 ML that G1 doesn't need, and B starts on G2's first day. G2 is "WET by 10.00 m", with exit code 1. It's wet for every closing date from 2027-05-04 to 2027-07-29. With 2027-06-30, it's also wet with `step_days` 7 or 1. A bore that's mined out when the next cutback begins is such an input.

### Bug 6: on a sloping base, half the flow goes missing, and a wet stage is called dry
**Input:** 15 columns and 5 rows of 100 m, permeability 10, a held east edge, and no sites. `base_m` is a grid file with 0.05 times the easting of each cell's center, so each row is 2.5, 7.5 and so on to 72.5. `initial_level_m` is a grid file that's 5 m above that. G1 has floor 26 and outline [[40, 240], [60, 240], [60, 260], [40, 260]].

**Right answer:** wet by about 6 m. By Darcy's law, 10 m a day × 5 m deep × 500 m wide × 0.05 × 120 days is 150 ML across the east edge. With the same slope on 4 m cells, the program itself has 147 ML, and G1 wet by 6.11 m. On 20 m cells it has 135 ML and 5.13 m.

**What it did:** 75 ML, "Every stage is dry." and exit code 0, with no warning. It matters where the water is thin beside the base's drop from one cell to the next. With 100 m cells, the flow is 80% short for 2 m of water on this slope, 20% short for 5 m on a slope of 0.02, and 1% short for 100 m on that slope. Smaller cells shrink the error, but neither README.md nor NOTES.md names it.

### For the owner to decide
README.md or NOTES.md names each of these gaps, and the report warns of none of them.

5. **A pit between two close faults can be dried by a pump that's sealed off from it.** Take 2 columns, sealing faults from south to north at eastings 300 and 480, and G1's outline from [320, 150] to [460, 350]. G1 is called dry. With 20 m cells it's wet by 10.00 m. The owner chose not to refuse this. Should the report say when a stage has such ground?
6. **A near edge can change a verdict, or hide most of a farm's fall.** Take 5 by 5 cells of 100 m, A at [250, 250] and floor 93. G1 is dry, but on 41 by 41 cells around the same pit it's wet by 6.79 m. In bug 4's project with no faults, floor 80 and a held east edge, the farm falls 0.86 m with 14 columns, and 9.95 m with 60. Should the report say when the pumps' effect reaches an edge?
