{
  "name": "Wattle Creek pit",
  "start": "2027-01-01",
  "end": "2033-01-01",
  "step_days": 14,
  "margin_m": 3,
  "pumps_owned": 6,
  "grid": {"west": 640000, "south": 6380000, "cell_size": 100, "columns": 48, "rows": 40},
  "aquifer": {
    "permeability_m_per_day": "permeability.asc",
    "storage": "storage.asc",
    "base_m": 290,
    "initial_level_m": "levels.asc",
    "recharge_mm_per_year": 5,
    "held_edges": ["west", "east"]
  },
  "faults": [
    {"name": "Eastern fault", "line": [[643100, 6379900], [643250, 6382000], [643600, 6384100]]},
    {"name": "South dyke", "line": [[641200, 6381200], [643200, 6380900]], "leakage": 0.05}
  ],
  "sites": [
    {"name": "DW1", "at": [641850, 6381950], "intake_m": 310, "capacity_l_per_s": 30},
    {"name": "DW2", "at": [642050, 6382350], "intake_m": 320, "capacity_l_per_s": 20},
    {"name": "DW3", "at": [642450, 6382450], "intake_m": 320, "capacity_l_per_s": 20},
    {"name": "DW4", "at": [642850, 6382250], "intake_m": 310, "capacity_l_per_s": 30},
    {"name": "DW5", "at": [642950, 6381950], "intake_m": 310, "capacity_l_per_s": 30},
    {"name": "DW6", "at": [642750, 6381650], "intake_m": 320, "capacity_l_per_s": 20},
    {"name": "DW7", "at": [642350, 6381550], "intake_m": 320, "capacity_l_per_s": 20},
    {"name": "DW8", "at": [641950, 6381750], "intake_m": 310, "capacity_l_per_s": 30},
    {"name": "DW9", "at": [643450, 6382050], "intake_m": 310, "capacity_l_per_s": 30},
    {"name": "In-pit", "at": [642450, 6382050], "intake_m": 330, "capacity_l_per_s": 30, "closes": "2029-01-01"}
  ],
  "stages": [
    {
      "name": "395 bench", "start": "2027-10-01", "end": "2028-07-01", "floor_m": 395,
      "outline": [
        [642850, 6382000], [642625, 6382312], [642175, 6382312],
        [641950, 6382000], [642175, 6381688], [642625, 6381688]
      ]
    },
    {
      "name": "380 bench", "start": "2028-07-01", "end": "2029-07-01", "floor_m": 380,
      "outline": [
        [642780, 6382000], [642590, 6382263], [642210, 6382263],
        [642020, 6382000], [642210, 6381737], [642590, 6381737]
      ]
    },
    {
      "name": "365 bench", "start": "2029-07-01", "end": "2030-07-01", "floor_m": 365,
      "outline": [
        [642700, 6382000], [642550, 6382208], [642250, 6382208],
        [642100, 6382000], [642250, 6381792], [642550, 6381792]
      ]
    },
    {
      "name": "355 bench", "start": "2030-07-01", "end": "2031-07-01", "floor_m": 355,
      "outline": [
        [642620, 6382000], [642510, 6382152], [642290, 6382152],
        [642180, 6382000], [642290, 6381848], [642510, 6381848]
      ]
    }
  ],
  "wells": [
    {"name": "Glenroy homestead", "at": [640950, 6382650]},
    {"name": "Yarrabee stock bore", "at": [642250, 6380650]},
    {"name": "Kurrajong Downs", "at": [643750, 6381850]},
    {"name": "Mulga Park", "at": [642550, 6383550]}
  ]
}
