{
  "general": {
    "min_games": 9,
    "min_score": "35/100",
    "unrated_rating": 1400,
    "title_holders": {
      "titles": ["GM", "IM", "FM", "WGM", "WIM", "WFM"],
      "min_share": "1/2",
      "min_count": 0
    },
    "federations": {
      "min_foreign": 2,
      "not_foreign": ["FID"],
      "max_own_share": "3/5",
      "max_single_share": "2/3"
    },
    "omissions": {"wins": true, "later_rounds": true},
    "rating_differences": [
      -800, -677, -589, -538, -501, -470, -444, -422, -401, -383,
      -366, -351, -336, -322, -309, -296, -284, -273, -262, -251,
      -240, -230, -220, -211, -202, -193, -184, -175, -166, -158,
      -149, -141, -133, -125, -117, -110, -102,  -95,  -87,  -80,
       -72,  -65,  -57,  -50,  -43,  -36,  -29,  -21,  -14,   -7,
         0,    7,   14,   21,   29,   36,   43,   50,   57,   65,
        72,   80,   87,   95,  102,  110,  117,  125,  133,  141,
       149,  158,  166,  175,  184,  193,  202,  211,  220,  230,
       240,  251,  262,  273,  284,  296,  309,  322,  336,  351,
       366,  383,  401,  422,  444,  470,  501,  538,  589,  677,
       800
    ]
  },
  "norms": [
    {
      "name": "GM",
      "not_for": ["GM"],
      "min_performance": 2600,
      "min_average": 2380,
      "rating_floor": 2200,
      "senior_title_holders": {"titles": ["GM"], "min_share": "1/3", "min_count": 3}
    },
    {
      "name": "IM",
      "not_for": ["GM", "IM"],
      "min_performance": 2450,
      "min_average": 2230,
      "rating_floor": 2050,
      "senior_title_holders": {"titles": ["GM", "IM"], "min_share": "1/3", "min_count": 3}
    },
    {
      "name": "WGM",
      "women_only": true,
      "not_for": ["GM", "WGM"],
      "min_performance": 2400,
      "min_average": 2180,
      "rating_floor": 2000,
      "senior_title_holders": {"titles": ["GM", "IM", "WGM"], "min_share": "1/3", "min_count": 3}
    },
    {
      "name": "WIM",
      "women_only": true,
      "not_for": ["GM", "IM", "WGM", "WIM"],
      "min_performance": 2250,
      "min_average": 2030,
      "rating_floor": 1850,
      "senior_title_holders": {"titles": ["GM", "IM", "WGM", "WIM"], "min_share": "1/3", "min_count": 3}
    }
  ]
}
