{
  "player": "Ada Solberg",
  "federation": "NOR",
  "rounds": [
    {"round": 1, "result": "win", "opponent": {"name": "Lind", "rating": 1890, "federation": "NOR"}},
    {"round": 2, "result": "win", "opponent": {"name": "Haugen", "rating": 1950, "federation": "NOR"}},
    {"round": 3, "result": "draw", "opponent": {"name": "Petrov", "rating": 2562, "titles": ["GM"], "federation": "BUL"}},
    {"round": 4, "result": "forfeit_win", "opponent": {"name": "Moreau", "rating": 2590, "titles": ["GM"], "federation": "FRA"}},
    {"round": 5, "result": "win", "opponent": {"name": "Berg", "rating": 2410, "titles": ["IM", "WGM"], "federation": "SWE"}},
    {"round": 6, "result": "win", "opponent": {"name": "Dahl", "rating": 2335, "titles": ["FM"], "federation": "NOR"}},
    {"round": 7, "result": "draw", "opponent": {"name": "Kovacs", "rating": 2548, "titles": ["GM"], "federation": "HUN"}},
    {"round": 8, "result": "win", "opponent": {"name": "Nielsen", "rating": 2455, "titles": ["IM"], "federation": "DEN"}},
    {"round": 9, "result": "loss", "opponent": {"name": "Rao", "rating": 2620, "titles": ["GM"], "federation": "IND"}},
    {"round": 10, "result": "draw", "opponent": {"name": "Virtanen", "rating": 2440, "titles": ["IM"], "federation": "FIN"}},
    {"round": 11, "result": "win", "opponent": {"name": "Weber", "rating": 2505, "titles": ["GM"], "federation": "GER"}}
  ]
}
