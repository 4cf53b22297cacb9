012 Fjord Masters
001    1 m GM Li, Wei                           2590 CHN                         5.0         10 b =     3 b =     5 b =     7 b =     9 b =     2 w 0     4 w 1     6 w 1     8 w =
001    2 m GM Weber, Jan                        2560 GER                         6.0          9 w =    10 w 1     4 b =     6 b 1     8 b 1     1 b 1     3 w 0     5 w =     7 w =
001    3 m GM Li, Wei                           2530 CHN                         6.0          8 w 1     1 w =    10 b 1     5 b =     7 b =     9 b =     2 b 1     4 w 0     6 w 1
001    4 m IM Solberg, Per                      2470 NOR                         7.0          7 w =     9 w 1     2 w =    10 w 1     6 b 1     8 b 1     1 b 0     3 b 1     5 w 1
001    5 m IM Nielsen, Bo                       2440 DEN                         3.5          6 w 0     8 w 0     1 w =     3 w =    10 b =     7 b =     9 b 1     2 b =     4 b 0
001    6 wWGM Berg, Eva                         2400 SWE                         3.0          5 b 1     7 w 0     9 w 1     2 w 0     4 w 0    10 w 1     8 b 0     1 b 0     3 b 0
001    7 m FM Dahl, Ola                         2370 NOR                         6.0          4 b =     6 b 1     8 w =     1 w =     3 w =     5 w =    10 b 1     9 b 1     2 b =
001    8 wWFM Sæther, Åse                       2290 NOR                         5.0          3 b 0     5 b 1     7 b =     9 w 1     2 w 0     4 w 0     6 w 1    10 w 1     1 b =
001    9 m    Lind, Aki                         2210 FIN                         2.0          2 b =     4 b 0     6 b 0     8 b 0     1 w =     3 w =     5 w 0     7 w 0    10 b =
001   10 m    Haugen, Tor                            NOR                         1.5          1 w =     2 b 0     3 w 0     4 b 0     5 w =     6 b 0     7 w 0     8 b 0     9 w =
