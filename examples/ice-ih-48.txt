# A cell of ice Ih with 48 molecules, periodic along all three axes.
bond O1 O13
bond O2 O14
bond O3 O15
bond O4 O16
bond O5 O17
bond O6 O18
bond O7 O19
bond O8 O20
bond O9 O21
bond O10 O22
bond O11 O23
bond O12 O24
bond O13 O25
bond O14 O25
bond O22 O25 0 1 0
bond O14 O26
bond O15 O26
bond O23 O26 0 1 0
bond O13 O27 -1 0 0
bond O15 O27
bond O24 O27 0 1 0
bond O13 O28
bond O16 O28
bond O18 O28 1 0 0
bond O14 O29
bond O16 O29
bond O17 O29
bond O15 O30
bond O17 O30
bond O18 O30
bond O16 O31
bond O19 O31
bond O20 O31
bond O17 O32
bond O20 O32
bond O21 O32
bond O18 O33
bond O19 O33 -1 0 0
bond O21 O33
bond O19 O34
bond O22 O34
bond O24 O34 1 0 0
bond O20 O35
bond O22 O35
bond O23 O35
bond O21 O36
bond O23 O36
bond O24 O36
bond O1 O37 0 0 -1
bond O2 O37 0 0 -1
bond O10 O37 0 1 -1
bond O25 O37
bond O2 O38 0 0 -1
bond O3 O38 0 0 -1
bond O11 O38 0 1 -1
bond O26 O38
bond O1 O39 -1 0 -1
bond O3 O39 0 0 -1
bond O12 O39 0 1 -1
bond O27 O39
bond O1 O40 0 0 -1
bond O4 O40 0 0 -1
bond O6 O40 1 0 -1
bond O28 O40
bond O2 O41 0 0 -1
bond O4 O41 0 0 -1
bond O5 O41 0 0 -1
bond O29 O41
bond O3 O42 0 0 -1
bond O5 O42 0 0 -1
bond O6 O42 0 0 -1
bond O30 O42
bond O4 O43 0 0 -1
bond O7 O43 0 0 -1
bond O8 O43 0 0 -1
bond O31 O43
bond O5 O44 0 0 -1
bond O8 O44 0 0 -1
bond O9 O44 0 0 -1
bond O32 O44
bond O6 O45 0 0 -1
bond O7 O45 -1 0 -1
bond O9 O45 0 0 -1
bond O33 O45
bond O7 O46 0 0 -1
bond O10 O46 0 0 -1
bond O12 O46 1 0 -1
bond O34 O46
bond O8 O47 0 0 -1
bond O10 O47 0 0 -1
bond O11 O47 0 0 -1
bond O35 O47
bond O9 O48 0 0 -1
bond O11 O48 0 0 -1
bond O12 O48 0 0 -1
bond O36 O48
