# 2 x 2 x 2 orthorhombic cells of ice Ih: 64 molecules, periodic along all three axes.
bond O1 O2
bond O1 O12 0 0 -1
bond O1 O16 0 0 -1
bond O1 O48 -1 0 -1
bond O2 O3
bond O2 O7
bond O2 O39 -1 0 0
bond O3 O4
bond O3 O6
bond O3 O38 -1 0 0
bond O4 O9
bond O4 O13
bond O4 O45 -1 0 0
bond O5 O6
bond O5 O12 0 0 -1
bond O5 O32 0 0 -1
bond O5 O44 0 0 -1
bond O6 O23
bond O6 O35
bond O7 O8
bond O7 O22 0 -1 0
bond O7 O34
bond O8 O9
bond O8 O29 0 -1 0
bond O8 O41
bond O9 O10
bond O9 O40 -1 0 0
bond O10 O11
bond O10 O15
bond O10 O47 -1 0 0
bond O11 O12
bond O11 O14
bond O11 O46 -1 0 0
bond O12 O37 -1 0 1
bond O13 O14
bond O13 O24
bond O13 O36
bond O14 O31
bond O14 O43
bond O15 O16
bond O15 O30 0 -1 0
bond O15 O42
bond O16 O21 0 -1 1
bond O16 O33 0 0 1
bond O17 O18
bond O17 O28 0 0 -1
bond O17 O32 0 0 -1
bond O17 O64 -1 0 -1
bond O18 O19
bond O18 O23
bond O18 O55 -1 0 0
bond O19 O20
bond O19 O22
bond O19 O54 -1 0 0
bond O20 O25
bond O20 O29
bond O20 O61 -1 0 0
bond O21 O22
bond O21 O28 0 0 -1
bond O21 O60 0 0 -1
bond O22 O51
bond O23 O24
bond O23 O50
bond O24 O25
bond O24 O57
bond O25 O26
bond O25 O56 -1 0 0
bond O26 O27
bond O26 O31
bond O26 O63 -1 0 0
bond O27 O28
bond O27 O30
bond O27 O62 -1 0 0
bond O28 O53 -1 0 1
bond O29 O30
bond O29 O52
bond O30 O59
bond O31 O32
bond O31 O58
bond O32 O49 0 0 1
bond O33 O34
bond O33 O44 0 0 -1
bond O33 O48 0 0 -1
bond O34 O35
bond O34 O39
bond O35 O36
bond O35 O38
bond O36 O41
bond O36 O45
bond O37 O38
bond O37 O44 0 0 -1
bond O37 O64 0 0 -1
bond O38 O55
bond O39 O40
bond O39 O54 0 -1 0
bond O40 O41
bond O40 O61 0 -1 0
bond O41 O42
bond O42 O43
bond O42 O47
bond O43 O44
bond O43 O46
bond O45 O46
bond O45 O56
bond O46 O63
bond O47 O48
bond O47 O62 0 -1 0
bond O48 O53 0 -1 1
bond O49 O50
bond O49 O60 0 0 -1
bond O49 O64 0 0 -1
bond O50 O51
bond O50 O55
bond O51 O52
bond O51 O54
bond O52 O57
bond O52 O61
bond O53 O54
bond O53 O60 0 0 -1
bond O55 O56
bond O56 O57
bond O57 O58
bond O58 O59
bond O58 O63
bond O59 O60
bond O59 O62
bond O61 O62
bond O63 O64
