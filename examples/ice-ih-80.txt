# 5 x 1 x 2 orthorhombic cells of ice Ih: 80 molecules, periodic along all three axes.
bond O1 O2
bond O1 O14 0 0 -1
bond O1 O80 -1 0 -1
bond O1 O16 0 0 -1
bond O2 O5
bond O2 O71 -1 0 0
bond O2 O7
bond O3 O4
bond O3 O14 0 0 -1
bond O3 O30 0 0 -1
bond O3 O16 0 1 -1
bond O4 O5
bond O4 O21
bond O4 O7 0 1 0
bond O5 O68 -1 0 0
bond O5 O6
bond O6 O9
bond O6 O75 -1 0 0
bond O6 O11
bond O7 O18
bond O7 O8
bond O8 O9
bond O8 O25
bond O8 O11 0 -1 0
bond O9 O10
bond O9 O72 -1 0 0
bond O10 O13
bond O10 O79 -1 0 0
bond O10 O15
bond O11 O12
bond O11 O22
bond O12 O13
bond O12 O29
bond O12 O15 0 1 0
bond O13 O76 -1 0 0
bond O13 O14
bond O14 O67 -1 0 1
bond O15 O26
bond O15 O16
bond O16 O17 0 0 1
bond O17 O18
bond O17 O30 0 0 -1
bond O17 O32 0 0 -1
bond O18 O21
bond O18 O23
bond O19 O20
bond O19 O30 0 0 -1
bond O19 O46 0 0 -1
bond O19 O32 0 1 -1
bond O20 O21
bond O20 O37
bond O20 O23 0 1 0
bond O21 O22
bond O22 O25
bond O22 O27
bond O23 O34
bond O23 O24
bond O24 O25
bond O24 O41
bond O24 O27 0 -1 0
bond O25 O26
bond O26 O29
bond O26 O31
bond O27 O28
bond O27 O38
bond O28 O29
bond O28 O45
bond O28 O31 0 1 0
bond O29 O30
bond O31 O42
bond O31 O32
bond O32 O33 0 0 1
bond O33 O34
bond O33 O46 0 0 -1
bond O33 O48 0 0 -1
bond O34 O37
bond O34 O39
bond O35 O36
bond O35 O46 0 0 -1
bond O35 O62 0 0 -1
bond O35 O48 0 1 -1
bond O36 O37
bond O36 O53
bond O36 O39 0 1 0
bond O37 O38
bond O38 O41
bond O38 O43
bond O39 O50
bond O39 O40
bond O40 O41
bond O40 O57
bond O40 O43 0 -1 0
bond O41 O42
bond O42 O45
bond O42 O47
bond O43 O44
bond O43 O54
bond O44 O45
bond O44 O61
bond O44 O47 0 1 0
bond O45 O46
bond O47 O58
bond O47 O48
bond O48 O49 0 0 1
bond O49 O50
bond O49 O62 0 0 -1
bond O49 O64 0 0 -1
bond O50 O53
bond O50 O55
bond O51 O52
bond O51 O62 0 0 -1
bond O51 O78 0 0 -1
bond O51 O64 0 1 -1
bond O52 O53
bond O52 O69
bond O52 O55 0 1 0
bond O53 O54
bond O54 O57
bond O54 O59
bond O55 O66
bond O55 O56
bond O56 O57
bond O56 O73
bond O56 O59 0 -1 0
bond O57 O58
bond O58 O61
bond O58 O63
bond O59 O60
bond O59 O70
bond O60 O61
bond O60 O77
bond O60 O63 0 1 0
bond O61 O62
bond O63 O74
bond O63 O64
bond O64 O65 0 0 1
bond O65 O66
bond O65 O78 0 0 -1
bond O65 O80 0 0 -1
bond O66 O69
bond O66 O71
bond O67 O68
bond O67 O78 0 0 -1
bond O67 O80 0 1 -1
bond O68 O69
bond O68 O71 0 1 0
bond O69 O70
bond O70 O73
bond O70 O75
bond O71 O72
bond O72 O73
bond O72 O75 0 -1 0
bond O73 O74
bond O74 O77
bond O74 O79
bond O75 O76
bond O76 O77
bond O76 O79 0 1 0
bond O77 O78
bond O79 O80
