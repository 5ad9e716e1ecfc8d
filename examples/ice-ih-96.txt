# 6 x 1 x 2 orthorhombic cells of ice Ih: 96 molecules, periodic along all three axes.
bond O1 O13
bond O2 O14
bond O3 O15
bond O4 O16
bond O5 O17
bond O6 O18
bond O7 O19
bond O8 O20
bond O9 O21
bond O10 O22
bond O11 O23
bond O12 O24
bond O13 O25
bond O14 O25
bond O19 O25 0 1 0
bond O14 O26
bond O15 O26
bond O20 O26 0 1 0
bond O15 O27
bond O16 O27
bond O21 O27 0 1 0
bond O16 O28
bond O17 O28
bond O22 O28 0 1 0
bond O17 O29
bond O18 O29
bond O23 O29 0 1 0
bond O13 O30 -1 0 0
bond O18 O30
bond O24 O30 0 1 0
bond O13 O31
bond O19 O31
bond O24 O31 1 0 0
bond O14 O32
bond O19 O32
bond O20 O32
bond O15 O33
bond O20 O33
bond O21 O33
bond O16 O34
bond O21 O34
bond O22 O34
bond O17 O35
bond O22 O35
bond O23 O35
bond O18 O36
bond O23 O36
bond O24 O36
bond O25 O37
bond O26 O38
bond O27 O39
bond O28 O40
bond O29 O41
bond O30 O42
bond O31 O43
bond O32 O44
bond O33 O45
bond O34 O46
bond O35 O47
bond O36 O48
bond O37 O49
bond O42 O49 1 0 0
bond O43 O49
bond O37 O50
bond O38 O50
bond O44 O50
bond O38 O51
bond O39 O51
bond O45 O51
bond O39 O52
bond O40 O52
bond O46 O52
bond O40 O53
bond O41 O53
bond O47 O53
bond O41 O54
bond O42 O54
bond O48 O54
bond O37 O55 0 -1 0
bond O43 O55
bond O44 O55
bond O38 O56 0 -1 0
bond O44 O56
bond O45 O56
bond O39 O57 0 -1 0
bond O45 O57
bond O46 O57
bond O40 O58 0 -1 0
bond O46 O58
bond O47 O58
bond O41 O59 0 -1 0
bond O47 O59
bond O48 O59
bond O42 O60 0 -1 0
bond O43 O60 -1 0 0
bond O48 O60
bond O49 O61
bond O50 O62
bond O51 O63
bond O52 O64
bond O53 O65
bond O54 O66
bond O55 O67
bond O56 O68
bond O57 O69
bond O58 O70
bond O59 O71
bond O60 O72
bond O61 O73
bond O62 O73
bond O67 O73 0 1 0
bond O62 O74
bond O63 O74
bond O68 O74 0 1 0
bond O63 O75
bond O64 O75
bond O69 O75 0 1 0
bond O64 O76
bond O65 O76
bond O70 O76 0 1 0
bond O65 O77
bond O66 O77
bond O71 O77 0 1 0
bond O61 O78 -1 0 0
bond O66 O78
bond O72 O78 0 1 0
bond O61 O79
bond O67 O79
bond O72 O79 1 0 0
bond O62 O80
bond O67 O80
bond O68 O80
bond O63 O81
bond O68 O81
bond O69 O81
bond O64 O82
bond O69 O82
bond O70 O82
bond O65 O83
bond O70 O83
bond O71 O83
bond O66 O84
bond O71 O84
bond O72 O84
bond O1 O85 0 0 -1
bond O2 O85 0 0 -1
bond O7 O85 0 1 -1
bond O73 O85
bond O2 O86 0 0 -1
bond O3 O86 0 0 -1
bond O8 O86 0 1 -1
bond O74 O86
bond O3 O87 0 0 -1
bond O4 O87 0 0 -1
bond O9 O87 0 1 -1
bond O75 O87
bond O4 O88 0 0 -1
bond O5 O88 0 0 -1
bond O10 O88 0 1 -1
bond O76 O88
bond O5 O89 0 0 -1
bond O6 O89 0 0 -1
bond O11 O89 0 1 -1
bond O77 O89
bond O1 O90 -1 0 -1
bond O6 O90 0 0 -1
bond O12 O90 0 1 -1
bond O78 O90
bond O1 O91 0 0 -1
bond O7 O91 0 0 -1
bond O12 O91 1 0 -1
bond O79 O91
bond O2 O92 0 0 -1
bond O7 O92 0 0 -1
bond O8 O92 0 0 -1
bond O80 O92
bond O3 O93 0 0 -1
bond O8 O93 0 0 -1
bond O9 O93 0 0 -1
bond O81 O93
bond O4 O94 0 0 -1
bond O9 O94 0 0 -1
bond O10 O94 0 0 -1
bond O82 O94
bond O5 O95 0 0 -1
bond O10 O95 0 0 -1
bond O11 O95 0 0 -1
bond O83 O95
bond O6 O96 0 0 -1
bond O11 O96 0 0 -1
bond O12 O96 0 0 -1
bond O84 O96
