# The cell of examples/ice-ih-80.txt, with its oxygens and bonds listed in another order.
bond O1 O11
bond O2 O12
bond O3 O13
bond O4 O14
bond O5 O15
bond O6 O16
bond O7 O17
bond O8 O18
bond O9 O19
bond O10 O20
bond O11 O21
bond O12 O21
bond O16 O21 0 1 0
bond O12 O22
bond O13 O22
bond O17 O22 0 1 0
bond O13 O23
bond O14 O23
bond O18 O23 0 1 0
bond O14 O24
bond O15 O24
bond O19 O24 0 1 0
bond O11 O25 -1 0 0
bond O15 O25
bond O20 O25 0 1 0
bond O11 O26
bond O16 O26
bond O20 O26 1 0 0
bond O12 O27
bond O16 O27
bond O17 O27
bond O13 O28
bond O17 O28
bond O18 O28
bond O14 O29
bond O18 O29
bond O19 O29
bond O15 O30
bond O19 O30
bond O20 O30
bond O21 O31
bond O22 O32
bond O23 O33
bond O24 O34
bond O25 O35
bond O26 O36
bond O27 O37
bond O28 O38
bond O29 O39
bond O30 O40
bond O31 O41
bond O35 O41 1 0 0
bond O36 O41
bond O31 O42
bond O32 O42
bond O37 O42
bond O32 O43
bond O33 O43
bond O38 O43
bond O33 O44
bond O34 O44
bond O39 O44
bond O34 O45
bond O35 O45
bond O40 O45
bond O31 O46 0 -1 0
bond O36 O46
bond O37 O46
bond O32 O47 0 -1 0
bond O37 O47
bond O38 O47
bond O33 O48 0 -1 0
bond O38 O48
bond O39 O48
bond O34 O49 0 -1 0
bond O39 O49
bond O40 O49
bond O35 O50 0 -1 0
bond O36 O50 -1 0 0
bond O40 O50
bond O41 O51
bond O42 O52
bond O43 O53
bond O44 O54
bond O45 O55
bond O46 O56
bond O47 O57
bond O48 O58
bond O49 O59
bond O50 O60
bond O51 O61
bond O52 O61
bond O56 O61 0 1 0
bond O52 O62
bond O53 O62
bond O57 O62 0 1 0
bond O53 O63
bond O54 O63
bond O58 O63 0 1 0
bond O54 O64
bond O55 O64
bond O59 O64 0 1 0
bond O51 O65 -1 0 0
bond O55 O65
bond O60 O65 0 1 0
bond O51 O66
bond O56 O66
bond O60 O66 1 0 0
bond O52 O67
bond O56 O67
bond O57 O67
bond O53 O68
bond O57 O68
bond O58 O68
bond O54 O69
bond O58 O69
bond O59 O69
bond O55 O70
bond O59 O70
bond O60 O70
bond O1 O71 0 0 -1
bond O2 O71 0 0 -1
bond O6 O71 0 1 -1
bond O61 O71
bond O2 O72 0 0 -1
bond O3 O72 0 0 -1
bond O7 O72 0 1 -1
bond O62 O72
bond O3 O73 0 0 -1
bond O4 O73 0 0 -1
bond O8 O73 0 1 -1
bond O63 O73
bond O4 O74 0 0 -1
bond O5 O74 0 0 -1
bond O9 O74 0 1 -1
bond O64 O74
bond O1 O75 -1 0 -1
bond O5 O75 0 0 -1
bond O10 O75 0 1 -1
bond O65 O75
bond O1 O76 0 0 -1
bond O6 O76 0 0 -1
bond O10 O76 1 0 -1
bond O66 O76
bond O2 O77 0 0 -1
bond O6 O77 0 0 -1
bond O7 O77 0 0 -1
bond O67 O77
bond O3 O78 0 0 -1
bond O7 O78 0 0 -1
bond O8 O78 0 0 -1
bond O68 O78
bond O4 O79 0 0 -1
bond O8 O79 0 0 -1
bond O9 O79 0 0 -1
bond O69 O79
bond O5 O80 0 0 -1
bond O9 O80 0 0 -1
bond O10 O80 0 0 -1
bond O70 O80
