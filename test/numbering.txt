# Ice Ic, 8 molecules
Arrangement 45: 0 defects
    O1<-O5 O1<-O6[0,-1,-1] O1->O7[-1,0,-1] O1->O8[-1,-1,0] O2<-O5 O2->O6 O2->O7[-1,0,0]
    O2<-O8[-1,0,0] O3->O5 O3->O6[0,-1,0] O3<-O7 O3<-O8[0,-1,0] O4->O5 O4<-O6[0,0,-1] O4<-O7[0,0,-1]
    O4->O8

Arrangement 91: 2 defects (O5 keeps 0, O4 keeps 4)
    O1->O5 O1->O6[0,-1,-1] O1<-O7[-1,0,-1] O1<-O8[-1,-1,0] O2->O5 O2<-O6 O2->O7[-1,0,0]
    O2<-O8[-1,0,0] O3->O5 O3<-O6[0,-1,0] O3<-O7 O3->O8[0,-1,0] O4->O5 O4->O6[0,0,-1] O4->O7[0,0,-1]
    O4->O8

Arrangement 2000: 2 defects (O7 keeps 1, O8 keeps 3)
    O1<-O5 O1->O6[0,-1,-1] O1->O7[-1,0,-1] O1<-O8[-1,-1,0] O2->O5 O2<-O6 O2<-O7[-1,0,0]
    O2->O8[-1,0,0] O3->O5 O3<-O6[0,-1,0] O3->O7 O3<-O8[0,-1,0] O4<-O5 O4->O6[0,0,-1] O4->O7[0,0,-1]
    O4<-O8
# Ice Ih, 64 molecules
Arrangement 1: 0 defects
    O1->O2 O1->O12[0,0,-1] O1<-O16[0,0,-1] O1<-O48[-1,0,-1] O2<-O3 O2->O7 O2->O39[-1,0,0] O3->O4
    O3<-O6 O3<-O38[-1,0,0] O4<-O9 O4->O13 O4->O45[-1,0,0] O5->O6 O5<-O12[0,0,-1] O5->O32[0,0,-1]
    O5<-O44[0,0,-1] O6->O23 O6<-O35 O7->O8 O7->O22[0,-1,0] O7<-O34 O8->O9 O8<-O29[0,-1,0] O8->O41
    O9->O10 O9<-O40[-1,0,0] O10->O11 O10->O15 O10<-O47[-1,0,0] O11->O12 O11->O14 O11<-O46[-1,0,0]
    O12->O37[-1,0,1] O13->O14 O13->O24 O13<-O36 O14->O31 O14->O43 O15->O16 O15->O30[0,-1,0] O15<-O42
    O16<-O21[0,-1,1] O16->O33[0,0,1] O17->O18 O17->O28[0,0,-1] O17<-O32[0,0,-1] O17<-O64[-1,0,-1]
    O18<-O19 O18->O23 O18->O55[-1,0,0] O19->O20 O19<-O22 O19<-O54[-1,0,0] O20->O25 O20->O29
    O20<-O61[-1,0,0] O21->O22 O21<-O28[0,0,-1] O21<-O60[0,0,-1] O22->O51 O23->O24 O23->O50 O24->O25
    O24->O57 O25->O26 O25->O56[-1,0,0] O26<-O27 O26->O31 O26->O63[-1,0,0] O27->O28 O27<-O30
    O27<-O62[-1,0,0] O28->O53[-1,0,1] O29->O30 O29<-O52 O30->O59 O31->O32 O31->O58 O32->O49[0,0,1]
    O33->O34 O33<-O44[0,0,-1] O33->O48[0,0,-1] O34->O35 O34<-O39 O35->O36 O35<-O38 O36<-O41 O36->O45
    O37->O38 O37->O44[0,0,-1] O37<-O64[0,0,-1] O38<-O55 O39->O40 O39<-O54[0,-1,0] O40->O41
    O40<-O61[0,-1,0] O41->O42 O42<-O43 O42->O47 O43->O44 O43<-O46 O45->O46 O45->O56 O46<-O63
    O47<-O48 O47->O62[0,-1,0] O48<-O53[0,-1,1] O49<-O50 O49->O60[0,0,-1] O49->O64[0,0,-1] O50->O51
    O50<-O55 O51->O52 O51->O54 O52<-O57 O52->O61 O53->O54 O53<-O60[0,0,-1] O55<-O56 O56->O57
    O57->O58 O58->O59 O58->O63 O59->O60 O59->O62 O61<-O62 O63->O64

Arrangement 1000000000000: 0 defects
    O1->O2 O1->O12[0,0,-1] O1<-O16[0,0,-1] O1<-O48[-1,0,-1] O2<-O3 O2->O7 O2->O39[-1,0,0] O3<-O4
    O3->O6 O3<-O38[-1,0,0] O4<-O9 O4<-O13 O4->O45[-1,0,0] O5->O6 O5<-O12[0,0,-1] O5<-O32[0,0,-1]
    O5->O44[0,0,-1] O6->O23 O6->O35 O7->O8 O7<-O22[0,-1,0] O7->O34 O8->O9 O8->O29[0,-1,0] O8<-O41
    O9<-O10 O9->O40[-1,0,0] O10<-O11 O10<-O15 O10->O47[-1,0,0] O11->O12 O11<-O14 O11<-O46[-1,0,0]
    O12->O37[-1,0,1] O13->O14 O13<-O24 O13<-O36 O14<-O31 O14->O43 O15<-O16 O15->O30[0,-1,0] O15<-O42
    O16<-O21[0,-1,1] O16<-O33[0,0,1] O17<-O18 O17<-O28[0,0,-1] O17->O32[0,0,-1] O17->O64[-1,0,-1]
    O18->O19 O18<-O23 O18<-O55[-1,0,0] O19<-O20 O19->O22 O19->O54[-1,0,0] O20<-O25 O20<-O29
    O20->O61[-1,0,0] O21->O22 O21<-O28[0,0,-1] O21<-O60[0,0,-1] O22->O51 O23->O24 O23<-O50 O24->O25
    O24<-O57 O25->O26 O25<-O56[-1,0,0] O26->O27 O26->O31 O26<-O63[-1,0,0] O27->O28 O27->O30
    O27<-O62[-1,0,0] O28<-O53[-1,0,1] O29<-O30 O29->O52 O30->O59 O31->O32 O31<-O58 O32->O49[0,0,1]
    O33<-O34 O33<-O44[0,0,-1] O33->O48[0,0,-1] O34->O35 O34<-O39 O35->O36 O35->O38 O36<-O41 O36->O45
    O37->O38 O37->O44[0,0,-1] O37<-O64[0,0,-1] O38->O55 O39->O40 O39<-O54[0,-1,0] O40->O41
    O40->O61[0,-1,0] O41<-O42 O42<-O43 O42<-O47 O43<-O44 O43->O46 O45->O46 O45->O56 O46->O63
    O47<-O48 O47->O62[0,-1,0] O48<-O53[0,-1,1] O49->O50 O49->O60[0,0,-1] O49<-O64[0,0,-1] O50<-O51
    O50->O55 O51<-O52 O51->O54 O52->O57 O52<-O61 O53<-O54 O53<-O60[0,0,-1] O55->O56 O56->O57
    O57->O58 O58<-O59 O58->O63 O59->O60 O59<-O62 O61->O62 O63->O64
# The dodecahedron, with pins and allowances
Arrangement 1: 0 defects
    a1->a2 a2->a3 a3->a4 a4->a5 a5->a1 a1->b1 a2<-b2 a3<-b3 a4->b4 a5->b5 b1->c1 b2->c2 b3<-c3
    b4->c4 b5->c5 c1->b2 c2->b3 c3<-b4 c4->b5 c5->b1 c1->d1 c2->d2 c3->d3 c4->d4 c5->d5 d1->d2
    d2->d3 d3->d4 d4->d5 d5->d1

Arrangement 3114978: 2 defects (d2 keeps 3, d4 keeps 0)
    a1->a2 a2->a3 a3->a4 a4->a5 a5<-a1 a1<-b1 a2->b2 a3<-b3 a4<-b4 a5->b5 b1->c1 b2<-c2 b3<-c3
    b4<-c4 b5->c5 c1->b2 c2<-b3 c3<-b4 c4<-b5 c5->b1 c1<-d1 c2<-d2 c3->d3 c4->d4 c5->d5 d1<-d2
    d2->d3 d3->d4 d4<-d5 d5->d1

Arrangement 6229956: 2 defects (b1 keeps 3, d2 keeps 0)
    a1->a2 a2->a3 a3->a4 a4->a5 a5->a1 a1<-b1 a2<-b2 a3<-b3 a4->b4 a5<-b5 b1->c1 b2->c2 b3<-c3
    b4<-c4 b5->c5 c1->b2 c2->b3 c3<-b4 c4->b5 c5<-b1 c1->d1 c2->d2 c3->d3 c4<-d4 c5->d5 d1->d2
    d2<-d3 d3->d4 d4->d5 d5->d1

Arrangement 9344934: 2 defects (d1 keeps 0, d5 keeps 3)
    a1->a2 a2->a3 a3->a4 a4->a5 a5->a1 a1<-b1 a2->b2 a3<-b3 a4<-b4 a5<-b5 b1->c1 b2<-c2 b3<-c3
    b4<-c4 b5<-c5 c1->b2 c2<-b3 c3->b4 c4<-b5 c5->b1 c1->d1 c2->d2 c3<-d3 c4<-d4 c5<-d5 d1<-d2
    d2->d3 d3<-d4 d4<-d5 d5->d1

Arrangement 12459912: 2 defects (a2 keeps 0, d1 keeps 2)
    a1->a2 a2<-a3 a3<-a4 a4<-a5 a5<-a1 a1<-b1 a2<-b2 a3<-b3 a4<-b4 a5<-b5 b1<-c1 b2<-c2 b3<-c3
    b4<-c4 b5<-c5 c1<-b2 c2<-b3 c3<-b4 c4<-b5 c5<-b1 c1<-d1 c2<-d2 c3<-d3 c4<-d4 c5<-d5 d1<-d2
    d2<-d3 d3<-d4 d4<-d5 d5<-d1
# Three pieces
Arrangement 123456789: 0 defects
    a->b b->c c->d d->a a->e O1->O5 O1<-O6[0,-1,-1] O1<-O7[-1,0,-1] O1->O8[-1,-1,0] O2<-O5 O2->O6
    O2->O7[-1,0,0] O2<-O8[-1,0,0] O3<-O5 O3->O6[0,-1,0] O3->O7 O3<-O8[0,-1,0] O4->O5 O4<-O6[0,0,-1]
    O4<-O7[0,0,-1] O4->O8 a1->a2 a2<-a3 a3<-a4 a4<-a5 a5<-a1 a1<-b1 a2->b2 a3<-b3 a4<-b4 a5<-b5
    b1->c1 b2->c2 b3<-c3 b4<-c4 b5<-c5 c1->b2 c2<-b3 c3<-b4 c4<-b5 c5->b1 c1->d1 c2->d2 c3->d3
    c4<-d4 c5<-d5 d1<-d2 d2<-d3 d3->d4 d4->d5 d5<-d1
# The checksum for a tube of 600 molecules
4099908887 98519
# Ice Ih, 80 molecules
Arrangement 1000000000000000: 0 defects
    O1->O2 O1<-O14[0,0,-1] O1->O80[-1,0,-1] O1<-O16[0,0,-1] O2<-O5 O2->O71[-1,0,0] O2->O7 O3->O4
    O3<-O14[0,0,-1] O3->O30[0,0,-1] O3<-O16[0,1,-1] O4->O5 O4<-O21 O4->O7[0,1,0] O5->O68[-1,0,0]
    O5<-O6 O6->O9 O6<-O75[-1,0,0] O6<-O11 O7->O18 O7->O8 O8<-O9 O8->O25 O8->O11[0,-1,0] O9<-O10
    O9->O72[-1,0,0] O10->O13 O10<-O79[-1,0,0] O10<-O15 O11->O12 O11<-O22 O12<-O13 O12->O29
    O12->O15[0,1,0] O13<-O76[-1,0,0] O13->O14 O14<-O67[-1,0,1] O15<-O26 O15->O16 O16<-O17[0,0,1]
    O17<-O18 O17->O30[0,0,-1] O17<-O32[0,0,-1] O18->O21 O18<-O23 O19<-O20 O19<-O30[0,0,-1]
    O19->O46[0,0,-1] O19->O32[0,1,-1] O20<-O21 O20<-O37 O20->O23[0,1,0] O21<-O22 O22<-O25 O22<-O27
    O23<-O34 O23->O24 O24->O25 O24<-O41 O24->O27[0,-1,0] O25->O26 O26<-O29 O26->O31 O27<-O28
    O27->O38 O28<-O29 O28->O45 O28<-O31[0,1,0] O29<-O30 O31<-O42 O31->O32 O32->O33[0,0,1] O33->O34
    O33->O46[0,0,-1] O33<-O48[0,0,-1] O34->O37 O34<-O39 O35->O36 O35<-O46[0,0,-1] O35->O62[0,0,-1]
    O35<-O48[0,1,-1] O36<-O37 O36->O53 O36->O39[0,1,0] O37<-O38 O38->O41 O38<-O43 O39->O50 O39<-O40
    O40<-O41 O40<-O57 O40->O43[0,-1,0] O41<-O42 O42<-O45 O42<-O47 O43->O44 O43<-O54 O44<-O45
    O44->O61 O44->O47[0,1,0] O45<-O46 O47<-O58 O47->O48 O48<-O49[0,0,1] O49<-O50 O49<-O62[0,0,-1]
    O49->O64[0,0,-1] O50<-O53 O50->O55 O51->O52 O51->O62[0,0,-1] O51<-O78[0,0,-1] O51<-O64[0,1,-1]
    O52->O53 O52->O69 O52<-O55[0,1,0] O53->O54 O54->O57 O54<-O59 O55->O66 O55<-O56 O56<-O57 O56->O73
    O56<-O59[0,-1,0] O57<-O58 O58<-O61 O58<-O63 O59<-O60 O59<-O70 O60<-O61 O60<-O77 O60->O63[0,1,0]
    O61<-O62 O63->O74 O63<-O64 O64<-O65[0,0,1] O65<-O66 O65->O78[0,0,-1] O65<-O80[0,0,-1] O66->O69
    O66<-O71 O67<-O68 O67<-O78[0,0,-1] O67->O80[0,1,-1] O68<-O69 O68->O71[0,1,0] O69->O70 O70<-O73
    O70->O75 O71->O72 O72->O73 O72->O75[0,-1,0] O73->O74 O74->O77 O74->O79 O75->O76 O76->O77
    O76<-O79[0,1,0] O77->O78 O79<-O80
# Ice Ih, 48 molecules, with a flux line
Arrangement 123456789: 0 defects, flux 0 0 0
    O1->O13 O2<-O14 O3->O15 O4->O16 O5<-O17 O6<-O18 O7->O19 O8->O20 O9<-O21 O10<-O22 O11<-O23
    O12->O24 O13->O25 O14<-O25 O22<-O25[0,1,0] O14->O26 O15<-O26 O23<-O26[0,1,0] O13<-O27[-1,0,0]
    O15->O27 O24->O27[0,1,0] O13->O28 O16<-O28 O18->O28[1,0,0] O14<-O29 O16->O29 O17<-O29 O15->O30
    O17->O30 O18<-O30 O16->O31 O19<-O31 O20<-O31 O17<-O32 O20->O32 O21->O32 O18<-O33
    O19->O33[-1,0,0] O21<-O33 O19->O34 O22->O34 O24<-O34[1,0,0] O20->O35 O22<-O35 O23->O35 O21<-O36
    O23<-O36 O24->O36 O1<-O37[0,0,-1] O2->O37[0,0,-1] O10->O37[0,1,-1] O25<-O37 O2<-O38[0,0,-1]
    O3->O38[0,0,-1] O11->O38[0,1,-1] O26<-O38 O1->O39[-1,0,-1] O3<-O39[0,0,-1] O12<-O39[0,1,-1]
    O27->O39 O1<-O40[0,0,-1] O4<-O40[0,0,-1] O6->O40[1,0,-1] O28->O40 O2->O41[0,0,-1]
    O4<-O41[0,0,-1] O5->O41[0,0,-1] O29<-O41 O3<-O42[0,0,-1] O5->O42[0,0,-1] O6<-O42[0,0,-1]
    O30->O42 O4->O43[0,0,-1] O7<-O43[0,0,-1] O8->O43[0,0,-1] O31<-O43 O5<-O44[0,0,-1]
    O8<-O44[0,0,-1] O9->O44[0,0,-1] O32->O44 O6->O45[0,0,-1] O7->O45[-1,0,-1] O9<-O45[0,0,-1]
    O33<-O45 O7<-O46[0,0,-1] O10<-O46[0,0,-1] O12->O46[1,0,-1] O34->O46 O8<-O47[0,0,-1]
    O10->O47[0,0,-1] O11<-O47[0,0,-1] O35->O47 O9->O48[0,0,-1] O11->O48[0,0,-1] O12<-O48[0,0,-1]
    O36<-O48
# Ice Ih, 80 molecules in another listing, and the checksum for its whole report
Arrangement 1234567890123456: 0 defects
    O1->O11 O2->O12 O3->O13 O4->O14 O5->O15 O6->O16 O7->O17 O8<-O18 O9<-O19 O10<-O20 O11<-O21
    O12->O21 O16->O21[0,1,0] O12->O22 O13<-O22 O17<-O22[0,1,0] O13->O23 O14<-O23 O18->O23[0,1,0]
    O14->O24 O15->O24 O19<-O24[0,1,0] O11->O25[-1,0,0] O15->O25 O20<-O25[0,1,0] O11->O26 O16<-O26
    O20->O26[1,0,0] O12<-O27 O16->O27 O17->O27 O13->O28 O17->O28 O18<-O28 O14->O29 O18<-O29 O19<-O29
    O15<-O30 O19->O30 O20<-O30 O21->O31 O22<-O32 O23->O33 O24->O34 O25->O35 O26->O36 O27->O37
    O28->O38 O29<-O39 O30<-O40 O31->O41 O35->O41[1,0,0] O36<-O41 O31->O42 O32<-O42 O37->O42 O32->O43
    O33->O43 O38<-O43 O33->O44 O34->O44 O39<-O44 O34<-O45 O35<-O45 O40->O45 O31<-O46[0,-1,0]
    O36->O46 O37<-O46 O32<-O47[0,-1,0] O37->O47 O38->O47 O33<-O48[0,-1,0] O38->O48 O39<-O48
    O34->O49[0,-1,0] O39->O49 O40<-O49 O35->O50[0,-1,0] O36->O50[-1,0,0] O40<-O50 O41->O51 O42->O52
    O43->O53 O44->O54 O45<-O55 O46<-O56 O47->O57 O48<-O58 O49->O59 O50->O60 O51<-O61 O52->O61
    O56->O61[0,1,0] O52->O62 O53<-O62 O57->O62[0,1,0] O53->O63 O54->O63 O58<-O63[0,1,0] O54->O64
    O55->O64 O59<-O64[0,1,0] O51->O65[-1,0,0] O55<-O65 O60->O65[0,1,0] O51->O66 O56<-O66
    O60->O66[1,0,0] O52<-O67 O56<-O67 O57->O67 O53->O68 O57<-O68 O58->O68 O54<-O69 O58<-O69 O59->O69
    O55<-O70 O59->O70 O60<-O70 O1<-O71[0,0,-1] O2->O71[0,0,-1] O6<-O71[0,1,-1] O61->O71
    O2<-O72[0,0,-1] O3->O72[0,0,-1] O7<-O72[0,1,-1] O62->O72 O3<-O73[0,0,-1] O4<-O73[0,0,-1]
    O8->O73[0,1,-1] O63->O73 O4<-O74[0,0,-1] O5<-O74[0,0,-1] O9->O74[0,1,-1] O64->O74
    O1<-O75[-1,0,-1] O5<-O75[0,0,-1] O10->O75[0,1,-1] O65->O75 O1->O76[0,0,-1] O6<-O76[0,0,-1]
    O10<-O76[1,0,-1] O66->O76 O2<-O77[0,0,-1] O6->O77[0,0,-1] O7->O77[0,0,-1] O67<-O77
    O3<-O78[0,0,-1] O7<-O78[0,0,-1] O8->O78[0,0,-1] O68->O78 O4->O79[0,0,-1] O8<-O79[0,0,-1]
    O9->O79[0,0,-1] O69<-O79 O5->O80[0,0,-1] O9<-O80[0,0,-1] O10->O80[0,0,-1] O70<-O80
1685554369 11566
