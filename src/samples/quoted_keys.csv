"u60";"0;
b"
u26;"1;
b"
"u39";n002
u5;"""3"
"u74";n004
u133;"5;
b"
"u44";"6;
b"
"u54";"""7"
u66;n008
u42;"9;
b"
"u95";"""10"
u86;"""11"
"u63";n012
u121;n013
u140;n014
u74;"""15"
u49;"16;
b"
u73;"17;
b"
"u41";"18;
b"
"u66";n019
u11;"""20"
u71;"""21"
"u87";"""22"
"u50";"23;
b"
u51;"24;
b"
u47;"25;
b"
"u82";"26;
b"
"u25";"""27"
u58;"""28"
"u60";"29;
b"
u45;"30;
b"
"u6";"31;
b"
u21;"""32"
"u83";"33;
b"
u73;n034
"u105";"35;
b"
u49;"36;
b"
u34;"37;
b"
u40;"""38"
u2;n039
"u116";"40;
b"
u92;"""41"
u24;n042
"u108";n043
"u15";n044
"u43";"""45"
u10;"""46"
u63;n047
u31;"48;
b"
u51;n049
u61;"50;
b"
"u125";n051
u107;n052
"u109";"53;
b"
"u48";n054
u65;n055
"u134";n056
u106;n057
"u83";"58;
b"
"u144";"""59"
"u103";"60;
b"
"u99";"61;
b"
"u53";"62;
b"
u75;"""63"
u80;"""64"
u55;"65;
b"
u100;n066
"u71";n067
"u101";"68;
b"
"u15";"""69"
u118;"""70"
u103;n071
"u0";n072
u3;n073
u101;n074
"u140";n075
u41;"""76"
u120;n077
"u20";"""78"
u28;"""79"
"u65";n080
"u92";"""81"
u2;"82;
b"
"u19";"""83"
u116;n084
u79;n085
u124;n086
"u19";"""87"
u93;"88;
b"
"u113";"""89"
u50;"90;
b"
"u108";"""91"
u42;n092
"u45";"93;
b"
u126;"94;
b"
"u138";"""95"
"u43";"""96"
"u79";"""97"
u28;"""98"
"u123";"""99"
u62;"100;
b"
"u91";n101
"u0";"""102"
u80;"""103"
u78;"""104"
u113;n105
u64;"""106"
"u87";"107;
b"
"u21";"""108"
u45;"109;
b"
u50;"""110"
"u23";"111;
b"
u45;"""112"
u95;n113
"u76";"""114"
"u5";"115;
b"
"u25";n116
u149;"""117"
"u146";n118
u44;"""119"
u56;"""120"
"u103";"121;
b"
u56;"122;
b"
u58;"""123"
u135;"124;
b"
u129;"125;
b"
u72;"126;
b"
u3;n127
u138;"""128"
u143;"129;
b"
"u99";n130
"u130";"131;
b"
u88;n132
u66;n133
"u122";n134
"u61";"135;
b"
"u33";n136
u101;n137
"u134";n138
"u24";n139
"u81";n140
"u69";"""141"
"u73";"""142"
u38;n143
u20;"""144"
"u0";"""145"
"u105";n146
u76;"""147"
u17;n148
u41;"""149"
u100;"150;
b"
"u84";"151;
b"
u15;n152
"u71";"153;
b"
"u39";n154
"u29";n155
"u59";"156;
b"
"u136";"157;
b"
u97;n158
"u135";n159
u121;"160;
b"
"u105";"""161"
u54;"""162"
u78;"""163"
"u86";n164
"u80";"""165"
u9;"""166"
u121;n167
"u45";"168;
b"
"u132";n169
"u51";"170;
b"
u35;n171
"u129";n172
u57;"""173"
"u4";n174
"u122";n175
"u92";"""176"
u88;"177;
b"
"u103";n178
u105;n179
u130;"""180"
"u72";"""181"
u111;n182
"u54";"183;
b"
u111;"184;
b"
u104;"185;
b"
u53;"186;
b"
"u130";n187
u103;"""188"
"u73";"""189"
"u80";n190
"u23";"191;
b"
u55;n192
"u87";"193;
b"
"u145";n194
"u23";"""195"
"u24";"196;
b"
"u75";"""197"
"u19";"""198"
"u6";"""199"
u52;n200
u83;"""201"
"u93";n202
"u55";n203
"u41";"""204"
u67;n205
"u51";"206;
b"
u122;"""207"
u82;"208;
b"
"u103";n209
"u46";"210;
b"
u56;n211
"u93";"""212"
u88;"213;
b"
"u137";n214
u48;n215
"u136";n216
"u6";n217
u75;"""218"
"u127";"219;
b"
"u100";n220
u96;"221;
b"
"u91";"222;
b"
u34;n223
"u107";n224
u84;"""225"
"u142";n226
"u123";"""227"
"u134";n228
u61;"""229"
"u5";"230;
b"
"u111";"""231"
"u35";n232
u46;n233
u111;"""234"
"u95";"""235"
u88;"236;
b"
"u85";"""237"
u38;"""238"
u50;"239;
b"
"u30";"""240"
"u50";n241
"u141";"""242"
u13;n243
"u12";"""244"
u45;"""245"
u14;"246;
b"
"u71";"""247"
u120;"""248"
"u15";"249;
b"
"u106";n250
u88;n251
u51;"""252"
u20;n253
"u72";"""254"
"u50";n255
"u20";n256
u0;"""257"
u132;n258
u23;"""259"
"u43";"""260"
"u140";"""261"
"u15";n262
"u111";n263
u132;"""264"
u86;n265
"u149";"""266"
"u18";n267
u11;"""268"
u108;"""269"
"u91";"""270"
u92;n271
"u115";"272;
b"
"u148";"""273"
"u142";"274;
b"
u146;"275;
b"
u41;n276
u80;"277;
b"
u53;"""278"
u74;"279;
b"
u42;n280
u59;"""281"
"u49";"282;
b"
u24;n283
"u133";n284
"u0";n285
u62;"""286"
u100;n287
u113;"288;
b"
"u129";"289;
b"
"u11";n290
u14;n291
"u100";"292;
b"
"u11";"293;
b"
u87;"""294"
"u33";"295;
b"
"u93";"296;
b"
"u146";"297;
b"
u90;"""298"
u23;n299
u22;"300;
b"
"u134";n301
u23;n302
"u32";"303;
b"
u112;"304;
b"
u81;"""305"
u79;"""306"
u26;"307;
b"
"u130";"""308"
u124;"""309"
"u94";"""310"
u41;"311;
b"
u31;"""312"
"u9";"""313"
u47;n314
u132;"315;
b"
u112;"""316"
u31;n317
u110;"318;
b"
"u71";n319
u85;n320
u67;"""321"
u34;"322;
b"
u122;"""323"
"u130";"""324"
u111;"""325"
"u47";n326
u117;n327
"u11";n328
"u87";"329;
b"
u83;"""330"
u59;n331
"u16";"332;
b"
"u28";n333
"u121";"""334"
"u41";n335
"u1";"""336"
"u48";n337
u128;"338;
b"
u89;"""339"
"u103";"""340"
"u86";"""341"
u64;n342
u14;"""343"
u14;n344
"u52";n345
u125;"346;
b"
"u17";n347
u114;"""348"
"u96";n349
"u36";n350
u116;"351;
b"
u93;n352
u64;"""353"
u1;"354;
b"
u144;"""355"
"u73";n356
"u131";n357
"u99";"""358"
"u47";"""359"
"u18";"360;
b"
"u7";"""361"
"u117";"""362"
"u135";"363;
b"
"u67";n364
u29;"""365"
u102;"""366"
"u69";n367
u102;"""368"
u41;"""369"
"u87";"370;
b"
"u62";n371
"u85";n372
u48;"""373"
"u82";"""374"
u43;"""375"
u131;"""376"
u115;"377;
b"
u19;"378;
b"
u69;n379
u28;"""380"
u112;"""381"
"u117";"382;
b"
"u95";"""383"
"u77";n384
"u98";"""385"
u98;n386
u8;n387
u62;"""388"
"u42";"389;
b"
u117;"390;
b"
u69;"391;
b"
"u53";"""392"
"u146";"""393"
"u48";"""394"
u126;"395;
b"
"u14";"396;
b"
u13;"397;
b"
"u95";"398;
b"
u112;"399;
b"
"u147";"400;
b"
"u32";"401;
b"
u104;n402
u113;"403;
b"
"u144";n404
u37;"""405"
"u131";n406
"u126";"""407"
"u71";n408
u110;"409;
b"
"u127";n410
"u27";"411;
b"
u70;n412
u83;"""413"
"u112";n414
u87;"415;
b"
u66;"416;
b"
"u15";"417;
b"
"u67";n418
"u146";n419
u126;"420;
b"
u31;"421;
b"
u119;"""422"
u41;"""423"
u44;"424;
b"
"u71";"425;
b"
"u132";"426;
b"
u136;"427;
b"
u136;"""428"
"u85";"429;
b"
u118;"""430"
"u88";n431
u59;"""432"
u19;"433;
b"
u114;"""434"
"u106";"""435"
"u102";"436;
b"
u72;"""437"
u35;"438;
b"
"u54";"439;
b"
u25;"""440"
"u40";"441;
b"
"u4";"442;
b"
u101;"443;
b"
"u35";"""444"
"u130";"445;
b"
"u94";"""446"
u88;n447
"u91";"""448"
u119;"""449"
"u124";n450
u81;n451
u139;"452;
b"
"u146";n453
u57;n454
"u104";"""455"
u7;n456
"u139";"""457"
"u85";"""458"
u58;"""459"
"u109";n460
u88;n461
"u112";"""462"
"u73";"""463"
"u43";"""464"
"u80";n465
"u34";"""466"
"u18";"""467"
"u67";n468
u86;"""469"
u69;"470;
b"
"u38";"""471"
u80;"""472"
u64;n473
"u133";"""474"
u113;n475
u134;n476
"u66";"""477"
u137;"""478"
u17;"479;
b"
u119;"""480"
u125;"""481"
"u11";"""482"
"u148";"483;
b"
u148;"""484"
u90;"""485"
u8;n486
"u107";"""487"
u107;n488
u54;"489;
b"
u62;n490
"u46";"""491"
u19;n492
"u103";n493
"u58";"""494"
"u43";n495
"u68";"""496"
"u67";"497;
b"
"u20";"498;
b"
u100;"499;
b"
u133;n500
u18;"501;
b"
u116;"""502"
u70;"""503"
"u91";"504;
b"
u48;n505
"u141";"506;
b"
u82;n507
u94;n508
"u66";"509;
b"
"u6";"""510"
"u60";"""511"
u89;"""512"
"u101";"""513"
"u79";n514
"u16";"515;
b"
"u50";n516
u29;"517;
b"
"u32";n518
"u130";"519;
b"
u146;"520;
b"
u5;"521;
b"
u55;"522;
b"
u34;n523
"u77";n524
"u60";"525;
b"
u101;"""526"
"u69";n527
"u80";"528;
b"
"u145";"529;
b"
u116;"530;
b"
"u131";"""531"
u100;"""532"
u111;"533;
b"
u17;"534;
b"
"u6";n535
u126;"536;
b"
u33;n537
u74;"538;
b"
"u139";n539
"u98";n540
"u89";"""541"
u62;n542
u34;"""543"
u107;n544
"u26";n545
"u29";"546;
b"
"u21";n547
u76;n548
u33;"""549"
u40;n550
u144;"""551"
u73;n552
"u125";"""553"
u99;"""554"
"u3";"555;
b"
u69;"""556"
"u44";n557
u16;n558
"u130";"559;
b"
"u136";"560;
b"
u113;"""561"
"u75";"562;
b"
u33;"""563"
"u113";"""564"
"u47";n565
"u100";"566;
b"
u65;n567
u14;"568;
b"
"u0";"569;
b"
u121;"""570"
u145;n571
"u144";"572;
b"
u39;"""573"
u128;"574;
b"
u126;"575;
b"
"u106";"""576"
"u43";n577
"u114";"578;
b"
u148;n579
u131;n580
u135;"""581"
"u109";"""582"
u96;"""583"
"u36";"584;
b"
"u134";n585
u24;"586;
b"
u13;"""587"
u15;"588;
b"
u134;"589;
b"
u142;n590
"u30";n591
u60;"""592"
"u54";"593;
b"
"u133";"594;
b"
u65;n595
"u13";"""596"
"u143";"""597"
"u8";n598
"u82";"""599"
"u9";"""600"
"u87";"""601"
u41;"602;
b"
"u72";"603;
b"
u116;"""604"
u47;"605;
b"
"u94";n606
"u61";"607;
b"
"u19";n608
"u20";"""609"
u38;"610;
b"
"u90";"""611"
"u139";"612;
b"
u9;n613
u82;"614;
b"
"u14";"""615"
"u102";n616
"u136";"617;
b"
"u53";n618
"u49";"619;
b"
u3;"620;
b"
u71;"621;
b"
u6;"622;
b"
"u129";"623;
b"
"u49";n624
u96;n625
u132;"""626"
u118;n627
"u110";n628
"u70";"629;
b"
u16;n630
"u133";n631
u93;"632;
b"
"u133";"""633"
u75;"634;
b"
u64;n635
"u145";"""636"
"u129";"""637"
u59;n638
u36;"""639"
u36;n640
u16;n641
"u44";n642
"u100";"""643"
"u52";"""644"
"u54";"645;
b"
"u83";"646;
b"
u135;"""647"
u30;n648
u38;n649
u144;n650
u148;"""651"
u23;"652;
b"
"u108";n653
u61;"654;
b"
u98;n655
"u149";"656;
b"
u102;n657
u46;"658;
b"
u139;"659;
b"
"u46";n660
"u122";"661;
b"
"u1";n662
u33;"663;
b"
"u79";"""664"
u119;"""665"
u40;"""666"
"u147";"667;
b"
"u129";"""668"
u54;"669;
b"
"u41";"""670"
"u135";"""671"
"u81";"""672"
u17;"""673"
"u82";"""674"
u63;"675;
b"
u106;n676
"u141";"""677"
"u46";"""678"
u46;"679;
b"
u1;"680;
b"
"u142";"681;
b"
u39;n682
"u34";n683
"u19";"684;
b"
"u140";"685;
b"
"u26";"""686"
u59;n687
"u50";n688
"u13";"689;
b"
"u86";"""690"
u111;"""691"
u142;n692
u45;"693;
b"
u15;"694;
b"
"u86";"695;
b"
u118;"""696"
"u59";"697;
b"
"u3";"698;
b"
"u121";"""699"
u90;n700
u111;"701;
b"
"u70";n702
"u135";"703;
b"
"u115";n704
u75;"705;
b"
u123;"""706"
u104;"707;
b"
u78;n708
"u114";"709;
b"
"u12";"710;
b"
"u87";"""711"
u129;"712;
b"
u117;"""713"
"u48";"""714"
u55;"715;
b"
"u69";n716
"u16";n717
"u88";n718
u70;"""719"
"u56";"""720"
"u148";"721;
b"
"u61";"""722"
u11;n723
"u136";"724;
b"
u66;"""725"
"u16";n726
u81;"""727"
u69;"""728"
"u103";"""729"
"u113";"""730"
"u79";"""731"
u100;"""732"
"u13";"733;
b"
u107;"""734"
u121;"735;
b"
"u23";"""736"
"u112";"737;
b"
"u82";"""738"
"u149";"""739"
u145;"740;
b"
"u91";n741
"u35";"742;
b"
"u90";n743
"u84";"""744"
"u15";n745
"u109";"""746"
u126;"747;
b"
"u11";"""748"
"u24";"""749"
u50;"750;
b"
u12;"""751"
"u22";"""752"
u125;n753
"u37";"""754"
"u3";n755
u83;"756;
b"
"u14";n757
u120;"758;
b"
u2;"""759"
u9;n760
"u47";n761
"u55";"""762"
"u129";n763
u49;n764
"u83";"""765"
u25;n766
u66;n767
u42;n768
u87;"""769"
"u20";"770;
b"
"u26";"""771"
"u138";"772;
b"
"u23";"""773"
"u97";"""774"
"u98";n775
"u69";"776;
b"
"u149";"777;
b"
u101;"778;
b"
u31;"779;
b"
u144;n780
u47;"""781"
"u59";n782
"u47";"""783"
"u6";n784
"u27";"785;
b"
"u141";"786;
b"
"u75";n787
u67;"788;
b"
u117;"""789"
u123;"""790"
"u31";n791
u67;n792
"u136";"793;
b"
u143;"794;
b"
u82;"795;
b"
"u78";n796
u66;n797
"u110";n798
"u9";n799
