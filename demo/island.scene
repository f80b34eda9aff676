# The invented island of Skerrow. Distances are in meters, and heights in feet.
grid 0,0 240x176 250
step 100
ground 0

margin terrain 1000
clearance terrain 1000
top terrain sloped
margin mast 2000
clearance mast 1000
margin zone 1000
clearance zone 500

mast Harbor-Crane 27500,8500,420 margin=1200
mast Radio-Skerrow 33500,20500,3150
mast Wind-Farm-1 6000,36000,650
mast Wind-Farm-2 8500,38000,650
mast Wind-Farm-3 11500,39000,650
zone Gunnery-Range 5500 47000,39500 56500,40500 57000,30000 53500,28500 52500,35500 47500,35000
zone Bird-Reserve 1500 4000,4000 10000,3000 8500,8000 3500,9500

route Coastal 2000,20000,1500 13000,9000,2600 30000,3000,2000 44000,5000,2000 58000,18000,2500
route Northern-Arrival 20000,43000,6000 31000,33000,4800 29000,14000,2600 24000,9000,2000
route Overflight 1000,29000,7000 59000,24000,7000
route Range-Shortcut 38000,41000,4000 58500,33000,7500

terrain Hills-1 47170,6390,0 49500,6370,0 48610,7690,124
terrain Hills-2 47170,6390,0 48610,7690,124 45790,8440,0
terrain Hills-3 49500,6370,0 51400,6080,0 50570,8260,742
terrain Hills-4 49500,6370,0 50570,8260,742 48610,7690,124
terrain Hills-5 51400,6080,0 53770,5820,0 52370,8320,532
terrain Hills-6 51400,6080,0 52370,8320,532 50570,8260,742
terrain Hills-7 53770,5820,0 54320,7600,0 52370,8320,532
terrain Hills-8 10900,7620,0 11390,10170,82 9390,10040,0
terrain Hills-9 10900,7620,0 12360,8430,0 11390,10170,82
terrain Hills-10 12360,8430,0 13710,9670,156 11390,10170,82
terrain Hills-11 12360,8430,0 15060,8140,0 13710,9670,156
terrain Hills-12 15060,8140,0 15390,9690,196 13710,9670,156
terrain Hills-13 15060,8140,0 17070,8150,0 15390,9690,196
terrain Hills-14 17070,8150,0 18190,10010,150 15390,9690,196
terrain Hills-15 17070,8150,0 18960,8040,0 18190,10010,150
terrain Hills-16 18960,8040,0 20150,10100,36 18190,10010,150
terrain Hills-17 18960,8040,0 20820,7550,0 20150,10100,36
terrain Hills-18 20820,7550,0 22130,10110,0 20150,10100,36
terrain Hills-19 45790,8440,0 48610,7690,124 47010,9550,0
terrain Hills-20 48610,7690,124 49720,9940,528 47010,9550,0
terrain Hills-21 48610,7690,124 50570,8260,742 49720,9940,528
terrain Hills-22 50570,8260,742 51150,10240,620 49720,9940,528
terrain Hills-23 50570,8260,742 52370,8320,532 51150,10240,620
terrain Hills-24 52370,8320,532 53240,10170,182 51150,10240,620
terrain Hills-25 52370,8320,532 54320,7600,0 53240,10170,182
terrain Hills-26 54320,7600,0 55960,10160,0 53240,10170,182
terrain Hills-27 9390,10040,0 11390,10170,82 10450,12240,246
terrain Hills-28 9390,10040,0 10450,12240,246 8010,12330,0
terrain Hills-29 11390,10170,82 13710,9670,156 12740,12270,651
terrain Hills-30 11390,10170,82 12740,12270,651 10450,12240,246
terrain Hills-31 13710,9670,156 15390,9690,196 14640,12190,836
terrain Hills-32 13710,9670,156 14640,12190,836 12740,12270,651
terrain Hills-33 15390,9690,196 18190,10010,150 16910,12330,772
terrain Hills-34 15390,9690,196 16910,12330,772 14640,12190,836
terrain Hills-35 18190,10010,150 20150,10100,36 19240,12110,398
terrain Hills-36 18190,10010,150 19240,12110,398 16910,12330,772
terrain Hills-37 20150,10100,36 22130,10110,0 21050,11730,144
terrain Hills-38 20150,10100,36 21050,11730,144 19240,12110,398
terrain Hills-39 22130,10110,0 23780,10350,0 22970,12310,81
terrain Hills-40 22130,10110,0 22970,12310,81 21050,11730,144
terrain Hills-41 23780,10350,0 26050,10360,0 25210,12390,63
terrain Hills-42 23780,10350,0 25210,12390,63 22970,12310,81
terrain Hills-43 26050,10360,0 28280,10160,0 27280,11720,27
terrain Hills-44 26050,10360,0 27280,11720,27 25210,12390,63
terrain Hills-45 28280,10160,0 30540,9700,0 29500,11650,39
terrain Hills-46 28280,10160,0 29500,11650,39 27280,11720,27
terrain Hills-47 30540,9700,0 32810,9760,0 31820,11730,52
terrain Hills-48 30540,9700,0 31820,11730,52 29500,11650,39
terrain Hills-49 32810,9760,0 34670,9750,0 34010,12340,106
terrain Hills-50 32810,9760,0 34010,12340,106 31820,11730,52
terrain Hills-51 34670,9750,0 36520,10450,0 35470,11910,42
terrain Hills-52 34670,9750,0 35470,11910,42 34010,12340,106
terrain Hills-53 36520,10450,0 37820,11800,0 35470,11910,42
terrain Hills-54 47010,9550,0 49720,9940,528 48070,11970,0
terrain Hills-55 49720,9940,528 51150,10240,620 50780,12020,24
terrain Hills-56 49720,9940,528 50780,12020,24 48070,11970,0
terrain Hills-57 51150,10240,620 53240,10170,182 52460,11770,0
terrain Hills-58 51150,10240,620 52460,11770,0 50780,12020,24
terrain Hills-59 53240,10170,182 55960,10160,0 54530,11570,0
terrain Hills-60 53240,10170,182 54530,11570,0 52460,11770,0
terrain Hills-61 8010,12330,0 9090,13690,111 7740,14280,0
terrain Hills-62 8010,12330,0 10450,12240,246 9090,13690,111
terrain Hills-63 10450,12240,246 11320,14380,549 9090,13690,111
terrain Hills-64 10450,12240,246 12740,12270,651 11320,14380,549
terrain Hills-65 12740,12270,651 13810,14410,1029 11320,14380,549
terrain Hills-66 12740,12270,651 14640,12190,836 13810,14410,1029
terrain Hills-67 14640,12190,836 15580,14340,1121 13810,14410,1029
terrain Hills-68 14640,12190,836 16910,12330,772 15580,14340,1121
terrain Hills-69 16910,12330,772 18240,13930,782 15580,14340,1121
terrain Hills-70 16910,12330,772 19240,12110,398 18240,13930,782
terrain Hills-71 19240,12110,398 20380,14060,436 18240,13930,782
terrain Hills-72 19240,12110,398 21050,11730,144 20380,14060,436
terrain Hills-73 21050,11730,144 22360,13850,238 20380,14060,436
terrain Hills-74 21050,11730,144 22970,12310,81 22360,13850,238
terrain Hills-75 22970,12310,81 24320,14450,275 22360,13850,238
terrain Hills-76 22970,12310,81 25210,12390,63 24320,14450,275
terrain Hills-77 25210,12390,63 26080,13940,246 24320,14450,275
terrain Hills-78 25210,12390,63 27280,11720,27 26080,13940,246
terrain Hills-79 27280,11720,27 28370,13840,302 26080,13940,246
terrain Hills-80 27280,11720,27 29500,11650,39 28370,13840,302
terrain Hills-81 29500,11650,39 30410,14230,441 28370,13840,302
terrain Hills-82 29500,11650,39 31820,11730,52 30410,14230,441
terrain Hills-83 31820,11730,52 32900,14220,460 30410,14230,441
terrain Hills-84 31820,11730,52 34010,12340,106 32900,14220,460
terrain Hills-85 34010,12340,106 34770,14060,387 32900,14220,460
terrain Hills-86 34010,12340,106 35470,11910,42 34770,14060,387
terrain Hills-87 35470,11910,42 36940,14060,303 34770,14060,387
terrain Hills-88 35470,11910,42 37820,11800,0 36940,14060,303
terrain Hills-89 37820,11800,0 38800,13910,187 36940,14060,303
terrain Hills-90 37820,11800,0 40180,11990,0 38800,13910,187
terrain Hills-91 40180,11990,0 41060,14070,95 38800,13910,187
terrain Hills-92 40180,11990,0 42410,12340,0 41060,14070,95
terrain Hills-93 42410,12340,0 43350,13560,0 41060,14070,95
terrain Hills-94 48070,11970,0 50780,12020,24 49780,14260,0
terrain Hills-95 50780,12020,24 51780,14010,0 49780,14260,0
terrain Hills-96 50780,12020,24 52460,11770,0 51780,14010,0
terrain Hills-97 7740,14280,0 9090,13690,111 8760,16160,30
terrain Hills-98 7740,14280,0 8760,16160,30 6460,15830,0
terrain Hills-99 9090,13690,111 11320,14380,549 10820,15630,377
terrain Hills-100 9090,13690,111 10820,15630,377 8760,16160,30
terrain Hills-101 11320,14380,549 13810,14410,1029 12340,15850,644
terrain Hills-102 11320,14380,549 12340,15850,644 10820,15630,377
terrain Hills-103 13810,14410,1029 15580,14340,1121 14330,15930,914
terrain Hills-104 13810,14410,1029 14330,15930,914 12340,15850,644
terrain Hills-105 15580,14340,1121 18240,13930,782 16510,15610,973
terrain Hills-106 15580,14340,1121 16510,15610,973 14330,15930,914
terrain Hills-107 18240,13930,782 20380,14060,436 18650,16050,715
terrain Hills-108 18240,13930,782 18650,16050,715 16510,15610,973
terrain Hills-109 20380,14060,436 22360,13850,238 21290,16420,542
terrain Hills-110 20380,14060,436 21290,16420,542 18650,16050,715
terrain Hills-111 22360,13850,238 24320,14450,275 23440,16250,537
terrain Hills-112 22360,13850,238 23440,16250,537 21290,16420,542
terrain Hills-113 24320,14450,275 26080,13940,246 25430,15880,573
terrain Hills-114 24320,14450,275 25430,15880,573 23440,16250,537
terrain Hills-115 26080,13940,246 28370,13840,302 26870,16220,773
terrain Hills-116 26080,13940,246 26870,16220,773 25430,15880,573
terrain Hills-117 28370,13840,302 30410,14230,441 29260,15750,826
terrain Hills-118 28370,13840,302 29260,15750,826 26870,16220,773
terrain Hills-119 30410,14230,441 32900,14220,460 31170,15810,946
terrain Hills-120 30410,14230,441 31170,15810,946 29260,15750,826
terrain Hills-121 32900,14220,460 34770,14060,387 33190,15950,1019
terrain Hills-122 32900,14220,460 33190,15950,1019 31170,15810,946
terrain Hills-123 34770,14060,387 36940,14060,303 35350,15700,833
terrain Hills-124 34770,14060,387 35350,15700,833 33190,15950,1019
terrain Hills-125 36940,14060,303 38800,13910,187 37690,15620,613
terrain Hills-126 36940,14060,303 37690,15620,613 35350,15700,833
terrain Hills-127 38800,13910,187 41060,14070,95 40270,15910,413
terrain Hills-128 38800,13910,187 40270,15910,413 37690,15620,613
terrain Hills-129 41060,14070,95 43350,13560,0 42330,16350,269
terrain Hills-130 41060,14070,95 42330,16350,269 40270,15910,413
terrain Hills-131 43350,13560,0 45020,13780,0 44540,15770,49
terrain Hills-132 43350,13560,0 44540,15770,49 42330,16350,269
terrain Hills-133 45020,13780,0 47490,14130,0 45940,16380,7
terrain Hills-134 45020,13780,0 45940,16380,7 44540,15770,49
terrain Hills-135 47490,14130,0 48380,15710,0 45940,16380,7
terrain Hills-136 6460,15830,0 8760,16160,30 7380,17760,0
terrain Hills-137 8760,16160,30 9200,17870,0 7380,17760,0
terrain Hills-138 8760,16160,30 10820,15630,377 9200,17870,0
terrain Hills-139 10820,15630,377 11750,18050,256 9200,17870,0
terrain Hills-140 10820,15630,377 12340,15850,644 11750,18050,256
terrain Hills-141 12340,15850,644 13880,18420,463 11750,18050,256
terrain Hills-142 12340,15850,644 14330,15930,914 13880,18420,463
terrain Hills-143 14330,15930,914 15680,18060,648 13880,18420,463
terrain Hills-144 14330,15930,914 16510,15610,973 15680,18060,648
terrain Hills-145 16510,15610,973 17820,17760,717 15680,18060,648
terrain Hills-146 16510,15610,973 18650,16050,715 17820,17760,717
terrain Hills-147 18650,16050,715 19990,17620,697 17820,17760,717
terrain Hills-148 18650,16050,715 21290,16420,542 19990,17620,697
terrain Hills-149 21290,16420,542 22140,17580,737 19990,17620,697
terrain Hills-150 21290,16420,542 23440,16250,537 22140,17580,737
terrain Hills-151 23440,16250,537 24050,18410,1083 22140,17580,737
terrain Hills-152 23440,16250,537 25430,15880,573 24050,18410,1083
terrain Hills-153 25430,15880,573 25820,17930,1146 24050,18410,1083
terrain Hills-154 25430,15880,573 26870,16220,773 25820,17930,1146
terrain Hills-155 26870,16220,773 28090,17650,1350 25820,17930,1146
terrain Hills-156 26870,16220,773 29260,15750,826 28090,17650,1350
terrain Hills-157 29260,15750,826 30200,17690,1602 28090,17650,1350
terrain Hills-158 29260,15750,826 31170,15810,946 30200,17690,1602
terrain Hills-159 31170,15810,946 32870,17560,1668 30200,17690,1602
terrain Hills-160 31170,15810,946 33190,15950,1019 32870,17560,1668
terrain Hills-161 33190,15950,1019 34490,17840,1693 32870,17560,1668
terrain Hills-162 33190,15950,1019 35350,15700,833 34490,17840,1693
terrain Hills-163 35350,15700,833 37000,17560,1280 34490,17840,1693
terrain Hills-164 35350,15700,833 37690,15620,613 37000,17560,1280
terrain Hills-165 37690,15620,613 39010,18230,1086 37000,17560,1280
terrain Hills-166 37690,15620,613 40270,15910,413 39010,18230,1086
terrain Hills-167 40270,15910,413 40730,18120,744 39010,18230,1086
terrain Hills-168 40270,15910,413 42330,16350,269 40730,18120,744
terrain Hills-169 42330,16350,269 43500,18420,353 40730,18120,744
terrain Hills-170 42330,16350,269 44540,15770,49 43500,18420,353
terrain Hills-171 44540,15770,49 45590,18030,111 43500,18420,353
terrain Hills-172 44540,15770,49 45940,16380,7 45590,18030,111
terrain Hills-173 45940,16380,7 47230,17770,0 45590,18030,111
terrain Hills-174 45940,16380,7 48380,15710,0 47230,17770,0
terrain Hills-175 9200,17870,0 11750,18050,256 10150,19850,20
terrain Hills-176 9200,17870,0 10150,19850,20 8750,19980,0
terrain Hills-177 11750,18050,256 13880,18420,463 12550,19680,253
terrain Hills-178 11750,18050,256 12550,19680,253 10150,19850,20
terrain Hills-179 13880,18420,463 15680,18060,648 15090,20440,634
terrain Hills-180 13880,18420,463 15090,20440,634 12550,19680,253
terrain Hills-181 15680,18060,648 17820,17760,717 16390,20320,822
terrain Hills-182 15680,18060,648 16390,20320,822 15090,20440,634
terrain Hills-183 17820,17760,717 19990,17620,697 18860,20220,1152
terrain Hills-184 17820,17760,717 18860,20220,1152 16390,20320,822
terrain Hills-185 19990,17620,697 22140,17580,737 21150,20000,1319
terrain Hills-186 19990,17620,697 21150,20000,1319 18860,20220,1152
terrain Hills-187 22140,17580,737 24050,18410,1083 22750,19770,1370
terrain Hills-188 22140,17580,737 22750,19770,1370 21150,20000,1319
terrain Hills-189 24050,18410,1083 25820,17930,1146 24800,20180,1654
terrain Hills-190 24050,18410,1083 24800,20180,1654 22750,19770,1370
terrain Hills-191 25820,17930,1146 28090,17650,1350 27510,20240,1910
terrain Hills-192 25820,17930,1146 27510,20240,1910 24800,20180,1654
terrain Hills-193 28090,17650,1350 30200,17690,1602 29710,19860,2101
terrain Hills-194 28090,17650,1350 29710,19860,2101 27510,20240,1910
terrain Hills-195 30200,17690,1602 32870,17560,1668 31090,19800,2210
terrain Hills-196 30200,17690,1602 31090,19800,2210 29710,19860,2101
terrain Hills-197 32870,17560,1668 34490,17840,1693 34010,19640,2170
terrain Hills-198 32870,17560,1668 34010,19640,2170 31090,19800,2210
terrain Hills-199 34490,17840,1693 37000,17560,1280 35680,20320,1991
terrain Hills-200 34490,17840,1693 35680,20320,1991 34010,19640,2170
terrain Hills-201 37000,17560,1280 39010,18230,1086 37520,20440,1655
terrain Hills-202 37000,17560,1280 37520,20440,1655 35680,20320,1991
terrain Hills-203 39010,18230,1086 40730,18120,744 39840,19690,1126
terrain Hills-204 39010,18230,1086 39840,19690,1126 37520,20440,1655
terrain Hills-205 40730,18120,744 43500,18420,353 42190,20200,709
terrain Hills-206 40730,18120,744 42190,20200,709 39840,19690,1126
terrain Hills-207 43500,18420,353 45590,18030,111 43650,19640,429
terrain Hills-208 43500,18420,353 43650,19640,429 42190,20200,709
terrain Hills-209 45590,18030,111 47230,17770,0 46030,20340,179
terrain Hills-210 45590,18030,111 46030,20340,179 43650,19640,429
terrain Hills-211 47230,17770,0 49570,18300,0 48200,20340,4
terrain Hills-212 47230,17770,0 48200,20340,4 46030,20340,179
terrain Hills-213 49570,18300,0 49970,19590,0 48200,20340,4
terrain Hills-214 8750,19980,0 9630,21630,5 7120,22070,0
terrain Hills-215 8750,19980,0 10150,19850,20 9630,21630,5
terrain Hills-216 10150,19850,20 11750,22200,264 9630,21630,5
terrain Hills-217 10150,19850,20 12550,19680,253 11750,22200,264
terrain Hills-218 12550,19680,253 13580,22260,605 11750,22200,264
terrain Hills-219 12550,19680,253 15090,20440,634 13580,22260,605
terrain Hills-220 15090,20440,634 16180,21910,1152 13580,22260,605
terrain Hills-221 15090,20440,634 16390,20320,822 16180,21910,1152
terrain Hills-222 16390,20320,822 17660,22450,1708 16180,21910,1152
terrain Hills-223 16390,20320,822 18860,20220,1152 17660,22450,1708
terrain Hills-224 18860,20220,1152 20400,22100,2094 17660,22450,1708
terrain Hills-225 18860,20220,1152 21150,20000,1319 20400,22100,2094
terrain Hills-226 21150,20000,1319 22010,21770,2075 20400,22100,2094
terrain Hills-227 21150,20000,1319 22750,19770,1370 22010,21770,2075
terrain Hills-228 22750,19770,1370 23970,21570,2029 22010,21770,2075
terrain Hills-229 22750,19770,1370 24800,20180,1654 23970,21570,2029
terrain Hills-230 24800,20180,1654 26410,22100,2078 23970,21570,2029
terrain Hills-231 24800,20180,1654 27510,20240,1910 26410,22100,2078
terrain Hills-232 27510,20240,1910 28250,21970,2029 26410,22100,2078
terrain Hills-233 27510,20240,1910 29710,19860,2101 28250,21970,2029
terrain Hills-234 29710,19860,2101 30520,22350,1957 28250,21970,2029
terrain Hills-235 29710,19860,2101 31090,19800,2210 30520,22350,1957
terrain Hills-236 31090,19800,2210 32620,21960,2014 30520,22350,1957
terrain Hills-237 31090,19800,2210 34010,19640,2170 32620,21960,2014
terrain Hills-238 34010,19640,2170 34990,21810,1884 32620,21960,2014
terrain Hills-239 34010,19640,2170 35680,20320,1991 34990,21810,1884
terrain Hills-240 35680,20320,1991 36620,21900,1667 34990,21810,1884
terrain Hills-241 35680,20320,1991 37520,20440,1655 36620,21900,1667
terrain Hills-242 37520,20440,1655 39050,21660,1334 36620,21900,1667
terrain Hills-243 37520,20440,1655 39840,19690,1126 39050,21660,1334
terrain Hills-244 39840,19690,1126 40530,22060,1119 39050,21660,1334
terrain Hills-245 39840,19690,1126 42190,20200,709 40530,22060,1119
terrain Hills-246 42190,20200,709 42930,22320,794 40530,22060,1119
terrain Hills-247 42190,20200,709 43650,19640,429 42930,22320,794
terrain Hills-248 43650,19640,429 45060,22410,463 42930,22320,794
terrain Hills-249 43650,19640,429 46030,20340,179 45060,22410,463
terrain Hills-250 46030,20340,179 47620,21710,87 45060,22410,463
terrain Hills-251 46030,20340,179 48200,20340,4 47620,21710,87
terrain Hills-252 48200,20340,4 49680,21950,0 47620,21710,87
terrain Hills-253 48200,20340,4 49970,19590,0 49680,21950,0
terrain Hills-254 7120,22070,0 9630,21630,5 8160,23660,0
terrain Hills-255 9630,21630,5 11750,22200,264 10360,24210,172
terrain Hills-256 9630,21630,5 10360,24210,172 8160,23660,0
terrain Hills-257 11750,22200,264 13580,22260,605 12270,23690,486
terrain Hills-258 11750,22200,264 12270,23690,486 10360,24210,172
terrain Hills-259 13580,22260,605 16180,21910,1152 14650,23920,1186
terrain Hills-260 13580,22260,605 14650,23920,1186 12270,23690,486
terrain Hills-261 16180,21910,1152 17660,22450,1708 17070,24290,2161
terrain Hills-262 16180,21910,1152 17070,24290,2161 14650,23920,1186
terrain Hills-263 17660,22450,1708 20400,22100,2094 19290,23740,2640
terrain Hills-264 17660,22450,1708 19290,23740,2640 17070,24290,2161
terrain Hills-265 20400,22100,2094 22010,21770,2075 20640,24390,3119
terrain Hills-266 20400,22100,2094 20640,24390,3119 19290,23740,2640
terrain Hills-267 22010,21770,2075 23970,21570,2029 22870,23580,2791
terrain Hills-268 22010,21770,2075 22870,23580,2791 20640,24390,3119
terrain Hills-269 23970,21570,2029 26410,22100,2078 24980,24410,2633
terrain Hills-270 23970,21570,2029 24980,24410,2633 22870,23580,2791
terrain Hills-271 26410,22100,2078 28250,21970,2029 27110,23880,2078
terrain Hills-272 26410,22100,2078 27110,23880,2078 24980,24410,2633
terrain Hills-273 28250,21970,2029 30520,22350,1957 28990,24300,1683
terrain Hills-274 28250,21970,2029 28990,24300,1683 27110,23880,2078
terrain Hills-275 30520,22350,1957 32620,21960,2014 31460,24350,1349
terrain Hills-276 30520,22350,1957 31460,24350,1349 28990,24300,1683
terrain Hills-277 32620,21960,2014 34990,21810,1884 33570,24320,1216
terrain Hills-278 32620,21960,2014 33570,24320,1216 31460,24350,1349
terrain Hills-279 34990,21810,1884 36620,21900,1667 35710,23750,1311
terrain Hills-280 34990,21810,1884 35710,23750,1311 33570,24320,1216
terrain Hills-281 36620,21900,1667 39050,21660,1334 37560,23820,1285
terrain Hills-282 36620,21900,1667 37560,23820,1285 35710,23750,1311
terrain Hills-283 39050,21660,1334 40530,22060,1119 39510,23610,1297
terrain Hills-284 39050,21660,1334 39510,23610,1297 37560,23820,1285
terrain Hills-285 40530,22060,1119 42930,22320,794 41750,24420,1391
terrain Hills-286 40530,22060,1119 41750,24420,1391 39510,23610,1297
terrain Hills-287 42930,22320,794 45060,22410,463 43720,24410,1115
terrain Hills-288 42930,22320,794 43720,24410,1115 41750,24420,1391
terrain Hills-289 45060,22410,463 47620,21710,87 46080,24450,584
terrain Hills-290 45060,22410,463 46080,24450,584 43720,24410,1115
terrain Hills-291 47620,21710,87 49680,21950,0 48700,24400,104
terrain Hills-292 47620,21710,87 48700,24400,104 46080,24450,584
terrain Hills-293 49680,21950,0 50580,23680,0 48700,24400,104
terrain Hills-294 8160,23660,0 9450,25830,85 7130,25740,0
terrain Hills-295 8160,23660,0 10360,24210,172 9450,25830,85
terrain Hills-296 10360,24210,172 11470,25850,431 9450,25830,85
terrain Hills-297 10360,24210,172 12270,23690,486 11470,25850,431
terrain Hills-298 12270,23690,486 13660,26280,1095 11470,25850,431
terrain Hills-299 12270,23690,486 14650,23920,1186 13660,26280,1095
terrain Hills-300 14650,23920,1186 15540,26340,1873 13660,26280,1095
terrain Hills-301 14650,23920,1186 17070,24290,2161 15540,26340,1873
terrain Hills-302 17070,24290,2161 18260,25990,2996 15540,26340,1873
terrain Hills-303 17070,24290,2161 19290,23740,2640 18260,25990,2996
terrain Hills-304 19290,23740,2640 19990,26010,3470 18260,25990,2996
terrain Hills-305 19290,23740,2640 20640,24390,3119 19990,26010,3470
terrain Hills-306 20640,24390,3119 22280,26450,3552 19990,26010,3470
terrain Hills-307 20640,24390,3119 22870,23580,2791 22280,26450,3552
terrain Hills-308 22870,23580,2791 23840,25830,3160 22280,26450,3552
terrain Hills-309 22870,23580,2791 24980,24410,2633 23840,25830,3160
terrain Hills-310 24980,24410,2633 26040,25990,2416 23840,25830,3160
terrain Hills-311 24980,24410,2633 27110,23880,2078 26040,25990,2416
terrain Hills-312 27110,23880,2078 28130,26230,1665 26040,25990,2416
terrain Hills-313 27110,23880,2078 28990,24300,1683 28130,26230,1665
terrain Hills-314 28990,24300,1683 30270,25570,1224 28130,26230,1665
terrain Hills-315 28990,24300,1683 31460,24350,1349 30270,25570,1224
terrain Hills-316 31460,24350,1349 32130,25700,944 30270,25570,1224
terrain Hills-317 31460,24350,1349 33570,24320,1216 32130,25700,944
terrain Hills-318 33570,24320,1216 34440,25920,818 32130,25700,944
terrain Hills-319 33570,24320,1216 35710,23750,1311 34440,25920,818
terrain Hills-320 35710,23750,1311 37180,25960,1129 34440,25920,818
terrain Hills-321 35710,23750,1311 37560,23820,1285 37180,25960,1129
terrain Hills-322 37560,23820,1285 39090,26180,1592 37180,25960,1129
terrain Hills-323 37560,23820,1285 39510,23610,1297 39090,26180,1592
terrain Hills-324 39510,23610,1297 40550,25940,1817 39090,26180,1592
terrain Hills-325 39510,23610,1297 41750,24420,1391 40550,25940,1817
terrain Hills-326 41750,24420,1391 43100,25750,1672 40550,25940,1817
terrain Hills-327 41750,24420,1391 43720,24410,1115 43100,25750,1672
terrain Hills-328 43720,24410,1115 44870,26030,1283 43100,25750,1672
terrain Hills-329 43720,24410,1115 46080,24450,584 44870,26030,1283
terrain Hills-330 46080,24450,584 47590,26140,446 44870,26030,1283
terrain Hills-331 46080,24450,584 48700,24400,104 47590,26140,446
terrain Hills-332 48700,24400,104 49340,26000,91 47590,26140,446
terrain Hills-333 48700,24400,104 50580,23680,0 49340,26000,91
terrain Hills-334 50580,23680,0 51000,26120,0 49340,26000,91
terrain Hills-335 7130,25740,0 9450,25830,85 8620,27620,0
terrain Hills-336 9450,25830,85 11470,25850,431 10280,28330,172
terrain Hills-337 9450,25830,85 10280,28330,172 8620,27620,0
terrain Hills-338 11470,25850,431 13660,26280,1095 12450,28310,639
terrain Hills-339 11470,25850,431 12450,28310,639 10280,28330,172
terrain Hills-340 13660,26280,1095 15540,26340,1873 14670,28310,1405
terrain Hills-341 13660,26280,1095 14670,28310,1405 12450,28310,639
terrain Hills-342 15540,26340,1873 18260,25990,2996 16370,28390,2108
terrain Hills-343 15540,26340,1873 16370,28390,2108 14670,28310,1405
terrain Hills-344 18260,25990,2996 19990,26010,3470 18470,28030,3006
terrain Hills-345 18260,25990,2996 18470,28030,3006 16370,28390,2108
terrain Hills-346 19990,26010,3470 22280,26450,3552 21100,27840,3525
terrain Hills-347 19990,26010,3470 21100,27840,3525 18470,28030,3006
terrain Hills-348 22280,26450,3552 23840,25830,3160 23390,27720,3228
terrain Hills-349 22280,26450,3552 23390,27720,3228 21100,27840,3525
terrain Hills-350 23840,25830,3160 26040,25990,2416 25540,27600,2494
terrain Hills-351 23840,25830,3160 25540,27600,2494 23390,27720,3228
terrain Hills-352 26040,25990,2416 28130,26230,1665 27020,27780,1879
terrain Hills-353 26040,25990,2416 27020,27780,1879 25540,27600,2494
terrain Hills-354 28130,26230,1665 30270,25570,1224 29720,27910,993
terrain Hills-355 28130,26230,1665 29720,27910,993 27020,27780,1879
terrain Hills-356 30270,25570,1224 32130,25700,944 31340,28100,657
terrain Hills-357 30270,25570,1224 31340,28100,657 29720,27910,993
terrain Hills-358 32130,25700,944 34440,25920,818 33550,28240,498
terrain Hills-359 32130,25700,944 33550,28240,498 31340,28100,657
terrain Hills-360 34440,25920,818 37180,25960,1129 36060,28020,820
terrain Hills-361 34440,25920,818 36060,28020,820 33550,28240,498
terrain Hills-362 37180,25960,1129 39090,26180,1592 37560,27990,1268
terrain Hills-363 37180,25960,1129 37560,27990,1268 36060,28020,820
terrain Hills-364 39090,26180,1592 40550,25940,1817 40310,28240,2251
terrain Hills-365 39090,26180,1592 40310,28240,2251 37560,27990,1268
terrain Hills-366 40550,25940,1817 43100,25750,1672 42390,28280,2445
terrain Hills-367 40550,25940,1817 42390,28280,2445 40310,28240,2251
terrain Hills-368 43100,25750,1672 44870,26030,1283 44090,27880,1976
terrain Hills-369 43100,25750,1672 44090,27880,1976 42390,28280,2445
terrain Hills-370 44870,26030,1283 47590,26140,446 46510,27970,981
terrain Hills-371 44870,26030,1283 46510,27970,981 44090,27880,1976
terrain Hills-372 47590,26140,446 49340,26000,91 48530,27590,303
terrain Hills-373 47590,26140,446 48530,27590,303 46510,27970,981
terrain Hills-374 49340,26000,91 51000,26120,0 50640,27740,0
terrain Hills-375 49340,26000,91 50640,27740,0 48530,27590,303
terrain Hills-376 8620,27620,0 9680,29990,25 7660,29610,0
terrain Hills-377 8620,27620,0 10280,28330,172 9680,29990,25
terrain Hills-378 10280,28330,172 11200,30450,192 9680,29990,25
terrain Hills-379 10280,28330,172 12450,28310,639 11200,30450,192
terrain Hills-380 12450,28310,639 13260,30320,627 11200,30450,192
terrain Hills-381 12450,28310,639 14670,28310,1405 13260,30320,627
terrain Hills-382 14670,28310,1405 15490,30240,1312 13260,30320,627
terrain Hills-383 14670,28310,1405 16370,28390,2108 15490,30240,1312
terrain Hills-384 16370,28390,2108 17620,29880,2153 15490,30240,1312
terrain Hills-385 16370,28390,2108 18470,28030,3006 17620,29880,2153
terrain Hills-386 18470,28030,3006 20290,29620,2872 17620,29880,2153
terrain Hills-387 18470,28030,3006 21100,27840,3525 20290,29620,2872
terrain Hills-388 21100,27840,3525 21970,30150,2625 20290,29620,2872
terrain Hills-389 21100,27840,3525 23390,27720,3228 21970,30150,2625
terrain Hills-390 23390,27720,3228 24050,29810,2390 21970,30150,2625
terrain Hills-391 23390,27720,3228 25540,27600,2494 24050,29810,2390
terrain Hills-392 25540,27600,2494 26620,30150,1474 24050,29810,2390
terrain Hills-393 25540,27600,2494 27020,27780,1879 26620,30150,1474
terrain Hills-394 27020,27780,1879 28260,30220,984 26620,30150,1474
terrain Hills-395 27020,27780,1879 29720,27910,993 28260,30220,984
terrain Hills-396 29720,27910,993 30880,29620,541 28260,30220,984
terrain Hills-397 29720,27910,993 31340,28100,657 30880,29620,541
terrain Hills-398 31340,28100,657 32270,29910,368 30880,29620,541
terrain Hills-399 31340,28100,657 33550,28240,498 32270,29910,368
terrain Hills-400 33550,28240,498 34730,29600,463 32270,29910,368
terrain Hills-401 33550,28240,498 36060,28020,820 34730,29600,463
terrain Hills-402 36060,28020,820 36300,29990,739 34730,29600,463
terrain Hills-403 36060,28020,820 37560,27990,1268 36300,29990,739
terrain Hills-404 37560,27990,1268 39070,30320,1658 36300,29990,739
terrain Hills-405 37560,27990,1268 40310,28240,2251 39070,30320,1658
terrain Hills-406 40310,28240,2251 40960,29640,2348 39070,30320,1658
terrain Hills-407 40310,28240,2251 42390,28280,2445 40960,29640,2348
terrain Hills-408 42390,28280,2445 42850,30100,2254 40960,29640,2348
terrain Hills-409 42390,28280,2445 44090,27880,1976 42850,30100,2254
terrain Hills-410 44090,27880,1976 45560,29650,1382 42850,30100,2254
terrain Hills-411 44090,27880,1976 46510,27970,981 45560,29650,1382
terrain Hills-412 46510,27970,981 47340,29590,661 45560,29650,1382
terrain Hills-413 46510,27970,981 48530,27590,303 47340,29590,661
terrain Hills-414 48530,27590,303 49260,29800,137 47340,29590,661
terrain Hills-415 48530,27590,303 50640,27740,0 49260,29800,137
terrain Hills-416 50640,27740,0 51860,29800,0 49260,29800,137
terrain Hills-417 7660,29610,0 9680,29990,25 8800,31760,0
terrain Hills-418 9680,29990,25 11200,30450,192 10850,31800,42
terrain Hills-419 9680,29990,25 10850,31800,42 8800,31760,0
terrain Hills-420 11200,30450,192 13260,30320,627 12800,32430,219
terrain Hills-421 11200,30450,192 12800,32430,219 10850,31800,42
terrain Hills-422 13260,30320,627 15490,30240,1312 14950,31620,784
terrain Hills-423 13260,30320,627 14950,31620,784 12800,32430,219
terrain Hills-424 15490,30240,1312 17620,29880,2153 17230,31620,1346
terrain Hills-425 15490,30240,1312 17230,31620,1346 14950,31620,784
terrain Hills-426 17620,29880,2153 20290,29620,2872 18530,31720,1579
terrain Hills-427 17620,29880,2153 18530,31720,1579 17230,31620,1346
terrain Hills-428 20290,29620,2872 21970,30150,2625 21100,31720,1834
terrain Hills-429 20290,29620,2872 21100,31720,1834 18530,31720,1579
terrain Hills-430 21970,30150,2625 24050,29810,2390 22780,32210,1495
terrain Hills-431 21970,30150,2625 22780,32210,1495 21100,31720,1834
terrain Hills-432 24050,29810,2390 26620,30150,1474 25160,32200,1135
terrain Hills-433 24050,29810,2390 25160,32200,1135 22780,32210,1495
terrain Hills-434 26620,30150,1474 28260,30220,984 27280,32400,676
terrain Hills-435 26620,30150,1474 27280,32400,676 25160,32200,1135
terrain Hills-436 28260,30220,984 30880,29620,541 29300,31720,481
terrain Hills-437 28260,30220,984 29300,31720,481 27280,32400,676
terrain Hills-438 30880,29620,541 32270,29910,368 31800,32290,162
terrain Hills-439 30880,29620,541 31800,32290,162 29300,31720,481
terrain Hills-440 32270,29910,368 34730,29600,463 33300,32290,134
terrain Hills-441 32270,29910,368 33300,32290,134 31800,32290,162
terrain Hills-442 34730,29600,463 36300,29990,739 36070,32340,367
terrain Hills-443 34730,29600,463 36070,32340,367 33300,32290,134
terrain Hills-444 36300,29990,739 39070,30320,1658 37440,32320,653
terrain Hills-445 36300,29990,739 37440,32320,653 36070,32340,367
terrain Hills-446 39070,30320,1658 40960,29640,2348 39450,31750,1368
terrain Hills-447 39070,30320,1658 39450,31750,1368 37440,32320,653
terrain Hills-448 40960,29640,2348 42850,30100,2254 41600,31890,1687
terrain Hills-449 40960,29640,2348 41600,31890,1687 39450,31750,1368
terrain Hills-450 42850,30100,2254 45560,29650,1382 44340,32370,1136
terrain Hills-451 42850,30100,2254 44340,32370,1136 41600,31890,1687
terrain Hills-452 45560,29650,1382 47340,29590,661 46290,31930,696
terrain Hills-453 45560,29650,1382 46290,31930,696 44340,32370,1136
terrain Hills-454 47340,29590,661 49260,29800,137 48600,32000,125
terrain Hills-455 47340,29590,661 48600,32000,125 46290,31930,696
terrain Hills-456 49260,29800,137 51860,29800,0 50140,32220,0
terrain Hills-457 49260,29800,137 50140,32220,0 48600,32000,125
terrain Hills-458 8800,31760,0 10850,31800,42 9330,34300,0
terrain Hills-459 10850,31800,42 11970,34280,0 9330,34300,0
terrain Hills-460 10850,31800,42 12800,32430,219 11970,34280,0
terrain Hills-461 12800,32430,219 13960,34440,82 11970,34280,0
terrain Hills-462 12800,32430,219 14950,31620,784 13960,34440,82
terrain Hills-463 14950,31620,784 15870,33970,363 13960,34440,82
terrain Hills-464 14950,31620,784 17230,31620,1346 15870,33970,363
terrain Hills-465 17230,31620,1346 17600,33930,577 15870,33970,363
terrain Hills-466 17230,31620,1346 18530,31720,1579 17600,33930,577
terrain Hills-467 18530,31720,1579 19700,33950,752 17600,33930,577
terrain Hills-468 18530,31720,1579 21100,31720,1834 19700,33950,752
terrain Hills-469 21100,31720,1834 21980,33950,785 19700,33950,752
terrain Hills-470 21100,31720,1834 22780,32210,1495 21980,33950,785
terrain Hills-471 22780,32210,1495 24600,33810,652 21980,33950,785
terrain Hills-472 22780,32210,1495 25160,32200,1135 24600,33810,652
terrain Hills-473 25160,32200,1135 26480,34160,366 24600,33810,652
terrain Hills-474 25160,32200,1135 27280,32400,676 26480,34160,366
terrain Hills-475 27280,32400,676 28690,33920,202 26480,34160,366
terrain Hills-476 27280,32400,676 29300,31720,481 28690,33920,202
terrain Hills-477 29300,31720,481 30340,34020,76 28690,33920,202
terrain Hills-478 29300,31720,481 31800,32290,162 30340,34020,76
terrain Hills-479 31800,32290,162 32940,33760,17 30340,34020,76
terrain Hills-480 31800,32290,162 33300,32290,134 32940,33760,17
terrain Hills-481 33300,32290,134 34600,33670,61 32940,33760,17
terrain Hills-482 33300,32290,134 36070,32340,367 34600,33670,61
terrain Hills-483 36070,32340,367 36590,33970,193 34600,33670,61
terrain Hills-484 36070,32340,367 37440,32320,653 36590,33970,193
terrain Hills-485 37440,32320,653 39210,33790,614 36590,33970,193
terrain Hills-486 37440,32320,653 39450,31750,1368 39210,33790,614
terrain Hills-487 39450,31750,1368 40720,34110,684 39210,33790,614
terrain Hills-488 39450,31750,1368 41600,31890,1687 40720,34110,684
terrain Hills-489 41600,31890,1687 42720,33940,768 40720,34110,684
terrain Hills-490 41600,31890,1687 44340,32370,1136 42720,33940,768
terrain Hills-491 44340,32370,1136 44740,34210,448 42720,33940,768
terrain Hills-492 44340,32370,1136 46290,31930,696 44740,34210,448
terrain Hills-493 46290,31930,696 46800,33600,241 44740,34210,448
terrain Hills-494 46290,31930,696 48600,32000,125 46800,33600,241
terrain Hills-495 48600,32000,125 48900,34380,0 46800,33600,241
terrain Hills-496 48600,32000,125 50140,32220,0 48900,34380,0
terrain Hills-497 11970,34280,0 13960,34440,82 12150,36050,0
terrain Hills-498 13960,34440,82 15870,33970,363 14450,36100,0
terrain Hills-499 13960,34440,82 14450,36100,0 12150,36050,0
terrain Hills-500 15870,33970,363 17600,33930,577 17220,35600,149
terrain Hills-501 15870,33970,363 17220,35600,149 14450,36100,0
terrain Hills-502 17600,33930,577 19700,33950,752 19160,35830,197
terrain Hills-503 17600,33930,577 19160,35830,197 17220,35600,149
terrain Hills-504 19700,33950,752 21980,33950,785 21020,35980,203
terrain Hills-505 19700,33950,752 21020,35980,203 19160,35830,197
terrain Hills-506 21980,33950,785 24600,33810,652 23300,35990,175
terrain Hills-507 21980,33950,785 23300,35990,175 21020,35980,203
terrain Hills-508 24600,33810,652 26480,34160,366 25620,35710,134
terrain Hills-509 24600,33810,652 25620,35710,134 23300,35990,175
terrain Hills-510 26480,34160,366 28690,33920,202 26850,35990,39
terrain Hills-511 26480,34160,366 26850,35990,39 25620,35710,134
terrain Hills-512 28690,33920,202 30340,34020,76 29410,35670,0
terrain Hills-513 28690,33920,202 29410,35670,0 26850,35990,39
terrain Hills-514 30340,34020,76 32940,33760,17 31530,36280,0
terrain Hills-515 30340,34020,76 31530,36280,0 29410,35670,0
terrain Hills-516 32940,33760,17 34600,33670,61 33420,36170,0
terrain Hills-517 32940,33760,17 33420,36170,0 31530,36280,0
terrain Hills-518 34600,33670,61 36590,33970,193 35700,36280,0
terrain Hills-519 34600,33670,61 35700,36280,0 33420,36170,0
terrain Hills-520 36590,33970,193 39210,33790,614 37900,36250,0
terrain Hills-521 36590,33970,193 37900,36250,0 35700,36280,0
terrain Hills-522 39210,33790,614 40720,34110,684 39560,36050,96
terrain Hills-523 39210,33790,614 39560,36050,96 37900,36250,0
terrain Hills-524 40720,34110,684 42720,33940,768 41750,35660,243
terrain Hills-525 40720,34110,684 41750,35660,243 39560,36050,96
terrain Hills-526 42720,33940,768 44740,34210,448 44220,36040,81
terrain Hills-527 42720,33940,768 44220,36040,81 41750,35660,243
terrain Hills-528 44740,34210,448 46800,33600,241 46420,35810,0
terrain Hills-529 44740,34210,448 46420,35810,0 44220,36040,81
terrain Hills-530 46800,33600,241 48900,34380,0 47880,35660,0
terrain Hills-531 46800,33600,241 47880,35660,0 46420,35810,0
terrain Hills-532 14450,36100,0 17220,35600,149 16090,37750,0
terrain Hills-533 17220,35600,149 17940,37910,0 16090,37750,0
terrain Hills-534 17220,35600,149 19160,35830,197 17940,37910,0
terrain Hills-535 19160,35830,197 19650,37970,0 17940,37910,0
terrain Hills-536 19160,35830,197 21020,35980,203 19650,37970,0
terrain Hills-537 21020,35980,203 22280,37590,0 19650,37970,0
terrain Hills-538 21020,35980,203 23300,35990,175 22280,37590,0
terrain Hills-539 23300,35990,175 24360,38350,0 22280,37590,0
terrain Hills-540 23300,35990,175 25620,35710,134 24360,38350,0
terrain Hills-541 25620,35710,134 26660,38420,0 24360,38350,0
terrain Hills-542 25620,35710,134 26850,35990,39 26660,38420,0
terrain Hills-543 26850,35990,39 28200,38330,0 26660,38420,0
terrain Hills-544 26850,35990,39 29410,35670,0 28200,38330,0
terrain Hills-545 37900,36250,0 39560,36050,96 39080,38400,0
terrain Hills-546 39560,36050,96 40650,38180,0 39080,38400,0
terrain Hills-547 39560,36050,96 41750,35660,243 40650,38180,0
terrain Hills-548 41750,35660,243 42610,38440,0 40650,38180,0
terrain Hills-549 41750,35660,243 44220,36040,81 42610,38440,0
terrain Hills-550 44220,36040,81 45250,38000,0 42610,38440,0
terrain Hills-551 44220,36040,81 46420,35810,0 45250,38000,0
