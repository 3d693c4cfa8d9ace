1 2235258262 719 h7^<<<^>v<
2 790112687 104 a3>^>^><v.v<
3 27876765 745 i2vv^^<<<<vvv>>^^^<
4 2708299996 269 i6<<<^^<v
5 739344602 567 a2>vv>>^>
6 1218857914 785 a6^^>^^<v
7 3606172489 717 a6^^^>>>^<v>
8 2570108955 840 a5^^^>>v^^>v<^
9 87942594 2 a6^^^>>v>
10 708293564 977 a3^>>.^>v
11 1317144913 228 a6>>^v<v..^
12 1370050715 315 a6^^>>>^<
13 458370092 248 a2>v^>^vv
14 984873485 651 i2v<<>^^.v<^
15 1267366918 910 f7^^^^<vv>
16 72969447 938 a2>>>^><<.>
17 4155221599 673 d7^^^^^>v
18 1619746448 685 a2vvv>.^<v>
19 623010770 794 c7^^>^>v<
20 786237550 744 a3^^>>><<<v.>>>^
21 91973060 31 a6>^>>>v<
22 3000502735 354 i6^^<<<.^
23 1117725462 485 a2>>><^v>
24 3514063182 876 i2vv<.<v>^<
25 743332857 884 h7^<^^>.<
26 4007567229 240 a4^^>>>.v
27 724134383 40 i2v^vv<^>
28 2305504811 212 g7^^^<<.<
29 1638972228 726 a5^^^vv>^
30 1537085573 98 a2>v>v<^>v
31 2819777240 721 a6^^>^^>v
32 1388720929 649 i2v<^<v>^
33 2772826736 344 a6^^v>v.^><.v>
34 1479123378 740 a5>>^>v.^
35 2827103747 340 a4^>>>>>>
36 4266658102 676 a6^^^vv.^
37 3303925288 119 c7^>>>><^
38 1083488897 85 a6^^>>>.<
39 2394820186 31 h7<<<^<^>v
40 4009204064 203 e7^v>><.<^>v
41 3026469898 734 a3>vv<>.^<v>
42 3707255481 85 a3>>>vv.^
43 1219321299 577 d7>>^v<.>
44 2773552766 836 a2^>>v<>>
45 23254383 142 i5<<^<^^^.>v<^
46 2619658833 714 a3>>>^<.>v<
47 2796668326 394 i6<<<^<<<^>v<
48 204215193 981 g7<<.>^v<
49 1628508817 552 a5^^>>^^<<vv>>^^
50 4064467691 191 i5^^<^^vv
51 414978934 336 f7^^^><.>
52 2610873091 615 h7<^^^^^<v
53 4158101807 997 a5>>>>><<
54 431546111 461 h7^<<^v^vv<^>v
55 1718553157 394 a3>^<>vvv<^>
56 2963561139 537 a5^^>>>><<<vv>>^
57 225681001 255 e7^^.>^.^
58 3199880219 480 d7>^^^<.v
59 1113276954 614 a6^^>>v.^
60 811099133 488 a3^^>v.>^<
61 2192441890 1007 a3>>v^.>.v<
62 2327673058 345 e7^^>>^^^<v.>^
63 608011498 662 i6<<<^>.<
64 2136711482 348 f7^^>>>^^^^<v>^
65 3916227220 584 a6^^>>vv^<v
66 3704859018 569 a6^^^>v.^>v
67 1860231557 387 d7^>v<.^>
68 3224427571 26 d7^>>>^<v
69 533726948 1021 a2^v>^<v>
70 3267147282 844 i4^^<v<<v>
71 3660979879 807 a4>>>v>^<<
72 1473945040 748 a6^^>v>^<v>
73 942752159 1013 a5^>>>.>^
74 3930592984 246 h7>^^v.^<
75 3654555267 956 f7^<..<.<
76 2215275133 926 g7^^^^<v>^<
77 974708161 449 i6^^^vvv<^
78 2290836036 125 b7>>>^>.<
79 3864888966 74 i5^^<>v<^^>v<
80 1160099577 960 i2v<<^v^^vv
81 4182213879 501 g7<^^^<>^
82 3158867700 193 a3>>v>vv>>^<
83 2258332579 459 a6^^^^>^>vv<^
84 3149608206 174 a5>>^^^>v<^
85 635110469 641 a2^v^v>>v
86 1102625208 901 a2>v^vv>^
87 1825112238 975 e7><^<^>v
88 3154456603 469 e7^^^.^vv
89 1299640416 174 e7^^vv^<.>v
90 1375583546 746 a6>>>^>>>v^>^^vv<v
91 3737755767 607 a6^>v>>^><v>^
92 1891995732 744 f7^^^^vvv>>>^^<<<v
93 256295930 424 a6>>>>>>^v>v<^>
94 1339066497 255 c7>>^^^v>
95 759184166 511 i6v<<^>^<
96 3112089485 1 a2vv>vv>^
97 2477680977 416 a5^^^^>vv
98 4057569447 425 g7^^^<<^^vv>
99 4238909984 357 f7^^^>>.<
100 3471122451 43 i6^^v^<v>
101 3583455851 22 a6^^^^>v<
102 3496527514 683 a6^^v>>vv>>^^^<vvv>
103 351962055 354 a2>>^>>.<
104 1392756214 779 i5v<<^^<v
105 3901550960 462 a2v>>vv<^
106 1552282140 606 i4^v<.<^>v
107 2290063301 613 a2>vvvv.^
108 818111481 376 d7^^v^v.^
109 2715891753 733 e7^^>^<v>
110 1888039585 230 a6^v^v^.^
111 3303636533 124 g7^^^^<.v
112 554380473 979 i5^<<v<<^
113 1788624557 221 g7^<^v>^<v
114 2423826377 827 a5^^v.>.>
115 783718204 156 i2<<<v>>>v<^>
116 1911781585 975 g7^>^^<>v<
117 3303863240 469 a2>>>>v^>
118 2005113129 132 a5^>>>>v>
119 1965093048 913 a6^^^^>vv
120 2721625236 193 a2>>>v<vv>^
121 144755721 270 a3^>>>vv>^
122 3346548053 837 a5^^^>>v<^<v
123 4164281287 201 d7^><^v>>^<
124 1460551044 182 a6^^>vv.^
125 1881617187 475 a5>.>vv^.<v
126 3225340912 56 a6^^>>>^<
127 3943855737 350 h7^^^^^>v<^
128 1874962802 858 a2^>v>.v<
129 2862794054 768 a3^>>>>v<
130 3874016914 123 a5^>.^>v>
131 3520192539 207 i6^<^v>v<<^>
132 2448972159 868 a5^^>>>.>
133 3237139685 951 a6^^^>v>^
134 3671292893 404 a6^^^vv^^
135 1503046406 853 i4v<>.^.v
136 573421661 870 c7^^>>v.^
137 2261629311 522 f7<^^.^>v
138 1455410118 583 d7^>^^>.<
139 3340419663 486 a3v>vv><^
140 1632639706 511 i2v^..v<vv
141 3964889453 468 i6^v<>^v<
142 1411748830 506 i5<^v<>^<
143 3812047909 89 i6^^<^<v>
144 3982962355 507 e7><<^v>^
145 3520073466 190 a2>vv.>.>
146 4069343070 71 c7^^^v<>^
147 3662665280 1023 a5>>..^^>
148 524987615 166 e7^>v>><<
149 1096351745 537 a3>^^>>vv<<
150 1222050214 718 i3<v<^<v>
151 3666694024 144 a2>vv^>>v
152 686310025 1002 i6^^<<v.>^
153 2982189164 231 d7^^v<<^>v<
154 2146210860 82 a6^^^^><^>v
155 2424548383 624 b7^>>^^>v
156 4139758215 956 a5^^^><.>
157 3077063184 917 i6<>v^<.<
158 3682517369 936 e7^^^^^^v<v>^
159 38137955 198 g7^^<<>v>>^<
160 3589757567 211 a4v^^v^vv
161 1216908423 877 h7^<.^<^^<v>^
162 122623496 573 b7>>>^^^^>>^<>v
163 3389184035 622 g7<<.^>v<
164 381052930 537 e7^<<<^^>>v
165 2483766593 87 h7^^^<<.^
166 242642322 683 a4>^vvvv>>^^^^<<
167 2700410905 868 a2v>>^v>>
168 2295671396 377 a3>vv>v>^
169 475336371 826 a4>>>.>>>
170 4222909621 748 c7^^vv<<>^<v
171 199119606 188 i6<<^^<.^
172 1599091906 23 a6^^>>.v<
173 297256090 550 b7>>^>^^^
174 2356902220 339 a5^>>><.>
175 223502810 82 a3>>>^><v
176 1825467299 378 f7^<>v^^<
177 1328454353 366 a3vv^^.^>vv<^
178 2839548048 246 a5>>^.v^>
179 1212471538 176 h7^^^^v<^
180 3614901548 739 a6^>>>^>v
181 1408935353 48 h7^^<<><^
182 4283054516 117 c7>>>>>.<
183 3387238670 225 a5^>>^v<^
184 316949431 330 b7>.^^<><v>^
185 3419227778 474 a6>^>.^^<v
186 646578142 332 i2vvvv<<v<<>^<v
187 3252839628 479 a6^>v>v>.^<
188 2953543357 846 i5^<<^^>vv<^
189 3951273006 414 a6^^>^>v<
190 3362289758 347 a6>>^vv>^<v
191 3886058113 172 e7>>^>^v<.>^
192 1794127155 747 f7^^<>>^^^<<<vv>>>^
193 1986360793 476 i4v^^<.v>
194 1610091191 379 i5<<<v>^<
195 3876756148 380 i6^^<^^.v
196 1643466 330 a5^^>>>^v<<><v>^
197 3099961712 910 a4^v>^^^v^<v>^
198 3496937038 600 i6^<<<^^>>>vvv<^^^>
199 1196195604 337 c7^>^>^v.^
200 1046768991 409 a2>vvv><<^>v
201 2660417609 223 i2<<v^v^<v>
202 647275760 744 a4>>>><^vvv><^^^
203 3412590602 480 c7^>>^<^>
204 3311141120 255 a5^^.^>.>
205 254338753 856 e7^^v^<^>v
206 678150883 344 i4<^^<><.v>
207 2198171410 47 a3^>>>>v<^
208 2011718302 880 a5^>>v^>>
209 2921121694 576 a6^^^^>.v
210 3832626945 591 i6^<^<v>^
211 2531615358 543 b7^>.>^<v
212 3763348084 845 d7^^^vvv>^<v
213 97417684 97 d7^>>v<^>
214 2489424996 862 a3^>.vvv<^>v
215 15410240 270 a5^^^>>v<
216 4241484280 866 b7^>>^v>>
217 1743908615 312 a6>^v>>^v<^
218 228204989 369 h7^^<^.v<
219 3898514424 363 i3<<<.>v<^
220 74803133 36 d7^>>>^<v
221 2869701274 442 a3^>>v^.v
222 1419996124 870 i6^^^<<^.v
223 3860566463 315 a5^>v>v^^
224 1031394881 668 e7^<v<.^>v<
225 4220338658 478 b7>>>^^<<v
226 796175605 862 a4>>vv^<v>
227 588138855 207 i5^<<v<<^>v
228 3306578752 198 a2>>>>>><vv>
229 1262226940 299 g7^<.<^>v
230 1302554635 131 a6^^>^^>v
231 2030537991 323 i6^^^vv<^
232 813486512 871 b7^>>^v.^
233 1106276181 571 a6^^^.>>>v
234 1814277680 524 a2>v^<>v<
235 697055241 108 c7^>>>><<<^>v
236 2402322793 216 a3>>>^^>v.<^
237 473888340 875 i2<v<v<.>^
238 909608374 731 a6^^^^>>^v<vvv>>^^^
239 1252082588 59 a6^^>>>^<
240 771243211 202 a3vv><v>>^<
241 745514301 962 i3<<<<<<>><<
242 2938899369 119 a6^^^>v>^
243 2913889768 613 i6^<^^^.v
244 3381845543 579 f7^^^v<^>
245 1853266670 628 a6^^>>>.<
246 767881712 654 d7^^v>v>^<
247 4064744239 656 a5>^vv<^>
248 736908250 78 c7^>>^^<<<^>v<
249 2612355839 574 i6^<^>^^.<<v
250 1424525712 313 a6^>>>>^<
251 3091311036 186 e7^^^vv.^
252 2530951789 573 i2vvv<<^>v<
253 3948444094 714 i6^^<<vv>.^<v
254 903579992 444 a6^^^^v.^
255 3543541388 169 i3<<<v<^>
256 3531390260 359 a4>>^vv^^
257 3826445255 728 i5v^^<<<<v<v
258 424179565 889 a6^>>^^.>
259 4190957390 223 a3>vv^^<v>^
260 2694870034 970 a6^>>>^^<<v>
261 2027644025 675 a4^>>^>.v
262 3039925260 974 d7^^^^^^<<v>v<
263 3630424782 503 a6^^>>>^>
264 1084513887 168 i3<<v>.<^
265 4278467687 814 a5^^^>v<^
266 1296414031 939 a3vv>v<v^^.v
267 1098200895 983 a2>>.<v^>
268 1021871483 790 h7^<<^^>v
269 4011757794 130 a3^>vv^>v
270 3495802974 200 a3^>>>>>v<
271 1149667481 779 a6>>>^^>v
272 2811224848 58 a2>>>>vv>>
273 4157015708 597 a5^^^vv>^
274 3618247147 533 h7^^<<>.<
275 1558756030 587 a6^>>^>>>.<v>
276 58457372 460 g7<<.^^<v
277 1555303857 444 a2v..vv.^
278 2566011463 70 a5^>>vv>^
279 1467179629 340 c7^^^vv.^
280 2596571115 859 a2>>>>>v<.^>
281 1315428393 608 c7^^>.>>v
282 2813804607 63 c7^^^^>>>
283 2684367848 684 a3>vv>v^<v>
284 471700785 586 a2vvvv>v<^>v
285 329477780 868 a6^>>>v.<
286 3250660414 714 d7^^^^<<>v<
287 2709679262 738 i6^^<<<.>
288 1734273039 267 i3^<^.vv<^
289 1858768116 351 f7^^^<<vv>
290 4155365455 118 a6^^>>>.<
291 2456206214 250 a5^^>v>>.>
292 2257627814 464 a2>^>v^.v
293 780705217 242 i6^^^^<v<
294 2687057135 862 h7^<<<^>>>v<^>
295 2767757615 360 c7<^>^^>><<vv^^>
296 514084356 677 a4^v>>v.^
297 3366652434 705 a6^^>^^.v
298 3181750510 847 a5>>>>^>^v<^
299 2575588182 64 d7^^^^^.>>v<<
300 2328640458 392 i3<^<<<v<<^
301 2905703955 926 a5^>v>vv^.<v
302 3976052704 610 a4^>>>^.v
303 4290110229 604 a3>vv^v^vvv.<^>v<
304 1010187586 31 a6^^^v>^<
305 1354491412 1004 a2>>v^<v.>^<
306 1559615692 853 a2vv>v^<v
307 197782523 899 a2>>>>><<
308 3072614630 826 i5^^<<<.<
309 3997214767 1004 e7<^^^^.vv
310 3723677960 364 d7^^><<^>v
311 3829433648 996 a3>^>><>>
312 2183020052 402 a4^v^v>>>
313 3642094948 871 i6<^^>v.<
314 1523649704 445 a6>..<^.^
315 3901391746 630 a6^^>>>.<
316 2170209969 641 a2v>v><.>
317 3992459689 341 a5^^^>>.>
318 2546656896 136 i4<<<v^>>vv^<<>v<^
319 2936080362 66 a2>>>>><<
320 3290022201 209 a6>>^v<^>
321 4235219855 409 f7>^v^.<v
322 858579354 730 e7^^.<^^<<<vv>>>^^
323 226730474 487 c7^^>>v><^
324 1753794764 313 h7^<v.^.<^
325 4069364953 214 b7^>>^v>^
326 1293025700 584 h7^<<^v<<>^<
327 1569359998 419 c7^>^^>.v
328 1396047741 170 i3vvv<^v>^<
329 381498462 979 a2>>v>>^.v
330 2551204827 61 h7^<^^^<<v
331 4228796564 887 a3^>>>>v>
332 2356009896 463 a4v^>^>>>^v<^>
333 3244452402 0 d7^.<^^>v
334 2902534620 880 a6>v^>^>^
335 2692890988 966 a2>^vv<v>
336 4243544175 910 a4^>>>><<<^>v<
337 2176343452 891 b7^>><v.^
338 3658763167 378 i6<<<>^>v<^
339 1995079889 682 i3<<^<<^<v<<<.>>>^
340 496105519 194 i2<<vv>>vv<^
341 1235928745 494 b7^>>^v>^<
342 537699862 862 e7^v^.v>^<v
343 2899024522 228 a6v^^^v>^<v
344 2808971834 3 i6^^<<^<v
345 1099572778 689 a2v>>>>.<
346 4037768989 356 a5^>>v>.<
347 1503614068 963 a4vv>v>>^>>
348 3105977276 322 a6^^>^<>v
349 1688777853 504 i4^^<<^<v
350 4041617166 287 i4<<<<^>v
351 330914737 871 a6^^^>>>.>
352 2008009567 191 h7<<<<><<
353 3222958942 1012 i3^<<v<v>
354 3688957282 806 a6^^>><.^
355 1736779294 319 a6>^.>^>^
356 1091013105 239 i2v<vv>^<v
357 1752004339 651 c7>>^<v<.^>v
358 137524437 487 a6^^^>v><^
359 3248584637 170 i6^^^^v<v>
360 441856225 202 h7^^v>.^<<v>
361 3636970093 349 h7^^<v>v^^>v<^
362 1866518824 808 i6^^<^.>v
363 720463718 108 a5^^^^><>v<
364 3876336081 328 a6^^>vvv^^>v
365 1794505009 669 i4^<<^<^<<>v<^
366 3097743808 963 d7^>>><<<<>>^<
367 1654645432 354 a2>>>.><<
368 2787823335 215 a5^>^vv>^
369 2186548216 846 a6>^>>>>>^<v>
370 797077634 901 g7^v<<>^<
371 3488667765 180 a6^^^>v>^
372 1826576039 242 a5^^>v>.>
373 3502396602 214 a2vvv^>v>^
374 3165071435 999 i2vv<^<^vv
375 677343627 414 a5^^>v>vv^.<v
376 1354713400 266 a5v>>>^^<v
377 980978531 59 a6^^>^<^v>
378 1460796243 118 a5^^^>>.>
379 2819975985 254 a4>>>vv>^
380 2934847850 950 a4^>>>>..>
381 3469649719 185 f7<^^.>^<
382 578684349 523 a3>>v<.>^<
383 2519540816 888 a6^^>>^.>
384 2243786930 962 a6^>>^^>>vv
385 3430859347 447 a3>>^>>.^
386 2728918285 332 i6<^<^<^<vv>^
387 1043786857 383 a6>^v<v.^
388 2586259241 358 b7^>>.v>^
389 3463355131 359 d7^^^v>^<
390 3581967817 521 a4>>>^>>v
391 3106761869 908 g7^v<^^<>v<^
392 3037168905 334 e7^^^v>>^<v>
393 2209197552 154 e7^^<^>.v<
394 1132865971 87 a5^>>^v>^
395 652354417 111 i5^<<^^v<v>
396 3748858099 112 a6^^>^v>.>
397 541818656 707 g7^^>^v.^
398 1674048548 528 a3>>>>^>v
399 3688048413 16 g7^^^^^<v
400 290983452 91 i6<.^>^<v
401 1988096710 386 a6^^^^>>v
402 3213456889 90 h7>^v^.^<v>
403 2580742742 158 h7^v^>^<v
404 1241212316 790 a5^>>v>^<
405 1305530858 116 a6^^>^>>>
406 624505351 540 a6^>>^>v<
407 1183046472 224 a3^>>>><<
408 2369145997 556 i6^^^<v>^
409 394225397 593 a2>vv>>.<
410 1000348946 739 a5^^>^>.v
411 2426669933 42 a2>>>>v<^
412 3758080518 688 c7^>^v>>>
413 1391839471 902 b7^^>>>>>
414 2686540158 459 g7^^v>v<>^^<v
415 3814344339 299 f7^^<^.>v
416 3297528656 573 a2vvv.>>>
417 1796860471 883 i6<<^^<.>
418 1292328118 928 a6^>^>>.v
419 2295593155 644 a5^^v>v>^
420 234589669 336 h7^^^>v<^
421 619329239 759 a6^>>^v.^
422 2602221017 88 a2>>vv<<^>v<
423 11558914 625 i6^<<^<.>
424 3603131131 569 i4^^<.<<v<
425 630891868 34 h7<^<>^<v
426 3083213548 74 a4^>>v<>^^<v>
427 1377507729 45 i6<<<>^<v
428 2104906164 556 a6>>^.^>v<
429 3043403252 424 a6>>^>vv^>.<v
430 1554636161 1021 a6^>..^^>
431 2201077271 746 h7^^^^^^>v<<<v^>>^
432 3082781214 973 a4v^^>>v<^
433 2386496302 274 c7>^^^^vv
434 1846900426 139 f7><^v>^<v
435 1314894686 425 a4>>>>^^.<v>^
436 4134296517 932 i5^<<<>.<
437 1359133645 81 i5^^^vv<^
438 1401944965 541 f7^^>^<v>
439 2343139684 554 a3v.^^>>vv<<
440 3879532699 462 a4v^v^^v>v<
441 2224448238 367 a2>>^>>>>vvv>^<v
442 1579070966 67 a6^^>>^>v<^
443 2119708207 34 a6^^^^>v<
444 1159878556 730 a6>>>>.>^>>>v^.<<v
445 3469863808 1000 a2v>><^^vv>
446 2226272674 974 e7<<>^v<^>v
447 83768214 754 b7^^>>^.v
448 4194597503 446 d7^^..v.^
449 1312615434 58 a6^>^>^>.>
450 917386999 460 a3^^>vv><^>v
451 1736730005 79 a4>>>v.^<^^v>^<
452 1619760867 642 i4^<<<v.^
453 94587989 332 i6^<<<^<v>
454 2972872195 831 a2>>>>vvv
455 270079012 525 a4^>>^>v<
456 3815739918 338 c7^>>^>^.v
457 4219296108 600 i6<^<>^^^^<<<v>>>^
458 907077360 373 a5^^>v.>^
459 2997014034 255 a4>>^v>.v
460 2736609367 748 a3^>>><v>^<
461 2776732224 355 i5v^^v<.^
462 4074946328 728 a4>^vvv>>>>v^^<<<<v
463 1184080329 392 a4>^v^>^^<v>^
464 1633299847 426 b7^>>^>>.>v<^
465 1042165941 7 a4^^>>>v<
466 3256191132 923 a3>^^.>v.<^
467 513977303 491 a4>>v<.>^<v
468 48933363 415 i3<^vv<vv>^<v
469 2114580896 404 a3>>^vv>^
470 3299546381 728 a2>>^v<<vvv>>>^.<<<v
471 2055153067 372 a6^^>>>.<
472 2355113513 361 i5<^<^^.>v<^
473 2423755080 670 a4>>vv>.^<v>
474 3572977372 192 a3^>v>>v<
475 764925544 906 e7^<^^v<^>
476 4042366261 792 h7^<^^<v>
477 9768181 877 b7>>>^^^vvv
478 868879198 248 i4vv<.>^<
479 3338777181 718 c7>>>.^<v>
480 525522466 360 a5>>vv^^<
481 2740878263 835 f7^^^<<>>
482 2204650090 237 f7^^>>v<^>
483 1296749289 668 f7^<<^<>v<^
484 4100462724 224 i4<v<<<.^
485 2623191427 738 a2vv>v^>v
486 3409809383 895 a6^^^^v.^
487 570219611 487 e7<^v^v^^
488 3572018476 507 i5^^^<>.<
489 1571750928 712 a2>>^<.v>^
490 1444250840 153 a4>^^<>v.<^
491 3286529061 63 a3>>vvv>^
492 308520652 574 a4>>>>>^>
493 925119512 409 a4v^vv.>.^<
494 4201703929 748 a5>v.>>^<v>^
495 4148468751 670 a3>>>v>^<v
496 939554059 852 c7<^>^>>v
497 765021672 845 i6v<<^^><v>^
498 3931404674 62 i4^^v.^<v
499 2973465885 208 i3v^^<vv<
500 615857734 896 a6^^>v<^>
501 2272813218 3 a6^>>>>>^
502 2784960215 20 g7<<^<^>v
503 1681216205 392 i6<^^>^<v>
504 3788143060 234 e7^<v>^.<<v>^
505 402259631 504 i6^^^.^v.<
506 3873395510 894 e7^^>v>.<
507 4048745780 782 i6^^<<<^>
508 2059367546 602 i4<>vvv<<<^^^^^>>>vv
509 1308415164 217 a3>v>v>>>^<v>
510 1690208 333 i2<<^v<^>
511 4219893339 384 i5^^^v<v>
512 2271025389 796 a5>>>^>^<
513 600912582 730 a3vv^^vvv>>^^<
514 3518533227 591 a3>>vv<>^<
515 2441035229 163 a6^^^>v.v
516 3132782647 768 a6^^>>>>^
517 402431840 214 e7^<.^..<v>
518 3209982618 797 i2<<<vv>v<^
519 1151583415 995 b7>^>>><^>
520 197630345 408 i5^^<^v^<v>^
521 144949654 222 a3^>>>v.>^
522 2116872313 155 a6^^>>^^^v.>^
523 2113354345 129 a5>^><^v>
524 1495095388 477 i6^<^><.v>^
525 2137446101 147 i6^^<<v<^
526 3159201873 96 a6^^^^v.v
527 2960411990 45 i6^^^^<v>
528 3857219930 107 g7^^<<vv<^>v
529 626504803 619 a6>>>><v<<<^^>>>v
530 2036229591 682 a2>^><<vvvv^>>><<<v
531 1959639367 357 i4<<<>v^v<
532 776220293 128 a2^>v<vv>>
533 2957689848 168 h7^v<<>^<v
534 987213054 618 a3>>>>^^<<<<v>>>^
535 780571257 753 a5^^^>>>v
536 1145307974 834 g7^<^<>v<^
537 1675231356 145 a6^^^v>.>
538 1535014602 504 a2>vv><.>
539 1311448828 962 e7^^v^^<>v
540 941185141 127 a6>^^vv<v.^
541 3918669074 293 f7<^.<^>v
542 3794516988 349 a4^>vvv<^>v
543 2978180316 925 e7^^>>>^<v>
544 1621751197 960 b7>>^>^^<>v
545 1893120145 301 h7^^^<^>v
546 1092702389 745 i4<^^<<<.vv>>>
547 3770143884 738 i4^^vv<.^
548 2066450655 345 i4v<<>>v<.^>
549 2274626429 677 d7^^^vv>^
550 1382379790 155 f7^<<<<^>v<
551 1119479882 505 c7^^>vv.^>
552 593745963 481 i2vv<v^>v
553 2490285326 331 i6^^^.v<^>
554 722039120 422 i6<v<<^.^
555 4042454017 1020 a2>>v>v.v
556 142001938 572 d7^^^v>>.<^^^>v
557 873214008 440 a5^>>><.>
558 3400252386 758 f7^>>^>.<
559 2440938584 135 i5v<<<>^<
560 2854082198 588 h7^<<^vv<^>v
561 636608576 665 i3<<^^v>vvv>vv<>.^^<
562 111102865 184 a5.^.^v>>
563 549859038 121 a5^^>vv.<.>
564 1555930789 173 a5><>><^.v>
565 2644625728 135 h7^^v.>^<
566 3005428519 40 a6^^^^>v<
567 2518146816 387 a6>>v<.^>
568 294833298 733 c7<^>>^>v<^
569 1620892509 1019 b7^>>>^.^
570 1249165024 402 b7^<^^^.v
571 3893764370 849 a3>>>>^>v
572 2694650901 2 a3>><.^>v
573 1222818695 125 a5>>>.>.>
574 3551405527 97 b7>>>^<>.<
575 3132466977 402 d7^^^^^>v
576 1173393946 186 a5>>>.<.>
577 3868823697 349 e7^^>>v<^>
578 553661983 166 a6>^>>v.<
579 2145725954 751 g7^^.^^<v>^<
580 569902995 99 i6^^^^vv<^
581 142465379 155 i6<^^<v<^>
582 969040541 775 i2vvv^^vv
583 4227116473 1012 a6^^^^>v>
584 2627880561 398 h7^^vv<^>
585 221869998 725 h7^>^v<.<
586 2515078697 537 a3.^>>vv<
587 87568217 752 a4^>>^>.v
588 506575597 918 a5^^>>v.^
589 4164168608 378 a5^^^><.>
590 1510737478 770 a6>^>^>^<
591 1846566962 998 i6^^<^v.v
592 502006571 725 a5>^>>v>^
593 4254298983 826 h7<^v.<.^
594 702500042 34 a2>>>>>v<^
595 386298126 106 a6^>^>^^>v<^
596 791172848 452 h7^^v<<^>
597 1375518310 832 a4>>><^v>
598 3597850867 369 a4^>>>^>v
599 983857294 992 a3v^>>>.v
600 1604423422 357 i6^^^<^.v
601 3030194444 1019 a6^^^.>.>
602 175925043 395 g7^<<^^v<vv>^
603 1037406651 1010 i4^^^v<v<
604 1192908768 522 a3>>>v.>^<
605 4108458362 891 a4^>^><.>
606 1817912382 58 a6>>>>>^>
607 2852817733 456 i6^<<.^<<^>v<
608 1108087463 740 a2>>>vv.>
609 2457108464 245 a3^^v>.v>
610 2673992900 195 a5^>>^^>v
611 347660536 427 i2vvv^^<v>
612 2557756440 251 a3>>vv^.>
613 4051453194 747 a5^vv^^.>>v^<<vv>>^
614 4194343911 1005 i5<^<<^<v>
615 928785033 128 c7^><v<^>
616 1463424675 135 a6>>>^>^<
617 847282595 136 a3>^^v>v<
618 2410401443 159 a5^^^>v>.^<
619 3672282307 839 h7^^^^v<v
620 3555154148 964 e7^^^>>v<<^<
621 2257423277 744 a5^>vv>>^^<<vv
622 596829061 904 i5^vv<<v^v>^<
623 1254121916 175 a2v>vvv<^>v
624 2306533393 221 c7>>^<<>.v<
625 1937327333 1011 a5^>>><^>
626 1809682736 548 i6^^^v^<v
627 460007051 1001 g7^^^>v.<v
628 3007924614 19 a4>v^^>vv
629 811219678 298 h7^^<^.>v
630 2426696108 211 a2^>>>>.<
631 450285390 731 i3vv<>^^<<vv>>^^
632 1549451454 861 h7^<<.^^^>v<^
633 1099563819 510 i5^^<^.<v
634 1232314016 464 a3vv^.>>>
635 1586717052 918 a6^^^>v>^
636 2481900198 448 a6^>^^.>v
637 3208335842 834 i4<v<<v<^
638 182356275 226 a4>>^^><v
639 2911984249 918 a5^>^^>>>
640 3922384981 341 d7^^>>v.^
641 4046492077 187 i2v<^.<.v
642 3427963479 876 e7^><<^^>>vv
643 3140314230 232 i2vv<^<v>
644 2162523789 867 d7^^^^^vvv
645 3262430397 197 a6^^^v><^
646 3940334805 481 a2>>>><.v
647 2698932651 714 a2>>vv><.>v<
648 3064296147 608 b7^>>>>>^
649 2253744270 113 a6^^^^>.v
650 331390777 897 a5^^^v>vv
651 1685739883 680 g7^^^^<<v<<<<^>>>v
652 4076975868 324 a2^vv><v>
653 1432427202 228 g7^<<>^v<<
654 1912497091 750 a2>>>vv<>^<v
655 131934150 328 c7^^^vv>^<v
656 900258297 903 a3>>>>v>^
657 3704906697 11 e7^>>^^<v
658 2240586674 168 a3vv>v^^<
659 1838260314 669 i5<<^^^v<^>
660 530536987 666 c7^>>v.^^>>>v<<<^
661 1484291752 961 a6^^^>>>v
662 1988848594 107 a6v^^>v^>v<
663 584625533 210 g7>^<<<<v>
664 3553972899 938 i4<<v<^>>
665 3553403892 212 i4<<v<<.^>
666 2975800930 617 a3vv>v>>v>^>>.<<<v
667 2569463759 149 a6^^>vv.^
668 560728549 877 a5^^>>^<<>v<^
669 1601155049 209 g7^^v<<<^
670 607388183 93 i2vvvvv<^>v
671 1682284112 845 i5^vv<<>^<v
672 1099623820 423 h7^>^v<.<
673 413780032 655 f7^<^>>v^<v
674 2548870747 440 i3^<<><v<
675 1669293574 484 i4<<^<^v.v
676 1601963752 662 i6^^^^<.v
677 2024693133 691 a2^>>>>.<
678 1073116864 330 e7<^^><>v<^
679 2846514035 302 i5^^.^<v>
680 827507854 314 a4^>>>>>v
681 2892551916 5 c7>>>^^<v
682 2571474154 148 i3v^^vv.v
683 2732370129 926 a6^^>>>^<v
684 1402277615 585 e7^^^.^^<.v>^
685 3956142609 680 g7^v<<<^v<<<.>>>^
686 1205330520 476 i2v<<>>^<v>
687 4107964380 233 i4^<<^<v>
688 615145329 837 f7^^<^^>>
689 2019555541 429 a5>>>>.<<
690 1493451182 420 i2v^^v^.v
691 3485507343 57 c7^^^^>>v
692 2494209096 786 a5^><>^<v
693 1665294907 299 h7^<<^^.v
694 3961051029 748 i4v<<^.<v>^
695 1228549759 572 i5^.^<<^><v
696 1707245719 903 a6^^>>^>>
697 3295335747 630 a6^^^vv>^
698 3726134766 426 c7>^^v>>v><<.>
699 1084580849 458 i2vv^v<^>
700 2632489669 672 e7^^^<v.^
701 911885832 589 i5v<<>v^<v
702 4138856409 132 i5^^<^^vv
703 4194713287 556 i3<<.<v>^
704 3545506611 721 g7^^^^v<^
705 350400683 10 a3>>.v>>^<
706 1747739475 656 a4^>>^>>v
707 2217410030 925 e7>>><<^>v
708 2787624664 389 a2^>>><>>
709 3087885110 793 i6^^<^^>v
710 1234997227 152 i6<<<<<^>v<
711 3298825137 996 d7>^>v>^<
712 1221645691 327 h7^^>^^<v
713 3467641147 295 a2vv>v.<^
714 1719818401 778 i6^^v^<^>
715 1330538738 973 a6^^>>^^^vv<^
716 147729026 68 i5^<<^v<<>^
717 414245340 654 a4><^.>v<
718 2674508884 440 i2^v^v^.v
719 2027673561 889 a3^v>.>.>
720 3623745516 397 g7^^^^<<v>
721 2029459587 385 f7^^^^v<<^
722 4141293237 815 a5>>>^>v<
723 1657201086 978 a6>>^v<^>
724 1751065136 453 a6>>>>>^v>^<
725 4244332455 17 a6v>>>^>>
726 90471634 249 a3vv.v><.>
727 3690863146 802 h7^<^<.>v
728 2498139224 4 a6^^^>^v>>
729 3576489954 112 c7^^>>.^>
730 997754483 1004 h7^<^^.<v>^
731 3927232730 1012 a6>>>^>^<
732 3866596784 920 a4>^vv^^^<v.>^
733 3637449030 616 e7^<>>^^^<<<vv>>>^
734 1993468703 383 i6<^..<.<
735 3725590441 978 a2>v^^v.v
736 3703562339 192 g7<<<<<^^v>
737 4278793452 873 a3>v>>>v>>v<v^^>
738 4108578343 9 a6^^>>>^<
739 1266639811 941 a4>v^.^.vv
740 199395382 264 a5^^^>>v<
741 2369330735 391 a2>>><<v>
742 1067662046 1006 b7><>^><<v
743 46781070 651 a6^^^.>v<
744 2616069137 240 a6^^^>v^>
745 1352109067 9 i2vv<<<v>
746 3227757685 854 a5^^^>>.>
747 2173165309 22 a2vv>>^>v<
748 4227912527 245 a6^^>^.v>
749 3687398896 744 a6>>>>>^^.^<<<vv>>>^
750 3029604852 871 d7>^^v><^
751 2428537778 554 a4>vvv>^^^<
752 1071421599 991 a3^^>v.>^
753 3188024801 960 a4^^^>>vv
754 4257049962 255 a5>v>>>^<
755 268732467 215 a3>>>><^<v
756 673896043 119 a4^>>><.>
757 2601239216 749 i3<^^><>v<^>
758 3663428150 922 a6^^^>.v<
759 1060692412 470 i6^<<<<.<
760 4193349050 541 a6^>^>^<v
761 1286713666 510 g7^<<^v<<
762 3407164246 906 c7>>^^v>^<
763 959929241 888 b7>^>^>.^
764 2157413746 602 a4^>vvv<^^^>.v>vv<<
765 562663174 996 a6^vv^v^^
766 3763109146 375 e7^<^v>.<
767 2148532583 959 a3>.>.>.>
768 3143611906 916 g7^^^^^<v
769 3557683253 959 i6^.^.^<v
770 1470879619 973 a6^^^v>>^v<^>
771 3835037013 57 i2^<<v<<v
772 2823806818 595 g7^^^v<.>
773 1708551281 97 i5^^^<<.<
774 2637982003 984 a6>^^<>.^<
775 2761913715 272 a2v>>>^^vv
776 3914044615 712 a3>>v^<.>v<
777 4207770351 964 c7^^vv^v>^
778 2170208161 741 e7^^^^<^.v
779 4174225272 557 a6^>>>^>v<
780 1467278213 727 c7>^>^>^<
781 4075606944 837 b7^^>v<>^
782 3661862856 37 i6^^^^<v>
783 2427508178 236 g7^^v<.^>
784 1102516966 495 h7<^v<<^^^^<v>^
785 2130890270 607 a2v>vvv<^>v<
786 2679375334 478 i2v<<<.^<v>
787 1495023723 705 h7^^<<<^>
788 1981632248 730 f7^<>>>^>^^<<<<<vvv>
789 47311989 366 i4^^v.<^^<v>^
790 2243134342 1019 a3>v>.>.>
791 2187088934 121 h7>^^.v.^
792 2200405276 509 a2vvv>v>^
793 3776370203 737 a6^^^^>.v
794 1852790454 748 a6>>>^<v>
795 4217155802 982 a6^^.v><^
796 2752336333 112 a2^>v<^>v
797 1229583299 864 a6^^>><.>
798 1821977879 367 a5>>>v^<v>
799 4120121633 321 i6^<<<<^>
800 1802548091 123 d7^^v<<^>v>
801 1179308734 58 a6^^^^>>>v
802 4192161739 305 g7^<<<><^
803 1359617438 142 i4^<<v<<v>^<
804 2334163373 644 a5^v>>v.^
805 3429620669 11 a5>>^^>>>v
806 1255340385 91 a5><.^>v<
807 3835918707 53 a6^^^^>.>
808 1337747618 384 a5>^>v<^>
809 2471015101 996 i2^v<^<>v
810 1843046865 186 a6^>>>v.^
811 95341578 60 f7^^^^<<<
812 4291992673 81 b7^>>>>.>
813 3386296233 161 a6^^>^v<^
814 3923305891 575 a4>v..>>^>
815 424645130 326 i3vv<>^<v
816 852416235 250 b7^^.v>>.>
817 2727014863 483 a6^>><<>>
818 637347886 347 i3^^v^vv<<.^>
819 1938001475 157 a5^^>>><<^>v<
820 1901216109 284 i6^^v<^>v
821 947142465 771 a2v>>>>v<
822 4273778320 447 a6>^>>.>^
823 3361893045 97 a5>>>>^v.^
824 1870321781 969 c7^^^><><>v<
825 3765582861 537 a2>>>v.<vv>>^
826 219055064 522 a2>>>>>v<
827 2019232719 412 a2^vv>.^<
828 2136275252 362 e7^^<>>><.<
829 856616118 989 a2>>>vv<<>.v<
830 384647744 504 a2>v<vv^.>
831 3310854044 707 a6^^^^>>v
832 801797978 1013 a6^^^^^>v>
833 4277995297 266 a2>>>vv>>^<
834 1030187000 471 f7^^^^^v^>
835 3803188482 709 h7^^<<^<v
836 3032049521 688 a2>>>>^.v
837 4115176011 19 a4>v>^>v<
838 311676090 194 i6^^<vv<<^>
839 3223851050 69 a5>>>>>>^<
840 2454256215 248 a3^>><<v>v
841 1055805003 418 a6^^>^^.v
842 184541944 1003 a6^^^^>v<v>^
843 3373328772 357 a3^>>>>v>
844 1632495095 933 a6^^^>>v>^
845 746389426 884 a6^>^>.>>
846 2242694841 108 a2>>>vvv<^>v
847 1525551555 999 a3^>v<v^>
848 1499415855 380 i6^^..<.<
849 834689444 958 a5^^^vv.^
850 3194953375 967 a2vv>vv>>^<
851 2862165739 906 a2v^v>v>^<
852 2118319103 600 a4vv^v^v^^^^>>>vvvv
853 4177828012 686 e7^v^<^>v<
854 4176628629 312 a5>>>>>^<
855 275426135 607 i2<<<<<^>v<^
856 1348832896 375 a6>^^^v.^
857 2571524286 496 a2v>>^.>v
858 312139216 693 a6^^^>v>^
859 1704383076 809 b7^^>>v<<
860 2248111216 1020 b7>>..^^>
861 1326242373 998 i4^<^<<>v
862 3999841878 414 b7^>>>>^<v>
863 2215167771 1004 a2>>vv.>^<v
864 3224202048 936 i2<<<<>>v^<v>
865 598000807 85 a6^^^^vv>^
866 2952264107 251 a3>>.<>.v
867 1476372246 926 c7^^>vv>^<v
868 1086230701 2 a3>>^>>v<
869 890181517 326 a6^>^v>v>^
870 332156263 72 a6^>><<^>v<
871 3428838348 361 i4^v<<v.^^.v
872 2597908644 478 i2<vvv.>^<v
873 2328101462 103 b7>>>>>^<
874 2552885755 199 i5<<.<^><vv>^
875 123379362 384 g7^^^<<<<
876 971680358 361 a3^>>>><.<
877 3068581055 189 a3>vvvv^^
878 632211308 599 a6^^>>>.<
879 3540927935 289 b7>>.>^<v
880 3943732414 620 h7^^^<>>v<^>v
881 2035528213 483 a4>^>v>.v
882 2109116835 98 c7^>>^^.^
883 1224208380 583 c7^^>>v.^
884 3938955354 705 a2>vv^^vv
885 1302390904 475 g7^^^<<v.>>^<
886 1198125530 252 b7>>^^^v>
887 1151487102 291 a6^^^^><v
888 4078485584 294 g7^^<^^vv
889 1290432912 845 a3^>^v<>v>><^>v
890 1806164596 295 i6<<>v^v<
891 3742404247 219 a5^>>v>>^>v
892 2296809012 337 a2v>>>v.<
893 981845944 57 a4^^>>>>>v
894 717636966 320 f7<^^<>v<
895 2548605403 943 i3^v^<<v>^
896 748492986 245 a5^^>>v^>
897 3110580944 361 a2>vvvv.<^>v
898 1026090852 555 i3v^^^vvv<<<^^>>>v
899 2789878352 889 a5>>>><.>
900 3659084112 2 a2>>>vvv>^
901 1084582441 685 f7^^^<<^>v<^
902 3911310173 877 i2v<<vv>>^^
903 1816611374 978 a6^^^.v>>
904 996961499 511 a3>>>>>.>
905 2841341792 59 a4^>>>>>v
906 2544707957 332 i4v<v<<<v<>^<v
907 3391273274 205 a3v^^v>v<
908 1607719017 235 a4>>>v>^<
909 1703411736 743 a6^>>>^>v.^
910 2906844783 4 i6^<^^<<v
911 3739337279 622 i5^<<vv>.^<v>
912 3725588467 342 i2<<<vv.v
913 1731513876 90 a5^^>v^^>v<^
914 157433945 1004 a2>>>v<.>^
915 2296800006 23 a2>>>>><v>
916 3374356641 234 i2vvv<vv.>^<v
917 1992793299 63 c7^>>^^^<v
918 1424136301 285 a2>>.>v<^
919 3437780847 453 a4>>vv><^>
920 2365355115 713 a6^>>><.^>v
921 3215562505 10 c7<^^.v>^<
922 2414462060 773 a3>v>vv<^
923 963664641 615 i6^^^^<<v
924 2384129905 356 f7^^^v>^<
925 215690927 336 a2vvv^^vv
926 1011158417 724 e7^^^^<.v
927 3091080817 132 a5^vv>>^^
928 3089543311 273 a6^^>>^<v
929 2175087232 481 a6>>^.^v>
930 3568992997 782 h7^<<^^<v
931 2264259333 974 a5>^^<>^^vv<^>v
932 140545093 953 a2>>vvv.>
933 3216446119 871 i6^^^^<.v
934 4069318055 598 a6^^^^>>>
935 6161049 717 a5>^^v>v<
936 2976814719 967 a4>>v>>^<
937 97857534 721 a5^^>>^>v
938 3842964564 440 d7^^>^v.^
939 3831201993 556 a5^^.>v<^
940 515454329 104 a6^>>vv<^.>v
941 590996075 409 i2v^.<.v>
942 2287671501 256 a6^^^^>>v<
943 4016097566 800 h7^^<v<^>
944 3420401666 423 a6^^^vv>^
945 2297949150 835 e7^^^>^^<>v
946 404646330 911 a6>>^^<<^>v<
947 3911487054 247 a2>vv>>v>
948 2095411230 729 a5>^>>vv^>>v^<<vv
949 656169348 45 a6^^^^>v<
950 3214290593 355 c7<^^^>v>>
951 3021482272 449 a6^>vv<^^>>v<
952 738121781 928 e7^^^v<.>
953 334948436 471 i6^^v<^v.^
954 2874611967 903 a3vvv>>>^
955 2579415494 355 d7^^^^^>v
956 2394723350 229 e7^^^vvv^.^
957 982015408 1 i6^^^<<<v
958 376031645 110 a5^>>>>>^>>v<^
959 1031833522 820 c7^>>>.>^
960 3685439853 807 i6^^<^.>v
961 3509247927 360 i3v<>v<vv<^>v
962 2264014172 323 i2vv<>v<^
963 2962221863 845 a4>>>>v<>^<v
964 1813369626 242 a6^^>><^>
965 3516948604 740 h7<<^^><<
966 2943795217 495 i2vvvv^<.>v
967 2614019674 958 a4^.>>v.^
968 2071453822 844 a2>>v^>v<
969 1518402722 353 e7^^^<<.>
970 1693607541 606 a5>v^>><^^^<<^>v<^
971 1695993694 37 a2vvv^>v<
972 1884891066 791 i6^^<<v<^
973 4048832843 860 a2>>>>><<^>v<
974 2754961939 505 i6<<v<^v.^
975 346680084 936 i3vvvv^<.>v
976 3970537484 878 a2>vv>vv^<v>
977 1223361585 214 a6^^^^>v^.v
978 4118690108 751 h7^<^^<v>^
979 2931652983 1018 a6^^^>>.>
980 1079594895 682 b7^^^>>>^v<<<>>>^
981 1123015710 175 g7^<^^.vv
982 3903711722 987 f7^v>>^<<v
983 1959135975 1000 i4<<<.>v<^
984 838046403 659 c7>^^^<.>
985 1717377385 719 a5>>^^^^><v^>v
986 3828570330 408 c7>^^v<^>v<
987 4095592743 231 a3>>>v>.v^<
988 1552717294 966 i3v<^<^<v
989 1329559995 1006 e7>^^.<v>^
990 2746263458 646 a6^^^^>>>
991 2590081529 776 b7>^^^>>v<
992 2076153656 460 c7>>^^<>v<
993 1256460356 476 a3^^>v<>vv<
994 713742689 510 i2v^.vv<v
995 1538493530 45 a2^v>..<^
996 954168165 930 a6^^^>^.v
997 3940442113 879 a2>vv>.v<^
998 618980832 625 a6^^^.^.v
999 2381106970 87 d7^^><v>^
1000 2235258262 665 h7^^<^ i6^^^^
1001 627281616 492 d7^^>>^^ i6v^^^^^
1002 1680861595 550 h7^^^^<< i3<<v<^.
1003 1346094428 658 g7^<.<<< a2>vv>^^
1004 1326847847 925 i2.<<<v> b7>>>^>>
1005 2334039297 756 i6^v<<^^ d7^^^>^^
1006 1976411281 149 a6>>>^^^ a6^^^^.>
1007 873344854 876 h7<^<<.< a4>>>^v^
1008 2969364832 506 a5^>>>>^ i5<.^^^^
1009 516792036 335 i5^^<.v c7<^.v^
1010 3604919657 512 h7^>^<<< i2v<<<^>
1011 2832666409 376 a5>>^>.> i3v<<.<^
1012 1988610987 13 i6^^^<<< a5^>^^^v
1013 2867632129 71 a6^>>^.^ i5^<<v<>
1014 3722198896 201 a5^^>>.> i5<<^^>^
1015 260255850 668 g7^^.^> i2vv<..
1016 4055570208 533 i3<<<<.< a6^^>>>^
1017 358215141 678 c7<^.^>> a2^>>>>v
1018 3133714937 413 i2<<vvv a3^v.v^
1019 2937268633 972 a6^>^<>^ d7^>^^^^
1020 3866195452 878 i5<<.<.< a5>>>^>^
1021 3340919078 347 i2vv<.< f7^^.^^
1022 1779372912 843 i2<<<.<< a6^^^^>^
1023 487832638 555 f7^^^>^ i3^<<^v
1024 2683059558 379 a4^^>v> h7^^.^^
1025 3814266700 755 a6^>>>>> h7^^^<^^
1026 856771006 963 a6^>.^^> c7^>>>^^
1027 33368228 105 a5^>>^>> i6^^^<<^
1028 45341185 754 d7^^^^>> i6<.<^v^
1029 3727568077 179 i6^<<^.^ a5^>>^>^
