Tullio, working in 1923, with 808 lire
laurels: 1
habit: 45 bottles, hillside
stars: 3 2 3 3 3 3 1 3 3 3 3 3 2 3 2 4 3 1 3 3 4 4 2 4 1 3 4 1 3 4 3 4 4 4 3 3 4 4 2 3 4 3 3 1 3 1 3
bottled: harvests 17450 12015 8566 6332 2133 2195 2265 2333 2388 2449 2498 2554 2598 2635 2674 4432 4409 4377 4330 4288 4224 4146 4066 3954 3837 3692 3494 3314 3109 2888 2641 2334 2062 1775 1476 2590 800 326 195 102 43 11; woods 686867 1253581 178312 244477 4500 0
evaporated: harvests 42506 29699 20527 14253 4575 4510 4438 4356 4301 4228 4173 4107 4053 4006 3955 6570 6547 6519 6499 6461 6426 6398 6346 6312 6256 6201 6058 5989 5922 5840 5760 5533 5448 5357 5265 18669 9039 5133 4666 4177 3677 3158 2632 2108 1579 4433 682; woods 1333475 1043187 81888 198264 780 0
100 L oak: harvests 6 10 15 16 5 7 7 8 8 11 12 11 15 15 18 36 44 54 63 77 95 111 136 163 195 233 272 323 382 450 524 597 686 785 892 4236 2328 1430 1359 1208 964 642 287 0 0 56206 22058; woods 244715 81850 0 48383 0 0
60 L oak: harvests 4 10 12 14 5 4 6 7 7 9 8 12 11 14 15 30 38 43 55 67 78 97 116 136 169 200 235 280 334 393 460 530 613 708 813 4893 3163 2197 2468 2771 3126 3584 4221 5179 6704 14361; woods 295346 62775 0 37107 0 0
40 L mulberry: harvests 3 2 4 5 2 2 1 3 3 2 5 3 4 6 4 13 13 17 21 24 31 38 46 58 68 83 100 121 148 178 217 254 305 366 441 3781 2773 2051 2447 2883 3353 3826 4259 4579 4657; woods 159373 9521 0 118609 0 0
25 L cherry: harvests 6 13 15 16 6 6 6 9 9 11 10 14 14 15 18 34 42 51 60 72 87 102 121 143 167 199 226 265 304 351 402 447 504 566 630 3512 2215 1515 1671 1817 1934 1987 1901 1547 710; woods 95697 25217 62649 64730 0 0
25 L acacia: harvests 25 51 61 64 24 26 27 34 34 40 44 49 55 59 66 135 157 189 222 261 309 358 419 484 558 642 715 808 901 1000 1096 1155 1232 1293 1333 4119 1839 998 844 692 553 442 350 237; woods 105537 109762 80901 41730 42720 0
Elvira the Caretaker left 578, and 4394 lire
1901: 40 at 556 for 800, must 11250, air 6600, balance 252
1902: 40 at 543 for 800, must 11100, air 6600, balance 289
1903: 40 at 534 for 800, must 11100, air 6600, balance 167
1904: 40 at 529 for 800, must 11100, air 6600, balance 255
1905: 40 at 523 for 800, must 11100, air 6600, balance 289
1906: 45 at 521 for 900, must 11100, air 6350, balance 355
1907: 45 at 517 for 900, must 10850, air 6350, balance 393
1908: 45 at 520 for 900, must 10850, air 6350, balance 393
1909: 45 at 522 for 900, must 10850, air 6350, balance 393
1910: 45 at 527 for 900, must 10850, air 6350, balance 361
1911: 45 at 533 for 900, must 41800, air 8607, balance -320
1912: 45 at 537 for 900, bishop, must 22157, air 9150, balance 979
1913: 45 at 542 for 900, must 13650, air 9150, balance 340
1914: 45 at 548 for 900, must 13650, air 9150, balance 272
1915: 45 at 552 for 720, must 13650, air 9150, balance 119
1916: 45 at 555 for 720, must 13650, air 9150, balance 160
1917: 45 at 560 for 720, must 13650, air 9150, balance 119
1918: 45 at 564 for 720, must 13650, air 9150, balance 119
1919: 45 at 567 for 1035, must 13650, air 9150, balance 325
1920: 45 at 574 for 1035, must 13650, air 9150, balance 434
1921: 45 at 578 for 1035, must 75000, air 9590, balance -1715
1922: 45 at 580 for 1035, must 22740, air 9850, balance 34
room for 60, laying down 0 a year
Elvira the Caretaker sold 875, and left 25
5 of 1901 at 556: harvests 413 504 447 362 125 131 138 144 151 156 161 166 170 172 173 273 247 211 163 112 60 21; woods 23898 39635 0 12411 0 0
5 of 1902 at 543: harvests 336 434 398 331 115 122 128 135 143 150 155 162 168 172 176 288 273 247 211 163 112 60 21; woods 24520 43371 0 7819 0 0
5 of 1903 at 534: harvests 276 372 353 300 104 112 118 126 133 140 148 154 161 169 173 293 288 273 246 209 162 110 60 20; woods 24937 45595 0 5005 0 0
5 of 1904 at 529: harvests 227 317 311 268 95 100 107 116 122 130 138 145 153 160 168 290 293 287 272 245 208 161 108 59 20; woods 25207 46904 0 3203 0 0
5 of 1905 at 523: harvests 186 270 271 239 84 90 97 104 111 119 126 136 141 151 159 280 290 292 287 271 245 206 160 107 59 19; woods 25360 47654 0 2050 0 0
