Tullio, working in 1924, with 3869 lire
laurels: 2
habit: 45 bottles, old_vines
stars: 3 2 3 3 3 3 1 3 3 3 3 3 2 3 2 4 3 1 3 3 4 4 2 4 1 3 4 1 3 4 3 4 4 4 3 3 3 4 2 3 4 3 3 1 3 2 4 2
bottled: harvests 17433 11997 8550 6315 2126 2191 2261 2320 2384 2441 2492 2541 2594 2627 2667 4412 4394 4360 4316 4269 4207 4133 4047 3935 3824 3683 3538 0 7901 3300 2418 2206 1968 1654 1418 1179 837 797 528 311 154 58 14; woods 686844 1146753 157587 430753 0 0
evaporated: harvests 42539 29751 20580 14312 4596 4530 4453 4395 4323 4264 4204 4154 4090 4049 4002 6675 6655 6653 6648 6636 6628 6626 6614 6613 6598 6583 6552 0 17654 7929 6140 5959 5761 5300 5077 4821 3939 4866 4481 4058 3611 3018 2561 2098 1636 1185 753 352; woods 1369407 1206076 9812 138981 0 0
60 L oak: harvests 2 2 3 4 1 1 2 1 4 1 4 2 4 4 4 9 11 15 16 21 25 32 38 48 58 72 88 0 501 300 295 362 445 519 631 770 783 1303 1637 2055 2585 3082 3833 4766 5927 7371 9165 11398; woods 296661 0 0 0 0 0
40 L chestnut: harvests 4 7 11 9 5 4 5 5 6 8 6 10 9 12 11 26 32 36 46 55 68 82 99 122 144 178 214 0 1097 635 602 715 852 954 1116 1301 1270 1978 2300 2639 2975 3138 3358 3451 3325 2848 1832; woods 191350 151035 0 0 0 0
25 L chestnut: harvests 7 13 16 19 6 7 9 8 10 12 14 12 16 19 20 40 50 59 71 87 104 124 148 178 212 252 298 0 1390 771 710 816 933 1002 1121 1242 1160 1676 1780 1840 1824 1660 1469 1170 779 346; woods 119453 172178 0 0 0 0
15 L mulberry: harvests 7 14 19 20 8 7 10 11 11 12 14 15 18 19 23 42 53 62 76 89 109 125 153 178 209 246 287 0 1232 661 592 660 727 755 808 854 765 1020 992 915 789 603 421 236 83; woods 70820 102310 0 34551 0 0
10 L cherry: harvests 8 16 21 21 8 10 10 10 12 12 16 16 19 20 23 46 55 65 77 93 109 128 151 176 205 236 273 0 1087 564 493 532 564 566 579 583 496 610 532 432 312 191 94 29; woods 48153 69848 18991 23465 0 0
Elvira the Merchant left 593, and 4122 lire
1901: 20 at 556 for 400, must 11250, air 6750, balance -148
1902: 20 at 558 for 400, must 11250, air 6750, balance -114
1903: 20 at 558 for 400, 25 at 556 for 500, 25 at 558 for 500, inn, must 0, air 6412, balance 1600
1904: 32 at 557 for 640, 30 at 461 for 180, must 30862, air 7060, balance -159
1905: 25 at 587 for 500, must 14160, air 7250, balance -70
1906: 32 at 566 for 640, must 11250, air 7250, balance 92
1907: 32 at 569 for 640, must 11250, air 7250, balance 126
1908: 37 at 572 for 740, must 11250, air 7250, balance 226
1909: 20 at 579 for 400, 25 at 558 for 500, must 10750, air 7250, balance 395
1910: 20 at 585 for 400, must 10750, air 7250, balance -137
1911: 20 at 592 for 400, must 10750, air 7250, balance -137
1912: 15 at 585 for 300, 15 at 592 for 300, bishop, must 9250, air 7250, balance 1016
1913: 44 at 613 for 880, must 12250, air 7250, balance 347
1914: 44 at 602 for 880, must 12250, air 7250, balance 286
1915: 44 at 599 for 704, must 12250, air 7250, balance 134
1916: 44 at 594 for 704, must 12250, air 7250, balance 171
1917: 25 at 589 for 400, 3 at 557 for 48, must 11750, air 7250, balance -111
1918: 36 at 590 for 576, must 11750, air 7250, balance 17
1919: 45 at 592 for 1035, must 11750, air 7250, balance 382
1920: 45 at 593 for 1035, must 11750, air 7250, balance 476
1921: 35 at 593 for 805, 8 at 587 for 184, 19 at 597 for 437, must 11750, air 7250, balance 244
1922: 35 at 591 for 805, must 11750, air 7250, balance -189
1923: 38 at 591 for 874, must 11750, air 7250, balance -308
room for 120, laying down 10 a year
Elvira the Merchant sold 743, and left 120
5 of 1904 at 557: harvests 199 280 274 237 83 89 95 102 108 115 122 129 135 143 149 257 261 256 242 220 187 145 100 54 18; woods 22419 33436 0 10866 0 0
8 of 1906 at 566: harvests 144 216 220 196 69 75 80 87 93 100 107 114 120 130 137 243 255 263 263 254 237 208 168 121 72 28; woods 22622 32780 5036 7792 0 0
8 of 1907 at 569: harvests 118 183 191 172 61 66 72 77 83 90 96 103 110 118 127 227 243 255 263 261 254 235 207 167 121 72 28; woods 22628 31212 6770 7403 0 0
3 of 1908 at 572: harvests 97 155 164 150 54 58 63 68 74 80 87 92 101 106 116 211 229 244 256 264 264 255 237 209 169 123 74; woods 22720 29710 7723 7837 0 0
15 of 1909 at 579: harvests 69 115 123 115 41 44 49 52 58 62 67 72 79 85 91 169 187 202 216 226 233 234 228 210 186 151 110 0 26; woods 19914 25002 7217 7421 0 0
1 of 1912 at 597: harvests 24 41 46 45 15 18 19 21 23 25 27 30 33 35 39 73 83 93 103 112 122 130 135 138 137 131 119 0 136 32 12 3; woods 11101 13773 4811 5084 0 0
6 of 1913 at 613: harvests 53 93 108 101 36 41 43 49 52 59 63 69 76 82 91 171 196 218 244 270 293 315 332 342 347 337 314 0 418 113 49 20 5; woods 27489 34563 14021 13060 0 0
6 of 1914 at 602: harvests 41 74 86 83 30 32 37 40 43 48 53 58 63 69 77 145 168 189 215 241 264 291 312 332 344 349 342 0 587 191 102 60 28 6; woods 26867 35049 11310 14550 0 0
6 of 1915 at 599: harvests 32 59 69 67 25 26 30 33 36 39 44 48 53 58 64 123 142 163 185 210 236 262 285 310 330 343 348 0 724 264 165 115 70 33 9; woods 26281 36067 10090 14184 0 0
6 of 1916 at 594: harvests 25 46 56 56 19 22 24 27 30 32 36 40 43 49 52 104 120 138 159 181 206 231 258 281 306 325 340 0 816 325 220 177 126 77 40 13; woods 25806 36876 9540 13434 0 0
20 of 1917 at 589: harvests 18 32 41 40 14 17 18 19 22 24 27 29 33 35 40 77 90 106 121 140 159 182 204 226 250 270 289 0 777 331 239 208 167 120 79 42 14; woods 22937 33581 8364 11492 0 0
9 of 1918 at 590: harvests 14 27 34 33 12 13 14 17 18 20 23 24 27 30 34 65 76 90 104 120 139 158 180 201 225 248 267 0 784 351 265 242 211 165 126 84 42 17; woods 22796 33672 8682 11095 0 0
10 of 1921 at 593: harvests 7 15 18 18 7 8 8 9 11 11 12 14 16 18 19 38 45 54 63 75 86 100 117 134 154 173 195 0 688 338 279 285 282 261 243 216 163 158 100 48 14; woods 22739 33335 8961 11025 0 0
10 of 1922 at 591: harvests 6 12 15 15 6 5 8 7 8 10 10 12 13 14 16 32 37 45 53 63 73 85 100 115 133 151 171 0 633 319 267 280 285 272 264 247 196 211 155 96 46 14; woods 22763 33228 8981 11062 0 0
7 of 1923 at 591: harvests 4 10 13 12 4 5 6 6 7 8 8 10 10 13 13 26 31 38 44 52 62 72 84 99 114 130 149 0 575 294 252 268 280 274 273 268 219 256 207 152 94 44 14; woods 22788 33145 8991 11092 0 0
