Chiara, working in 1997, with 52793 lire
laurels: 17
habit: 90 bottles, old_vines
stars: 3 2 3 3 3 3 1 3 3 3 3 3 2 3 2 4 3 1 3 3 4 4 2 4 1 4 3 3 2 3 3 2 3 3 4 3 3 4 2 3 3 2 3 4 1 2 3 3 4 1 1 1 4 4 4 2 3 4 2 3 3 3 5 4 5 5 3 2 3 3 3 3 3 5 3 4 4 3 3 4 3 4 4 3 5 4 2 3 3 4 3 4 5 2 5 4 4 3 2 4 5 3 5 4 2 2 2 4 4 4 5 4 5 5 3 4 4 5 2 5 3
bottled: harvests 17506 12120 8686 6445 2176 2246 2312 2382 2456 2514 2578 2628 2694 2744 2779 4644 4659 4659 4667 4656 4647 4634 4605 4577 4538 4497 8845 6474 4843 4629 4657 4698 4729 4766 4803 4852 31529 7979 4868 4862 4850 4846 4832 4825 0 9427 4818 4844 6280 0 0 0 27074 18501 14352 11430 5361 5484 5586 5558 5769 5825 5804 5711 5464 5014 4275 0 11765 3727 3647 3558 3457 3363 3255 3142 3024 2897 2775 2637 2542 2347 2186 2040 1879 1720 0 2621 1145 1005 860 723 607 0 784 329 264 212 0 254 68 50 36 26 17 11 7 4 2 0 1 0 0; woods 2800065 3208286 887127 1301404 1268264 704191
evaporated: harvests 42491 29680 20514 14255 4574 4504 4438 4368 4294 4235 4172 4122 4056 4006 3971 6606 6591 6591 6583 6594 6603 6616 6645 6673 6712 6753 14105 10476 7794 7371 7343 7302 7271 7234 7197 7148 68460 18206 11132 11137 11150 11154 11167 11175 0 21933 11181 11156 14668 0 0 0 72889 56434 45524 36195 16592 16451 16344 15860 16135 16057 16066 16136 16359 16770 17481 0 55020 17792 17804 17814 17820 17814 17816 17801 17785 17757 17710 17662 18013 17526 17461 17347 17242 17112 0 33106 16246 16433 16194 15954 15680 0 29590 14676 14315 13933 0 32533 10794 10416 10019 9612 9187 8750 8298 7828 7348 6849 6333 5800 5257 4698 4125 3541 2954 2356 1760 1168 795; woods 7961388 3433327 368653 298004 4843478 2324550
100 L oak: harvests 0 0 0 0 0 0 0 0 0 0 0 0 0 0 0 0 0 0 0 0 0 0 0 0 0 0 0 0 0 0 0 0 0 0 0 0 0 0 0 0 0 0 0 0 0 0 0 0 0 0 0 0 1 0 0 0 0 0 0 1 0 0 0 0 0 0 0 0 0 0 0 0 0 0 0 0 1 1 1 0 2 1 3 2 3 4 0 16 11 12 19 21 28 0 96 62 82 103 0 584 247 305 378 465 574 709 875 1080 1335 1646 2034 2509 3100 3825 4723 5832 7198 8888 10972 13546 25705; woods 470252 0 0 0 0 0
100 L acacia: harvests 0 0 0 0 0 0 0 0 0 0 0 0 0 0 0 0 0 0 0 0 0 0 0 0 0 0 0 0 0 0 0 0 0 0 0 0 2 0 0 0 0 0 0 0 0 0 0 0 0 0 0 0 0 0 0 0 0 0 0 0 0 1 1 1 2 0 1 0 9 3 5 4 9 8 10 14 14 18 23 28 33 42 48 60 70 90 0 264 157 194 234 280 339 0 999 606 726 864 0 3613 1431 1646 1891 2162 2470 2812 3185 3589 4026 4490 4969 5452 5917 6335 6669 6861 6837 6495 5705 4286; woods 491311 0 0 0 551604 0
60 L juniper: harvests 0 0 0 0 0 0 0 0 0 0 0 0 0 0 0 0 0 0 0 0 0 0 0 0 0 0 0 0 0 0 0 0 0 0 0 0 1 0 0 0 0 0 0 0 0 0 0 0 0 0 0 0 2 0 0 0 1 1 0 1 1 0 1 1 2 3 4 0 21 8 10 12 16 19 23 26 31 41 46 57 69 83 96 117 136 168 0 478 279 337 400 468 547 0 1521 897 1034 1188 0 4306 1638 1811 1990 2174 2358 2539 2711 2868 2996 3090 3136 3121 3031 2855 2579 2202 1722 1164 563; woods 281867 0 0 0 349336 248657
60 L oak: harvests 1 0 0 0 0 0 0 0 0 0 0 0 0 0 0 0 0 0 0 0 0 0 0 0 0 0 0 0 0 0 0 0 0 0 0 0 1 0 0 1 0 0 1 0 0 0 0 0 0 0 0 0 0 4 3 7 2 5 5 5 6 10 11 10 14 19 20 0 126 49 57 67 80 94 110 129 150 179 207 242 288 325 376 435 499 567 0 1505 842 973 1098 1228 1365 0 3351 1862 2026 2189 0 6372 2284 2366 2432 2477 2497 2484 2439 2358 2235 2074 1870 1636 1367 1082 794 515 277 97; woods 608198 0 0 0 342573 283221
40 L chestnut: harvests 1 0 0 0 0 0 0 0 0 0 0 0 0 0 0 0 0 0 0 0 0 0 0 0 0 0 0 0 0 0 0 0 0 0 0 0 2 0 0 0 0 0 0 0 0 0 0 0 0 0 0 0 3 6 11 13 5 9 9 11 14 16 17 23 24 32 36 0 209 78 91 109 124 145 168 192 225 254 293 337 390 435 489 553 619 690 0 1707 932 1043 1137 1230 1319 0 2948 1567 1628 1675 0 4134 1408 1383 1341 1285 1211 1123 1018 906 780 652 522 396 280 181 102 47 12; woods 411465 168564 0 0 212221 175701
25 L chestnut: harvests 1 0 0 0 0 0 0 0 0 1 0 0 0 0 0 0 0 0 0 0 0 0 0 0 0 0 0 0 0 0 0 0 0 0 0 0 1 0 0 0 0 0 0 0 0 0 0 0 0 0 0 0 5 12 14 19 8 12 13 15 18 23 24 30 33 43 46 0 255 97 110 126 146 167 189 217 245 274 312 349 399 436 480 529 581 633 0 1474 784 851 900 942 976 0 2001 1020 1012 995 0 2117 686 640 588 529 469 403 339 276 215 160 112 74 42 22 8 2; woods 248709 212654 0 0 128134 104733
15 L cherry: harvests 0 0 0 0 0 0 0 0 0 0 0 0 0 0 0 0 0 0 0 0 0 0 0 0 0 0 0 0 0 0 0 0 0 0 0 0 2 0 0 0 0 0 0 0 0 0 0 0 0 0 0 0 7 14 15 21 9 13 14 16 19 23 25 30 36 41 48 0 246 92 104 117 134 152 171 192 214 237 267 292 329 354 385 415 448 476 0 1058 550 583 599 608 614 0 1161 568 543 511 0 949 294 260 225 193 158 126 98 72 52 32 20 11 5 2 0; woods 146189 148236 32333 0 75947 60981
15 L mulberry: harvests 0 0 0 0 0 0 0 0 0 0 0 0 0 0 0 0 0 0 0 0 0 0 0 0 0 0 0 0 0 0 0 0 0 0 0 0 2 0 0 0 0 0 0 0 0 0 1 0 2 0 0 0 19 29 37 41 22 25 29 33 38 45 51 58 66 78 89 0 424 154 172 193 214 238 258 287 311 342 366 396 435 451 476 502 523 540 0 1111 554 569 559 546 525 0 889 413 370 330 0 513 150 123 100 77 59 43 30 19 11 7 3 1 1 0; woods 137221 137433 62502 40698 72983 57233
granted roof
granted parcels
granted wedding
granted hiding
granted seaside
Elvira the Beloved left 589, and 1917 lire
Tullio the Patient left 727, and 1552 lire
Marisa the Patient left 817, and 22161 lire
Dario the Patient left 869, and 38420 lire
1901: 45 at 556 for 900, must 11250, air 6750, balance 386
1902: 45 at 558 for 900, must 22950, air 7335, balance 95
1903: 70 at 558 for 1400, inn, must 16950, air 7452, balance 1227
1904: 45 at 560 for 900, must 12637, air 7500, balance 296
1905: 45 at 558 for 900, must 12000, air 7500, balance 336
1906: 45 at 562 for 900, must 12000, air 7500, balance 336
1907: 45 at 566 for 900, must 12000, air 7500, balance 312
1908: 45 at 570 for 900, must 12000, air 7500, balance 336
1909: 45 at 571 for 900, must 12000, air 7500, balance 336
1910: 45 at 572 for 900, must 12000, air 7500, balance 372
1911: 45 at 573 for 900, must 12000, air 7500, balance 336
1912: 30 at 573 for 600, bishop, must 100000, air 11185, balance -1100
1913: 45 at 579 for 900, must 26185, air 11500, balance 102
1914: 45 at 579 for 900, must 16000, air 11500, balance 216
1915: 45 at 581 for 720, must 16000, air 11500, balance 68
1916: 45 at 580 for 720, must 16000, air 11500, balance 68
1917: 45 at 582 for 720, must 16000, air 11500, balance 36
1918: 45 at 583 for 720, must 16000, air 11500, balance 68
1919: 45 at 585 for 1035, must 16000, air 11500, balance 431
1920: 45 at 588 for 1035, must 0, air 10860, balance 735
1921: 45 at 589 for 1035, must 31360, air 11500, balance -218
1922: 45 at 593 for 1035, must 16000, air 11500, balance 183
1923: 45 at 597 for 1035, must 16000, air 11500, balance 183
1924: 70 at 602 for 1610, 80 at 525 for 1840, liner, must 20950, air 11111, balance 4051
1925: 45 at 612 for 1035, must 0, air 11187, balance 535
1926: 45 at 580 for 1035, must 0, air 10417, balance 535
1927: 45 at 591 for 1035, must 0, air 9680, balance 535
1928: 45 at 603 for 1035, must 100000, air 12042, balance -1365
1929: 45 at 615 for 1035, must 75000, air 14491, balance -890
1930: 45 at 626 for 765, must 59956, air 16704, balance -895
1931: 45 at 639 for 765, must 47726, air 17500, balance -972
1932: 45 at 651 for 1530, must 22000, air 17500, balance 377
1933: 45 at 660 for 1530, must 22000, air 17500, balance 473
1934: 45 at 669 for 1530, must 22000, air 17500, balance 401
1935: 40 at 681 for 1360, tenor, must 21500, air 17500, balance 2118
1936: 45 at 691 for 1530, must 22000, air 17500, balance 18
1937: 45 at 698 for 1530, must 22000, air 17500, balance 18
1938: 45 at 704 for 1530, must 22000, air 17500, balance 216
1939: 45 at 711 for 1530, must 22000, air 17500, balance 106
1940: 45 at 719 for 1260, must 22000, air 17500, balance -54
1941: 45 at 727 for 1260, must 22000, air 17500, balance -254
1942: 45 at 733 for 1260, must 22000, air 17500, balance -452
1943: 70 at 740 for 1960, 230 at 374 for 920, hospital, must 0, air 16075, balance 3680
1944: 45 at 741 for 1260, must 68075, air 17500, balance -2572
1945: 45 at 747 for 1260, must 22000, air 17500, balance -7
1946: 45 at 758 for 1800, must 22000, air 17500, balance 532
1947: 45 at 765 for 1800, must 22000, air 17500, balance 575
1948: 45 at 771 for 1800, must 22000, air 17500, balance 88
1949: 45 at 775 for 1800, must 22000, air 17500, balance 286
1950: 45 at 779 for 1800, must 22000, air 17500, balance 88
1951: 45 at 783 for 3240, must 22000, air 17500, balance 1616
1952: 45 at 787 for 3240, must 22000, air 17500, balance 1616
1953: 45 at 791 for 3240, must 22000, air 17500, balance 1528
1954: 45 at 794 for 3240, must 22000, air 17500, balance 1528
1955: 45 at 798 for 3240, must 22000, air 17500, balance 1616
1956: 50 at 802 for 3600, film_star, must 22500, air 17500, balance 5365
1957: 45 at 805 for 3240, must 22000, air 17500, balance 1616
1958: 45 at 808 for 3870, must 22000, air 17500, balance 2246
1959: 45 at 811 for 3870, must 22000, air 17500, balance 2158
1960: 45 at 814 for 3870, must 22000, air 17500, balance 2356
1961: 45 at 817 for 3870, must 22000, air 17500, balance 1446
1962: 45 at 819 for 3870, must 0, air 16840, balance 2370
1963: 45 at 821 for 3870, must 43340, air 17500, balance 376
1964: 40 at 824 for 3440, hunters, must 21500, air 17500, balance 4951
1965: 45 at 825 for 3870, must 22000, air 17500, balance 1446
1966: 45 at 827 for 3870, must 22000, air 17500, balance 1358
1967: 45 at 829 for 3870, must 22000, air 17500, balance 1446
1968: 45 at 831 for 3870, must 22000, air 17500, balance 1556
1969: 45 at 832 for 3870, must 0, air 16840, balance 2370
1970: 45 at 833 for 3870, must 43340, air 17500, balance 766
1971: 45 at 835 for 3870, must 22000, air 17500, balance 1446
1972: 45 at 836 for 2745, must 22000, air 17500, balance 321
1973: 45 at 837 for 2745, must 22000, air 17500, balance 233
1974: 70 at 838 for 4270, 130 at 723 for 4420, grocer, must 0, air 16375, balance 15190
1975: 15 at 835 for 915, must 55375, air 17500, balance -2911
1976: 15 at 841 for 915, must 19000, air 17500, balance -1288
1977: 15 at 848 for 915, must 19000, air 17500, balance -1459
1978: 15 at 853 for 915, must 19000, air 17500, balance -1288
1979: 15 at 859 for 915, must 19000, air 17500, balance -1383
1980: 15 at 864 for 915, must 19000, air 17500, balance -1687
1981: 15 at 869 for 915, must 19000, air 17500, balance -2787
1982: 15 at 873 for 915, must 19000, air 17500, balance -2787
1983: 15 at 879 for 915, must 19000, air 17500, balance -2483
1984: 15 at 883 for 1455, must 19000, air 17500, balance -1943
1985: 15 at 887 for 1455, must 19000, air 17500, balance -1943
1986: 15 at 891 for 1455, must 19000, air 17500, balance -1848
1987: 15 at 895 for 1455, must 19000, air 17500, balance -1943
1988: 15 at 899 for 1455, must 19000, air 17500, balance -1848
1989: 15 at 903 for 3435, must 19000, air 17500, balance 132
1990: 15 at 907 for 3435, must 19000, air 17500, balance -39
1991: 15 at 911 for 3435, must 19000, air 17500, balance 37
1992: 15 at 914 for 3435, must 19000, air 17500, balance 37
1993: 15 at 918 for 3435, must 19000, air 17500, balance 132
1994: 15 at 921 for 3435, must 19000, air 17500, balance -267
1995: 15 at 925 for 3435, must 19000, air 17500, balance 132
1996: 90 at 929 for 20610, president, must 26500, air 17500, balance 31791
