Tullio, ruined in 1936, with -3889 lire
laurels: 0
habit: 0 bottles, old_vines
stars: 3 2 3 3 3 3 1 3 3 3 3 3 2 3 2 4 3 1 3 3 4 4 2 4 1 3 1 2 3 4 3 5 4 4 5 3 2 2 1 2 1 1 2 1 2 2 4 3 1 4 4 3 3 4 3 3 3 4 4 4
bottled: harvests 17653 12339 8911 6651 2248 2323 2397 2480 2548 2622 2688 2758 2822 2870 2933 4915 4936 4948 4974 4965 4956 4926 4893 4860 4826 9672 6053 3653 9714 18269 12004 0 8705 4683 4956 6061 6730 7685 9034 10901 1053 85; woods 872514 1711220 37151 677938 0 0
evaporated: harvests 42341 29452 20281 14047 4502 4427 4351 4266 4198 4126 4057 3990 3925 3873 3812 6324 6300 6285 6256 6259 6265 6286 6315 6334 6356 13080 8033 7904 19108 38600 28065 0 18458 9203 8819 9401 8657 7678 6385 4685 40425 32419 22793 21777 18453 13044 11705 11073 10461 9892 6469 5987 5483 4955 4404 3820 3198 2525 1784 954; woods 1707972 2757123 160441 238777 0 0
80 L chestnut: harvests 0 0 0 0 0 0 0 0 0 0 0 0 0 0 0 0 0 0 0 0 0 0 0 0 0 0 0 2 1 0 1 0 2 1 1 1 3 3 4 5 76 164 224 411 613 646 856 1193 1667 2328 2035 2539 3168 3955 4936 6160 7688 9595 11976 14946; woods 0 363928 0 0 0 0
60 L oak: harvests 0 0 0 1 0 0 0 0 0 0 0 0 0 0 0 0 0 0 0 0 0 0 1 0 1 0 0 0 3 11 17 0 16 11 13 17 21 26 33 39 517 954 1151 1823 2324 2215 2610 3211 3856 4496 3506 3855 4174 4426 4564 4517 4192 3459 2140; woods 297395 247932 0 0 0 0
40 L chestnut: harvests 0 1 0 0 0 0 0 0 0 0 0 0 0 0 0 0 0 1 0 0 0 0 0 0 0 0 0 4 7 26 34 0 35 20 25 35 40 50 60 73 928 1557 1756 2520 2900 2550 2765 3071 3269 3298 2321 2270 2141 1924 1613 1218 767 321; woods 171620 294078 0 0 0 0
40 L chestnut: harvests 1 0 0 0 0 0 0 1 0 0 1 0 0 1 0 0 0 0 0 0 0 0 0 1 1 4 5 15 46 138 154 0 144 90 99 135 155 178 204 229 2781 3739 3579 4254 4065 3113 2924 2765 2471 2049 1250 1037 807 574 357 178 55; woods 136244 444482 0 0 0 0
25 L cherry: harvests 1 0 0 1 0 0 1 0 0 0 0 0 0 0 0 0 0 0 1 2 1 1 1 3 3 10 7 31 84 250 259 0 241 139 161 203 231 255 272 293 3378 3705 3029 2985 2380 1575 1274 1022 763 522 271 186 115 62 25 7; woods 69656 230064 120912 0 0 0
25 L chestnut: harvests 1 2 3 0 0 0 0 0 0 0 0 0 0 1 1 4 3 3 3 4 5 9 7 10 13 37 30 101 268 737 704 0 611 349 381 474 499 518 515 481 5267 4290 2772 2125 1338 734 488 325 195 105 45 25 12 4 1; woods 61466 326898 86922 0 0 0
15 L mulberry: harvests 1 3 3 0 0 0 0 0 0 0 1 2 3 3 1 2 4 5 7 8 9 11 13 18 19 61 43 133 343 907 808 0 669 375 399 473 479 468 426 341 3566 2123 1047 608 296 132 72 37 17 10 3 1 0 0; woods 38841 149005 35286 92074 0 0
10 L mulberry: harvests 2 3 2 0 0 0 1 3 4 2 3 0 0 2 3 5 7 8 9 12 14 17 20 24 31 86 68 157 426 1062 880 0 704 379 396 450 435 389 317 203 2009 764 249 97 37 10 6 3 1 0 0 0 0; woods 30819 81001 17440 105072 0 0
Elvira the Caretaker left 566, and 5720 lire
1901: 75 at 556 for 1500, 60 at 464 for 360, must 22950, air 6939, balance 1353
1902: must 14239, air 7450, balance -457
1903: 68 at 567 for 1360, must 12000, air 7742, balance 940
1904: 68 at 552 for 1360, 20 at 232 for 40, must 30000, air 9023, balance 440
1905: 68 at 537 for 1360, must 60000, air 11511, balance -80
1906: 68 at 527 for 1360, must 42926, air 12250, balance 115
1907: 30 at 517 for 600, must 0, air 11335, balance 300
1908: 30 at 522 for 600, must 29585, air 12250, balance -943
1909: 30 at 528 for 600, must 15250, air 12250, balance -341
1910: 30 at 534 for 600, must 15250, air 12250, balance -265
1911: 50 at 541 for 1000, must 17250, air 12250, balance 544
1912: 50 at 539 for 1000, must 17250, air 12250, balance 527
1913: 50 at 538 for 1000, must 17250, air 12250, balance 527
1914: 50 at 537 for 1000, must 17250, air 12250, balance 458
1915: 50 at 538 for 800, must 17250, air 12250, balance 327
1916: 68 at 543 for 1088, 500 at 225 for 500, must 60000, air 12725, balance 628
1917: 68 at 542 for 1088, must 49800, air 13272, balance 240
1918: 68 at 544 for 1088, must 36600, air 14274, balance 422
1919: 68 at 547 for 1564, must 36600, air 15289, balance 861
1920: 68 at 557 for 1564, must 32406, air 15815, balance 939
1921: 68 at 566 for 1564, must 24019, air 15900, balance 487
1922: 68 at 573 for 1564, must 22700, air 15900, balance 632
1923: 68 at 588 for 1564, must 22700, air 15900, balance 564
1924: 68 at 584 for 1564, must 22700, air 15900, balance 383
1925: 68 at 573 for 1564, must 22700, air 15900, balance 632
1926: must 15900, air 15900, balance -1168
1927: must 15900, air 15900, balance -1232
1928: must 15900, air 15900, balance -1232
1929: must 15900, air 15900, balance -1168
1930: must 15900, air 15900, balance -1232
1931: must 15900, air 15900, balance -1232
1932: must 15900, air 15900, balance -1232
1933: must 15900, air 15900, balance -1174
1934: must 15900, air 15900, balance -1268
1935: must 15900, air 15900, balance -1369
