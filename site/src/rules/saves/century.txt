Chiara, finished in 2001, with 11196 lire
laurels: 23
habit: 22 bottles, old_vines
stars: 3 2 3 3 3 3 1 3 3 3 3 3 2 3 2 4 3 1 3 3 4 4 2 4 1 4 4 3 4 2 4 3 3 3 3 4 1 4 1 3 3 1 2 3 3 4 1 4 3 4 3 4 2 4 3 3 2 3 2 3 5 3 3 4 5 3 2 4 4 5 4 2 5 5 4 5 4 2 3 4 5 5 3 4 4 5 2 5 4 5 4 4 5 2 4 4 3 4 5 4 5 5 3 2 3 5 4 5 4 3 4 4 4 3 5 5 3 4 5 3 3 4 4 5 5
bottled: harvests 17504 12118 8684 6444 2177 2245 2312 2384 2455 2514 2576 2630 2689 2743 2780 4642 4653 4652 4662 4649 4645 4633 4593 4568 4523 4484 8806 6447 4815 4600 4635 4662 4704 4738 4784 31994 0 12663 0 9555 4865 0 9367 4766 4744 4736 0 9251 7577 18391 4913 4689 4725 4758 4807 4853 4934 5018 5123 5114 26993 10740 5868 5768 5534 5085 4341 8821 4042 3993 3954 0 7475 3724 3671 3598 3533 0 6542 3232 3206 3036 2930 2821 2700 2564 0 4345 1985 1847 1649 1454 1255 0 1694 722 606 510 618 275 222 185 144 0 158 58 42 28 17 11 6 3 1 1 0 0 0; woods 2795838 3311812 925002 1343273 1445007 823462
evaporated: harvests 42492 29681 20516 14256 4573 4505 4438 4366 4295 4236 4174 4120 4061 4007 3970 6608 6597 6598 6588 6600 6605 6617 6657 6682 6727 6766 14144 10503 7822 7400 7365 7338 7296 7262 7216 67997 0 28431 0 21805 11134 0 21993 11234 11256 11264 0 22109 18921 56602 15032 14309 14270 14238 14188 14140 14059 13973 13862 13370 72788 29377 16055 16141 16361 16791 17509 38241 17725 17736 17736 0 35036 17791 17778 17775 17751 0 34946 17700 18060 17611 17545 17478 17410 17330 0 33789 16668 16951 16838 16711 16565 0 31875 15927 15651 15339 25387 13036 12715 12375 12032 0 22182 10860 10447 10028 9590 9132 9862 8151 7646 7126 6588 6038 5470 4885 4287 3679 3060 2437 1815 1198 591; woods 7865048 3565893 377972 294039 5371500 2576755
100 L oak: harvests 0 0 0 0 0 0 0 0 0 0 0 0 0 0 0 0 0 0 0 0 0 0 0 0 0 0 0 0 0 0 0 0 0 0 0 0 0 0 0 0 0 0 0 0 0 0 0 0 0 0 0 0 0 0 0 0 0 0 0 0 2 0 0 0 0 0 0 0 0 0 0 0 0 0 0 0 0 0 0 0 0 1 2 1 1 2 0 5 4 6 6 9 10 0 39 25 31 41 111 73 90 112 141 0 451 285 356 443 551 687 1011 1103 1373 1711 2131 2652 3303 4114 5123 6380 7946 9894 12321 15344 19109; woods 490928 0 0 0 0 0
100 L acacia: harvests 0 0 0 0 0 0 0 0 0 0 0 0 0 0 0 0 0 0 0 0 0 0 0 0 0 0 0 0 0 0 0 0 0 0 0 2 0 0 0 0 0 0 0 0 0 0 0 0 0 0 1 0 0 0 0 0 0 0 0 0 0 0 0 0 0 0 1 2 2 1 1 0 5 4 5 5 6 0 20 12 17 19 22 26 34 39 0 123 73 92 109 133 161 0 486 299 359 432 1014 622 731 850 992 0 2725 1606 1857 2142 2463 2823 3742 3712 4184 4683 5200 5716 6206 6635 6948 7075 6917 6341 5167 3158; woods 478551 0 0 0 572374 0
60 L juniper: harvests 0 0 0 0 0 0 0 0 0 0 0 0 0 0 0 0 0 0 0 0 0 0 0 0 0 0 0 0 0 0 0 0 0 0 0 2 0 0 0 0 0 0 0 0 0 0 0 0 0 0 0 0 0 0 0 0 0 0 0 0 0 1 1 1 1 1 1 5 3 3 4 0 14 9 10 11 15 0 43 27 31 39 47 56 66 80 0 238 138 169 205 240 284 0 816 488 576 674 1481 886 1002 1137 1279 0 3225 1824 2016 2216 2421 2622 3229 2994 3130 3224 3261 3225 3102 2876 2541 2095 1556 962 397; woods 278357 0 0 0 336705 268651
60 L oak: harvests 1 0 0 0 0 0 0 0 0 0 0 0 0 0 0 0 0 0 0 0 0 0 0 0 0 0 0 0 0 0 0 0 0 0 0 1 0 0 0 0 0 0 0 0 0 0 0 0 0 1 0 0 0 0 0 0 0 0 0 1 13 9 4 6 8 9 10 36 18 23 27 0 76 47 53 65 78 0 212 128 155 174 206 237 274 319 0 864 490 577 659 749 851 0 2184 1246 1390 1545 3046 1729 1865 2000 2127 0 4677 2477 2554 2611 2638 2629 2919 2456 2314 2126 1894 1624 1326 1015 712 436 213 66; woods 631687 0 0 0 335491 269962
40 L chestnut: harvests 1 1 0 0 0 0 0 0 0 0 0 0 0 0 0 0 0 0 0 0 0 0 0 0 0 0 0 0 0 0 0 0 0 0 0 0 0 0 0 0 1 0 0 0 0 0 0 0 0 0 0 0 0 0 0 1 1 1 2 1 27 16 11 11 13 17 22 61 34 40 46 0 130 76 90 105 121 0 326 193 227 254 293 330 376 424 0 1094 609 692 773 854 940 0 2235 1229 1318 1407 2559 1401 1447 1488 1513 0 2969 1485 1444 1384 1299 1202 1213 932 792 649 507 374 256 158 83 34 8; woods 399109 189616 0 0 211073 170272
25 L chestnut: harvests 1 0 0 0 0 0 0 0 0 0 0 0 0 0 0 0 0 0 0 0 0 0 0 0 0 0 0 0 0 0 0 0 0 0 0 1 0 0 0 0 0 0 0 0 0 0 0 0 0 0 2 0 2 1 1 0 0 2 3 3 39 23 15 17 21 22 29 84 46 53 61 0 164 98 110 126 145 0 380 219 253 280 313 352 390 433 0 1059 575 641 693 748 800 0 1767 936 968 993 1672 881 875 860 836 0 1471 692 636 567 496 424 383 267 205 148 100 62 33 16 6 1; woods 243333 223626 0 0 128569 103328
15 L cherry: harvests 0 0 0 0 0 0 0 0 0 0 0 0 0 0 0 0 0 0 0 1 0 0 0 0 0 0 0 0 0 0 0 0 0 0 0 1 0 0 0 0 0 0 0 0 0 0 0 0 0 4 0 0 0 0 1 2 2 2 3 4 46 24 15 19 20 28 29 89 46 54 62 0 165 95 107 122 136 0 349 198 227 245 272 300 325 359 0 833 446 485 513 538 563 0 1166 598 597 588 928 470 451 424 398 0 624 278 239 198 164 127 105 65 44 27 16 8 4 1 0; woods 144172 133943 53306 0 76419 60927
15 L mulberry: harvests 1 0 0 0 0 0 0 0 0 0 0 0 0 0 0 0 0 0 0 0 0 0 0 0 0 0 0 0 0 0 0 0 0 0 0 2 0 0 0 0 0 0 0 0 0 0 0 0 2 2 2 2 3 3 3 4 4 4 7 7 92 50 31 37 42 47 58 161 84 97 109 0 275 156 176 193 215 0 522 291 324 341 370 399 424 450 0 990 512 540 555 564 571 0 1078 530 504 471 684 327 302 269 238 0 327 135 109 83 61 43 30 17 11 5 3 1 0 0; woods 136868 128010 51335 63951 73448 57693
granted roof
granted parcels
granted wedding
granted farm
granted university
granted seaside
granted surgeon
granted violin
granted vineyard
Elvira the Magnificent left 605, and 1958 lire
Tullio the Magnificent left 741, and 360 lire
Marisa the Patient left 814, and 18868 lire
Dario the Magnificent left 886, and 27395 lire
Chiara the Patient left 935, and 11196 lire
1901: 45 at 556 for 900, must 11250, air 6750, balance 386
1902: 45 at 558 for 900, must 22950, air 7335, balance 163
1903: 70 at 558 for 1400, inn, must 16950, air 7452, balance 1227
1904: 45 at 560 for 900, must 12637, air 7500, balance 359
1905: 45 at 558 for 900, must 12000, air 7500, balance 312
1906: 45 at 562 for 900, must 12000, air 7500, balance 372
1907: 45 at 567 for 900, must 12000, air 7500, balance 336
1908: 45 at 571 for 900, must 12000, air 7500, balance 336
1909: 45 at 573 for 900, must 12000, air 7500, balance 336
1910: 45 at 575 for 900, must 12000, air 7500, balance 336
1911: 45 at 578 for 900, must 100000, air 11140, balance -1300
1912: 30 at 579 for 600, bishop, must 0, air 10454, balance 1100
1913: 45 at 587 for 900, must 41094, air 11500, balance -181
1914: 45 at 588 for 900, must 0, air 10860, balance 600
1915: 45 at 591 for 720, must 31360, air 11500, balance -270
1916: 45 at 592 for 720, must 16000, air 11500, balance 68
1917: 45 at 594 for 720, must 0, air 10860, balance 420
1918: 45 at 595 for 720, must 31360, air 11500, balance -333
1919: 45 at 598 for 1035, must 16000, air 11500, balance 383
1920: 45 at 601 for 1035, must 16000, air 11500, balance 383
1921: 45 at 604 for 1035, must 16000, air 11500, balance 231
1922: 45 at 611 for 1035, must 0, air 10860, balance 535
1923: 45 at 618 for 1035, must 31360, air 11500, balance -61
1924: 70 at 625 for 1610, 80 at 502 for 1840, liner, must 26500, air 11500, balance 3867
1925: 45 at 619 for 1035, must 75000, air 14450, balance -890
1926: 45 at 630 for 1035, must 19950, air 14500, balance 96
1927: 45 at 638 for 1035, must 19000, air 14500, balance 174
1928: 45 at 644 for 1035, must 19000, air 14500, balance 79
1929: 45 at 653 for 2070, must 19000, air 14500, balance 1209
1930: 45 at 661 for 1530, must 19000, air 14500, balance 612
1931: 45 at 669 for 1530, must 19000, air 14500, balance 612
1932: 45 at 677 for 1530, must 19000, air 14500, balance 574
1933: 45 at 684 for 1530, must 19000, air 14500, balance 612
1934: 45 at 692 for 1530, must 19000, air 14500, balance 574
1935: 40 at 699 for 1360, tenor, must 18500, air 14500, balance 1809
1936: 45 at 705 for 1530, must 100000, air 16740, balance -2670
1937: 45 at 712 for 1530, must 40240, air 17500, balance -822
1938: 45 at 720 for 1530, must 22000, air 17500, balance 529
1939: 45 at 727 for 1530, must 22000, air 17500, balance 106
1940: 45 at 735 for 1260, must 22000, air 17500, balance -54
1941: 45 at 741 for 1260, must 22000, air 17500, balance -452
1942: 45 at 748 for 1260, must 22000, air 17500, balance 25
1943: 70 at 757 for 1960, 230 at 347 for 920, hospital, must 47500, air 17500, balance 2772
1944: 45 at 756 for 1260, must 22000, air 17500, balance -364
1945: 45 at 763 for 1260, must 22000, air 17500, balance -254
1946: 45 at 766 for 1800, must 22000, air 17500, balance 176
1947: 45 at 768 for 1800, must 0, air 16840, balance 1100
1948: 45 at 771 for 1800, must 43340, air 17500, balance -504
1949: 45 at 774 for 1800, must 22000, air 17500, balance 286
1950: 45 at 777 for 1800, must 22000, air 17500, balance 176
1951: 45 at 779 for 1800, must 22000, air 17500, balance 286
1952: 45 at 783 for 3240, must 22000, air 17500, balance 1616
1953: 45 at 786 for 3240, must 0, air 16840, balance 2540
1954: 45 at 789 for 3240, must 43340, air 17500, balance 546
1955: 45 at 792 for 3240, must 22000, air 17500, balance 1616
1956: 50 at 796 for 3600, film_star, must 22500, air 17500, balance 5567
1957: 45 at 799 for 3240, must 22000, air 17500, balance 1726
1958: 45 at 803 for 3870, must 22000, air 17500, balance 2158
1959: 45 at 806 for 3870, must 22000, air 17500, balance 2246
1960: 45 at 810 for 3870, must 22000, air 17500, balance 2246
1961: 45 at 814 for 3870, must 22000, air 17500, balance 1556
1962: 45 at 818 for 3870, must 0, air 16840, balance 2370
1963: 45 at 822 for 3870, must 43340, air 17500, balance 766
1964: 40 at 825 for 3440, hunters, must 21500, air 17500, balance 5037
1965: 45 at 830 for 3870, must 22000, air 17500, balance 1556
1966: 45 at 834 for 3870, must 22000, air 17500, balance 1446
1967: 45 at 837 for 3870, must 22000, air 17500, balance 1446
1968: 45 at 841 for 3870, must 22000, air 17500, balance 1556
1969: 45 at 844 for 3870, must 0, air 16840, balance 2370
1970: 45 at 846 for 3870, must 43340, air 17500, balance 549
1971: 45 at 850 for 3870, must 22000, air 17500, balance 1446
1972: 45 at 853 for 2745, must 22000, air 17500, balance 233
1973: 45 at 854 for 2745, must 22000, air 17500, balance 321
1974: 70 at 857 for 4270, 130 at 660 for 4420, grocer, must 37500, air 17500, balance 13802
1975: 22 at 855 for 1342, must 19700, air 17500, balance -986
1976: 22 at 861 for 1342, must 19700, air 17500, balance -887
1977: 22 at 866 for 1342, must 19700, air 17500, balance -887
1978: 22 at 872 for 1342, must 19700, air 17500, balance -1065
1979: 22 at 876 for 1342, must 0, air 16909, balance -158
1980: 22 at 881 for 1342, must 38809, air 17500, balance -1944
1981: 22 at 886 for 1342, must 19700, air 17500, balance -1987
1982: 22 at 889 for 1342, must 19700, air 17500, balance -2086
1983: 22 at 894 for 1342, must 19700, air 17500, balance -1987
1984: 22 at 897 for 2134, must 19700, air 17500, balance -1294
1985: 22 at 901 for 5038, must 19700, air 17500, balance 1531
1986: 50 at 904 for 11450, chef, must 22500, air 17500, balance 16905
1987: 22 at 902 for 5038, must 19700, air 17500, balance 1610
1988: 22 at 904 for 5038, must 19700, air 17500, balance 1610
1989: 22 at 907 for 5038, must 19700, air 17500, balance 1531
1990: 22 at 911 for 5038, must 19700, air 17500, balance 1709
1991: 22 at 913 for 5038, must 19700, air 17500, balance 1709
1992: 22 at 916 for 5038, must 19700, air 17500, balance 1531
1993: 22 at 918 for 5038, must 19700, air 17500, balance 1610
1994: 22 at 920 for 5038, must 19700, air 17500, balance 1709
1995: 22 at 923 for 5038, must 19700, air 17500, balance 1531
1996: 22 at 925 for 5038, must 19700, air 17500, balance 1531
1997: 22 at 927 for 5038, must 19700, air 17500, balance 1610
1998: 22 at 929 for 5038, must 19700, air 17500, balance 1610
1999: 22 at 931 for 5038, must 19700, air 17500, balance 1709
2000: 22 at 933 for 5038, must 19700, air 17500, balance 1709
