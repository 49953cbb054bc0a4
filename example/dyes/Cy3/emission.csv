Golflengte (nm);Intensiteit
340;0
525;0
530;0,1
535;0,4
540;2
545;7
550;19,5
555;42,3
560;71,7
565;95,1
570;100
575;91
580;74,9
585;59
590;48,3
595;43,8
600;43
605;42,7
610;41,2
615;39
620;36
625;32,1
630;27,7
635;23,1
640;18,6
645;14,5
650;10,9
655;7,9
660;5,6
665;3,8
670;2,5
675;1,6
680;1
685;0,6
690;0,3
695;0,2
700;0,1
705;0
900;0
