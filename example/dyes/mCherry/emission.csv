Golflengte (nm);Intensiteit
340;0
550;0
555;0,1
560;0,2
565;0,7
570;2
575;5,1
580;11,3
585;22,3
590;38,6
595;59
600;79,5
605;94,7
610;100
615;98,2
620;92,1
625;83,1
630;72,9
635;63,1
640;54,4
645;47
650;40,6
655;35,4
660;31,4
665;28,1
670;25,2
675;22,4
680;19,7
685;17,1
690;14,5
695;12
700;9,8
705;7,8
710;6,1
715;4,6
720;3,5
725;2,5
730;1,8
735;1,3
740;0,9
745;0,6
750;0,4
755;0,2
760;0,2
765;0,1
770;0,1
775;0
900;0
