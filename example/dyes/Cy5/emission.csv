Wavelength (nm),Emission
340,0
620,0
624,0.001
628,0.004
632,0.011
636,0.028
640,0.065
644,0.134
648,0.247
652,0.407
656,0.601
660,0.795
664,0.942
668,1
672,0.973
676,0.887
680,0.761
684,0.619
688,0.486
692,0.377
696,0.298
700,0.248
704,0.221
708,0.207
712,0.2
716,0.193
720,0.186
724,0.178
728,0.168
732,0.157
736,0.143
740,0.129
744,0.114
748,0.099
752,0.084
756,0.07
760,0.058
764,0.047
768,0.037
772,0.029
776,0.022
780,0.017
784,0.012
788,0.009
792,0.006
796,0.004
800,0.003
804,0.002
808,0.001
816,0.001
820,0
900,0
