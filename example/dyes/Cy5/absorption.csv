Wavelength (nm),Absorption
500,0.005
505,0.006
510,0.008
515,0.01
520,0.012
525,0.014
530,0.017
535,0.019
540,0.022
545,0.026
550,0.031
555,0.04
560,0.053
565,0.072
570,0.099
575,0.135
580,0.179
585,0.227
590,0.274
595,0.315
600,0.346
605,0.364
610,0.365
615,0.357
620,0.366
625,0.422
630,0.535
635,0.694
640,0.857
645,0.974
650,1
655,0.899
660,0.699
665,0.469
670,0.271
675,0.135
680,0.058
685,0.022
690,0.007
695,0.002
700,0
720,0
