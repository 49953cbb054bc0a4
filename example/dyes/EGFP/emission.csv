Wavelength (nm),Emission
340,0
472,0
476,0.002
480,0.008
484,0.028
488,0.082
492,0.201
496,0.401
500,0.659
504,0.893
508,1
512,0.981
516,0.894
520,0.768
524,0.637
528,0.525
532,0.441
536,0.38
540,0.334
544,0.302
548,0.278
552,0.255
556,0.232
560,0.207
564,0.181
568,0.156
572,0.13
576,0.107
580,0.086
584,0.068
588,0.052
592,0.039
596,0.029
600,0.021
604,0.015
608,0.01
612,0.007
616,0.004
620,0.003
624,0.002
628,0.001
632,0.001
636,0
900,0
