Wavelength (nm),Emission
340,0
490,0
493,0.001
496,0.003
499,0.008
502,0.021
505,0.049
508,0.105
511,0.201
514,0.344
517,0.528
520,0.726
523,0.895
526,0.99
529,1
532,0.962
535,0.889
538,0.795
541,0.694
544,0.599
547,0.518
550,0.454
553,0.405
556,0.368
559,0.337
562,0.313
565,0.295
568,0.279
571,0.264
574,0.248
577,0.231
580,0.213
583,0.195
586,0.176
589,0.157
592,0.139
595,0.121
598,0.105
601,0.089
604,0.075
607,0.063
610,0.052
613,0.042
616,0.034
619,0.027
622,0.021
625,0.017
628,0.013
631,0.01
634,0.007
637,0.005
640,0.004
643,0.003
646,0.002
649,0.001
655,0.001
658,0
898,0
