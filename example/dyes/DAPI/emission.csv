Wavelength (nm),Emission
340,0
356,0
364,0.001
372,0.003
380,0.01
388,0.024
396,0.055
404,0.112
412,0.208
420,0.347
428,0.523
436,0.714
444,0.88
452,0.982
460,1
468,0.969
476,0.902
484,0.807
492,0.697
500,0.582
508,0.47
516,0.369
524,0.284
532,0.217
540,0.165
548,0.126
556,0.096
564,0.072
572,0.054
580,0.04
588,0.029
596,0.021
604,0.015
612,0.01
620,0.006
628,0.004
636,0.003
644,0.002
652,0.001
660,0
900,0
