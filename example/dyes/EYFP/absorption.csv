Wavelength (nm),Absorption
300,0
308,0
312,0.001
324,0.001
328,0.002
332,0.002
336,0.003
340,0.004
344,0.005
348,0.006
352,0.007
356,0.009
360,0.01
364,0.012
368,0.014
372,0.016
376,0.018
380,0.02
384,0.022
388,0.024
392,0.025
396,0.027
400,0.028
404,0.029
408,0.03
412,0.031
416,0.031
420,0.032
424,0.034
428,0.038
432,0.043
436,0.052
440,0.065
444,0.082
448,0.104
452,0.132
456,0.164
460,0.199
464,0.236
468,0.272
472,0.305
476,0.335
480,0.361
484,0.392
488,0.427
492,0.476
496,0.555
500,0.671
504,0.808
508,0.933
512,1
516,0.968
520,0.786
524,0.527
528,0.291
532,0.132
536,0.049
540,0.015
544,0.004
548,0.001
552,0
700,0
