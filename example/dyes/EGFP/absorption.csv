Wavelength (nm),Absorption
300,0.001
308,0.001
312,0.002
316,0.003
320,0.004
324,0.005
328,0.007
332,0.01
336,0.013
340,0.018
344,0.023
348,0.029
352,0.036
356,0.045
360,0.054
364,0.064
368,0.075
372,0.086
376,0.098
380,0.11
384,0.122
388,0.134
392,0.146
396,0.159
400,0.172
404,0.185
408,0.2
412,0.215
416,0.233
420,0.252
424,0.274
428,0.298
432,0.324
436,0.352
440,0.381
444,0.412
448,0.447
452,0.489
456,0.541
460,0.599
464,0.664
468,0.737
472,0.815
476,0.892
480,0.957
484,0.996
488,1
492,0.942
496,0.788
500,0.58
504,0.376
508,0.214
512,0.107
516,0.047
520,0.018
524,0.006
528,0.002
532,0
700,0
