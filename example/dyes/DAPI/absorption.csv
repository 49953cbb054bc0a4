Wavelength (nm),Absorption
300,0.083
305,0.126
310,0.183
315,0.256
320,0.345
325,0.449
330,0.562
335,0.679
340,0.79
345,0.886
350,0.958
355,0.997
360,1
365,0.955
370,0.865
375,0.745
380,0.609
385,0.473
390,0.349
395,0.244
400,0.162
405,0.102
410,0.061
415,0.035
420,0.019
425,0.01
430,0.005
435,0.002
440,0.001
445,0
700,0
