Wavelength (nm),Transmission (%)
340,0
492.5,0
495,0.4
497.5,5.6
500,47.5
502.5,89.4
505,94.6
507.5,95
542.5,95
545,94.6
547.5,89.4
550,47.5
552.5,5.6
555,0.4
557.5,0
900,0
