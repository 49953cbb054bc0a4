Wavelength (nm),Transmission (%)
340,0
418,0
420,0.4
422,3.3
424,23.5
426,71.5
428,91.7
430,94.6
432,95
468,95
470,94.6
472,91.7
474,71.5
476,23.5
478,3.3
480,0.4
482,0
900,0
