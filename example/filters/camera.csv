Wavelength (nm),Quantum efficiency (%)
340,37
380,49
420,62
460,75
500,85
540,91
580,92
620,90
660,85
700,78
740,70
780,61
820,51
860,42
900,33
