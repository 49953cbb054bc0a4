Wavelength (nm),Transmission (%)
340,0
598,0
600,0.4
602,3.3
604,23.5
606,71.5
608,91.7
610,94.6
612,95
648,95
650,94.6
652,91.7
654,71.5
656,23.5
658,3.3
660,0.4
662,0
900,0
