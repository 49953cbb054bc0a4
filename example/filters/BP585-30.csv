Wavelength (nm),Transmission (%)
340,0
562,0
563.5,0.1
565,0.4
566.5,1.9
568,9.3
569.5,34.6
571,71.5
572.5,89.4
574,93.9
575.5,94.8
577,95
592,95
593.5,94.9
595,94.6
596.5,93.1
598,85.7
599.5,60.4
601,23.5
602.5,5.6
604,1.1
605.5,0.2
607,0
900,0
