Wavelength (nm),Transmission
340,0
652,0
655,0.001
658,0.009
661,0.06
664,0.315
667,0.736
670,0.898
673,0.926
676,0.929
679,0.93
760,0.93
