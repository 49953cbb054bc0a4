Golflengte (nm);Intensiteit
300;0,7
305;0,8
310;1
315;1,2
320;1,4
325;1,6
330;1,8
335;2,1
340;2,4
345;2,7
350;3
355;3,3
360;3,6
365;3,8
370;4,1
375;4,3
380;4,5
385;4,7
390;4,8
395;4,9
405;4,9
410;4,8
415;4,7
420;4,5
425;4,3
430;4,1
435;3,8
440;3,6
445;3,3
450;3,1
455;2,8
460;2,7
465;2,6
470;2,8
475;3,1
480;3,8
485;5
490;6,7
495;9
500;12,1
505;16
510;20,6
515;25,8
520;31,3
525;36,9
530;42,4
535;47,6
540;52,5
545;57,6
550;62,3
555;65,6
560;69,2
565;74,4
570;81,6
575;89,8
580;96,7
585;100
590;96,9
595;83,7
600;63,9
605;42,9
610;25,4
615;13,3
620;6,1
625;2,5
630;0,9
635;0,3
640;0,1
645;0
700;0
