Golflengte (nm);Intensiteit
300;0
304;0
308;0,1
324;0,1
328;0,2
336;0,2
340;0,3
344;0,3
348;0,4
352;0,4
356;0,5
360;0,6
364;0,7
368;0,8
372;0,9
376;1
380;1,1
384;1,2
388;1,4
392;1,5
396;1,6
400;1,8
404;1,9
408;2,1
412;2,2
416;2,3
420;2,5
424;2,6
428;2,7
432;2,8
436;2,8
440;2,9
444;3
448;3
452;3,1
456;3,2
460;3,4
464;3,9
468;4,6
472;5,8
476;7,8
480;10,7
484;14,6
488;19,7
492;26
496;33
500;40,3
504;47,3
508;53,4
512;57,8
516;60,3
520;60,5
524;57,7
528;54,7
532;55
536;60,8
540;72,1
544;85,7
548;96,6
552;100
556;92,8
560;75,8
564;54,4
568;34,2
572;18,9
576;9,1
580;3,9
584;1,4
588;0,5
592;0,1
596;0
700;0
