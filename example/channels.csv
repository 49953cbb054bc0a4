channel,lasers,filters
Blue,405,BP450-50 + camera
Green,488,BP525-50 + camera
Orange,561,BP585-30 + camera
Red,561,BP630-50 + camera
Far red,640,LP665 + camera
