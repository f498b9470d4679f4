1920x1080 -> 3440x1440, interface at 133%, 9 elements paired

Anchors
  health                 left     (top)
  minimap                stretch  (top)
  minimap/#0(arrow.png)  stretch  (middle)
  #2(crosshair.png)      left     (middle)
  hotbar                 center   (bottom)
  hotbar/#0(slot.png)    (left)   (middle)
  hotbar/#1(slot.png)    (right)  (middle)
  quest                  left     (bottom)
  menu                   right    (bottom)

Faults
  distorted icon        minimap                is 430x320, should be 320x320
  distorted icon        minimap/#0(arrow.png)  is 43x32, should be 32x32
  new overlap           hotbar/#0(slot.png)    overlaps quest
  new overlap           hotbar/#1(slot.png)    overlaps quest
  separated click area  menu                   is 80x80 at 3320,1320, but takes clicks in 96x96 at 2432,1312
  stray                 #2(crosshair.png)      has the anchor left, should have center
  stray                 quest                  has the anchor left, should have right

Corrections
  minimap            x +124, width -110  to 320x320 at 3080,40
  #2(crosshair.png)  x +440              to 64x64 at 1688,688
  quest              x +880              to 320x96 at 2480,1320
  menu/(click area)  x +880              to 96x96 at 3312,1312

7 faults, 4 corrections, 0 left to fix by hand
