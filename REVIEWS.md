# Reviews

Since these were written, the first review's gap 1 and the second's bugs 1 to 3 have been mended. So has
the root in the second's gap 1, but not the dimmer. The owner has kept the first's gaps 5 and 6 as built.

## 2027-01-07, at d61b4e3

I ran 24,000 random nested layouts through the built program, with random choices, each without
`--skip`, with 0 and with a limit. None crashed or broke the screen rule, the report and both files
always agreed, and `--skip 0` changed nothing. By hand I tried the edges of `--skip`, cut and odd JSON,
control characters, pipes, outputs linked to a capture, and 100,000 elements in several shapes.

Screens below are 1920x1080 and 2560x1080 unless given, and each list is a capture's `elements`.

### Bugs, worst first

**1. Click areas that stayed behind get healthy buttons shrunk, with no warning.** The ultrawide is
3440x1440. Everything is drawn rightly at 133%, and the click areas are still at their ordinary places.

    ordinary   [{"name":"shade","rect":[0,0,1920,1080],"click":[0,0,1920,1080]},
                {"name":"play","art":"p.png","rect":[810,420,300,90],"click":[810,420,300,90]}]
    ultrawide  [{"name":"shade","rect":[0,0,3440,1440],"click":[0,0,1920,1080]},
                {"name":"play","art":"p.png","rect":[1520,560,400,120],"click":[810,420,300,90]}]

- Right: 133%, and corrections for the two click areas alone, as with `--scale 133.33`. NOTES.md says
  that the scale goes by height "unless more elements keep their height in pixels", and neither element
  does. Without the `click` fields, it gives 133% and no faults.
- It did: "interface at 100%", `play` as `wrong size`, and `x +50, y +40, width -100, height -30`, with
  "0 left to fix by hand". A second such button is shrunk too.

**2. Ignoring a stretching bar has its healthy neighbor torn off, with no warning.**

    ordinary   [{"name":"level","art":"l.png","rect":[140,1000,60,60]},
                {"name":"xp","rect":[210,1000,990,60]},
                {"name":"bag","art":"b.png","rect":[1210,1000,60,60]}]
    ultrawide  [{"name":"level","art":"l.png","rect":[140,1000,60,60]},
                {"name":"xp","rect":[210,1000,1630,60]},
                {"name":"bag","art":"b.png","rect":[1850,1000,60,60]}]
    choices    [{"element":"xp","ignore":true}]

- Right: no faults, as without the choice. Rule 5 in NOTES.md leaves a healthy interface alone, and
  README.md says that "you can ignore one slot of a row, and the rest are still judged as that row".
  The ticket does say "by its ordinary place alone", but it asks for that to stop just this harm.
- It did: `stray bag has the anchor right, should have left`, and `x -640`, which puts the bag on top
  of the bar, with "0 left to fix by hand".
- Likewise, ignoring a panel at `[400,1000,1120,60]` that grows to 1760 wide gives `x +320` to a sibling
  icon that's at `[660,1000,60,60]` in both captures. Without the choice there's no fault.

**3. A wrapper with no rectangle and no partner holds its parent back, for nothing.**

    ordinary   [{"name":"map","art":"ring.png","rect":[1650,30,240,240]}]
    ultrawide  [{"name":"map","art":"ring.png","rect":[2200,30,320,240],"children":[
                 {"name":"pings","children":[{"name":"ping","rect":[2210,40,20,20]}]}]}]

- Right: `x +90, width -80`, to 2290,30, with nothing left. The map then ends at 2530 and the ping at
  2320, and a wrapper shares its parent's rectangle. That's the answer if `ping` is directly in `map`.
- It did: `x +40, width -80`, which is 50 pixels short, and "held back: a full correction would push
  something off the screen". It's the same if `pings` is empty.

**4. With `--skip`, a correction squashes an icon that had its shape.**

    ordinary   [{"name":"map","art":"ring.png","rect":[30,30,240,240],"children":[
                 {"name":"compass","art":"c.png","rect":[60,60,120,120]}]}]
    ultrawide  [{"name":"map","art":"ring.png","rect":[30,30,250,250],"children":[
                 {"name":"compass","art":"c.png","rect":[400,61,125,125]}]}]
    option     --skip 10

- Right: the compass is moved back and is still square. It's square in both captures, and its own
  correction isn't skipped. Without the option, it ends up 120x120.
- It did: `map/compass x -335, width -5 to 120x125`, and then listed the distortion that this makes as
  left to fix by hand. The ticket leaves a distorted icon that "remains", but there was none.

**5. A long list takes minutes if it has scrolled and lacks some rows.** Each row is
`{"art":"row.png","rect":[100,Y,300,10]}`. The ordinary capture has 100,000, with Y = 0, 10, 20 and so
on. The ultrawide has 90,000, with Y = -5, 5, 15 and so on.

- Right: seconds, as README.md says of a list of 100,000. It takes 2 s without the 5 pixels.
- It did: took 165 s. With 50,000 rows in the ultrawide, I stopped it at 280 s. A similar list of 10,000
  against 5,000 takes 5 s, so few games would meet this.

### Gaps for the owner to decide

README.md or NOTES.md allows each of these. I tried them, and they could hurt.

1. **`*` misses an unnamed element whose artwork is in a folder,** since the label `#1(ui/ring.png)` has
   a slash. README.md's choice for the screen's edges moved a named bar, left that map in the middle,
   and said "0 left to fix by hand". Games commonly give artwork by its path.
2. **A correction can put something on top of an element with no partner,** and no overlap is listed. A map
   went to 2290,30, over a toast at 2300,50 that only the ultrawide has. The same goes for what's ignored.
3. **A wide dialog is still torn apart without warning.** A centered title, and buttons 160 wide at
   x = 500 and 1260, all stay where they were. They're moved by 320, 0 and 640.
4. **Two different look-alikes, one in each capture, are taken for one.** A ring at 2400,900 was sent to
   30,30, with no warning.
5. **A follower with a chosen anchor is corrected if its parent's size is skipped** (open question 2).
   In bug 4, put the ultrawide compass at x = 61 and choose `{"element":"*/*","across":"natural"}`. It has
   no fault and its anchor is in parentheses, yet it's squashed to 120x125. SPEC.md says that a follower
   gets no correction.
6. **Skipping can make work** (open question 1). A child that was 7 pixels out held its map back by 7.
   And a zoomed icon whose own `height -3` is skipped is left distorted by its parent's new width.
7. **`--out n --fixed n` exits with 2 but still saves the corrections,** if `n` is a new file.

## 2027-01-08, at 8d21ef3

The code is as it was for the review above, so its findings stand. This one looked at plain runs, with
no options. I ran 20,000 random nested layouts on seven pairs of monitors. None crashed, no healthy one
was corrected, the order of named siblings didn't matter, and a fixed layout with nothing left needed
no more corrections. Another 20,000 got the same corrections with no names and just one artwork. By
hand I tried neighbors, hidden elements, backdrops, wrappers, a byte order mark, the game's own fields
in `--fixed`, nesting 256 deep, and up to 100,000 elements scattered, in wrappers or on hidden screens.

Screens are 1920x1080 and 2560x1080, and each list is a capture's `elements`.

### Bugs, worst first

Each of these ends with "0 left to fix by hand".

**1. A stray that runs into a healthy hotbar has the hotbar taken off center, or its chat box moved.**

    ordinary   [{"name":"chat","rect":[10,960,700,110]},
                {"name":"hotbar","art":"h.png","rect":[740,990,440,80]},
                {"name":"quest","art":"q.png","rect":[1230,990,60,80]}]
    ultrawide  the same, but for the hotbar, which is still centered, at x = 1060

- Right: `quest x +320` alone, which clears the overlap. That's the answer without `chat`, and without
  `quest` there's no fault. NOTES.md says of natural anchors that "neighbors that each have theirs keep
  them", and a centered element that sticks to an edge is what it calls a stray.
- It did: also `stray hotbar has the anchor center, should have left`, and `x -320`. The hotbar ends up
  off center, and 370 pixels from `quest`, where it had been 50.
- With `quest` at `[1200,990,100,80]` in both, the hotbar stays, and `chat` gets `x +320` instead. That
  takes it out of its corner, though it overlapped nothing.

**2. One hidden slot has a row torn apart, or left astray.** Both captures are the same here. A slot is
`{"name":"s0","art":"slot.png","rect":[X,1000,W,60]}`, and so on, and a hidden one has `"visible":false`.

- A healthy row from the left edge has W = 260 and X = 0, 270, 540, 810, 1080 and 1350, with `s4` hidden.
  - Right: no faults, as when `s4` is shown. NOTES.md says that close siblings "are judged and moved
    together", with no exception for hidden ones. The last ticket calls this harm wrong for an ignored slot.
  - It did: `s5 x +640`, which tears a visible slot off the row.
- A centered row that stayed behind has W = 200 and X = 420, 640, 860, 1080 and 1300.
  - Right: `x +320` for all five, as when all are shown. "Hidden elements are corrected too."
  - It did: "0 faults" with `s0` hidden. With `s0` and `s4` hidden, it moved the slots by 0, 320, 320, 320
    and 640, so the row is in three pieces once the game shows them.

**3. A backdrop that's zoomed to cover the screen is shrunk, unless its parent has just the screen's size.**

    ordinary   [{"name":"scene","rect":[0,0,1920,1080],"children":[
                 {"name":"sky","art":"sky.png","rect":[0,0,1920,1080]}]}]
    ultrawide  [{"name":"scene","rect":[0,-180,2560,1440],"children":[
                 {"name":"sky","art":"sky.png","rect":[0,-180,2560,1440]}]}]

- Right: the sky goes on covering the screen. NOTES.md says that "a backdrop that's zoomed to go on
  covering the screen is left alone", and it is if `scene` has no rectangle.
- It did: `scene y +180, height -360` and `scene/sky x +320, width -640`, which leaves 320 bare pixels
  at each side.
- The sky is shrunk to the same place if `scene` is a 16:9 frame at `[320,0,1920,1080]`. So it is if
  `scene` has artwork too, and then `scene` stays zoomed, so the two layers no longer line up.

**4. A bar in several pieces that crossed the whole screen, and stayed at the left, isn't noticed.**

    both       [{"name":"l","art":"l.png","rect":[0,960,640,120]},
                {"name":"m","art":"m.png","rect":[640,960,640,120]},
                {"name":"r","art":"r.png","rect":[1280,960,640,120]}]

- Right: `x +320` for each. NOTES.md says that an element strays "if it sticks to an edge though it was
  centered", and that neighbors are judged together. That's the answer for the same bar in one piece,
  and for these three if the bar is 97 pixels shorter at each end.
- It did: "0 faults", with all 640 new pixels empty at the right. It's the same for a full-screen
  picture in two halves, `[0,0,960,1080]` and `[960,0,960,1080]`.

### Gaps for the owner to decide

README.md or NOTES.md allows each of these, or can be read to. I tried them, and they could hurt.

1. **A root with no size has a healthy interface broken, with no warning.** In a parent at `[0,0,0,0]`
   in both captures, a map that kept to the right edge got `x -640`, and a centered crosshair `x -320`.
   They count as having come loose. So does a dimmer that reaches out of a centered 16:9 frame to cover
   the screen, and it's narrowed to 1920.
2. **A click area on a wrapper with no rectangle is judged against the wrapper's parent.** A wrapper has
   the `click` `[1800,980,80,80]`, and its one child, the picture, has that `rect`. If the picture moves to
   x = 2440 and the click area stays, there's no fault. If both stay, the correction moves the picture
   alone, and so breaks a button that worked.
3. **Wrappers with no rectangle part neighbors.** The healthy row of bug 2, all shown and each slot in
   its own wrapper, has `s5` moved by 640. A centered window and its close button, in two wrappers, were
   moved by 320 and 640.
4. **A `panel` that stretches over its neighbor is never corrected.** A chat panel that grew from 560 to
   1200 pixels, over the hotbar, is left to fix by hand. Without `kind` it gets `width -640`. NOTES.md says
   that stretching is corrected if it causes an overlap, and README.md only that a panel "may stretch".
5. **A blank full-screen dimmer with a `click` is centered, and not widened,** even if it's a panel. The
   320 pixels at each side are then neither dimmed nor blocked. Without `click` it gets `width +640`.
6. **A parked drawer that comes into view isn't reported if it keeps to the center.** One at
   `[-300,200,300,600]` was wholly on the screen at x = 20, with "0 faults".
