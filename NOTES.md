# Notes

## Rules that must always hold

1. A child that merely follows its misplaced parent gets no correction of its own.
2. An overlap that my ordinary layout already has is never reported as a fault.
3. Corrections are in whole pixels.
4. No correction pushes something that I can see off the screen, not even a child that's carried
   along by its parent.
5. An interface that already suits my monitor and my choices is left alone, at any scale that I give.
6. My captures and my choices are never overwritten.
7. What I ignore gets no correction and is in no fault.
8. What takes my anchor ends up where that puts it, give or take rounding, unless something is listed
   as held back.
9. The report and both saved files agree on where everything ends up.
10. `--skip 0` gives just what I get without the option.
11. A wrapper gives the same report with four zeros in both captures as with no rectangle.
12. Hiding some slots of a healthy row gets nothing corrected.
13. Putting all my artwork in a folder doesn't change what `*` or `*/*` matches.

## Other rules

These add to SPEC.md and README.md, and use README.md's words. Its known limits are the exceptions.

### Input, scale and rounding

- The second capture may not have a narrower shape than the first.
- If `--scale`, `--choices` or `--skip` is given twice, only the last is read.
- The scale is guessed to go by the screen's height, unless more elements keep their height in pixels.
  If that's a tie, it's the one at which more of them are anchored. The heading rounds half a percent up.
- What's scaled with its parent may be off by more than the allowance, by as much as that scaling
  magnifies rounding, except for a click area that had its button's own edges.

### Pairing and wrappers

- Elements are only paired if their parents are, and never if they have different names.
- Look-alikes that are all where their natural anchors put them are paired by that. Otherwise they're
  paired by their order, and if one capture has fewer, by an anchor that they all fit. Those that lie in
  the same place are told apart by where their contents are.
- When the whole interface decides the scale for look-alikes, the width's is used only if it explains
  more heights. Those of wrappers, and of what's just as high as the screen, don't count.
- An element with no partner is listed, even in what I ignore. It moves with its parent's left and top
  edges, and is neither judged nor corrected.
- A wrapper in the ultrawide capture is taken to fill its parent in both. If only the ordinary capture
  leaves the rectangle out, it filled its parent there, and is judged as a frame.
- A wrapper's four zeros are the file's own numbers, before any rounding. Any wrapper's `children` may be
  an empty list.

### Anchors

- An element strays if it slides or is adrift, if it sticks to one edge though it was in the far
  third, or if it sticks to an edge though it was centered. It's given its natural anchor. Keeping
  to the center is accepted from anywhere, unless that causes an overlap or parts it from its neighbors.
- Centered means within a hundredth of the parent's size.
- Stretching is corrected if it distorts an icon, that of a child or a neighbor included, or causes
  an overlap, or if the parent's growth doesn't explain it. A frame across the whole screen may go on
  stretching, and then its icons are corrected one by one. Harmless stretching is left alone, such as
  a chat frame that has grown from 400 pixels to 533, even if it has also come away from its edge.
- Something that covered the ordinary screen and sits at one side of the ultrawide one is centered.
  If it's empty, and is a panel or has no artwork, it's widened instead.
- Larger artwork that the game has zoomed in its own shape is treated as an icon, unless it's a panel.
- A zoomed backdrop is one whatever its `kind`, and has no fault of its own. A parent that has its
  rectangle, give or take rounding, counts as part of it, and so does such a parent of that one.
- A click area that filled its button has to go on filling it. A smaller one has to be anchored in it.

### Neighbors

- Siblings that are within a thirtieth of the screen's height of each other, and are of like height or
  lie one on the other, are judged and moved together. Those that each have their natural anchor keep it,
  like a chat box beside a hotbar, even in a dialog, or if rounding takes a center into the next third.
- What takes a dialog along may be hidden, and so may what it takes. Something that covered the screen
  takes one along if it's centered, and not if it's widened. Neighbors that are judged to keep to the
  other edge all stay with that.
- A row only has paired siblings, and includes those that I ignore. It counts as shown for `natural` too.
- When neighbors are in a new overlap that the usual corrections would leave, only that overlap decides
  which pieces stay. The rest get the natural anchor for their center without those pieces. A part that's
  cut off goes by its own center if it has a piece with its natural anchor. Any other parts go by the
  center of them all, so that a row that slid stays whole.
- An ignored neighbor counts as shown if it or its row was shown in the ordinary capture. If neighbors have
  different anchors, one that's ignored at an end of them all also counts toward the center of those at
  that end. In an overlap, it's part of each piece that it adjoins.

### Overlaps and the screen's edges

- Only shown elements that have artwork or no children can overlap, on the screen, and not with an
  ancestor. If two such elements overlap, what's on them isn't listed too.
- A correction may cause an overlap, so long as the report lists it as left to fix. An overlap that's due
  to `--skip` or to a choice is no reason to move anything. It's due to a choice if the two would be clear
  of each other with no anchors chosen.
- A correction that would push something off the screen stops at the edge, or is dropped if there's no
  room at all, and is listed as held back. That includes carrying off a child that's ignored or skipped.
  So a drawer that's parked beyond the right edge at 16:9, and comes into view, is only moved to the edge.
- Neighbors that end up with the same anchor, chosen or guessed, stop short by as much, if there's room
  for them all. They do so even if one's correction is then skipped. In a parent whose new size is
  skipped, that goes by their guessed anchors alone.
- Hidden elements are corrected too. They may be moved off the screen, and so may click areas and what
  hangs over an edge with half a pixel at most on the screen.
- Nothing is shrunk to nothing. What has no thickness in the ordinary capture keeps one pixel.

### Choices

- A chosen anchor outranks every guess. Other elements are judged by the anchors that were captured, so
  they neither follow a choice nor give way to one. But a centered title takes its dialog along if I give
  it the center, and not if I give it an edge.
- `natural` goes by the ordinary file's own numbers, and by all the neighbors, whatever is chosen for
  them. A panel that stretches is only a neighbor once it has a chosen anchor.
- An anchor in parentheses doesn't change the wording of a fault either.
- A choice that only matches what's passed over, or what's in an ignored element, has still matched.
- A `/` in a name is like the one between a parent and its child. A `/` in a choice matches those
  anywhere, and one in artwork too if it comes after a `(` that's still open.
- In a choice, `null` is a wrong value.

### Skipping

- `--skip` goes by a correction's amounts after any stopping short, and takes parents before their
  children.
- If a parent's new size is skipped, what merely followed it isn't listed as skipped. What has come loose
  in it is placed in the size that it keeps, and so is a child that I've anchored, which isn't merely
  following. That can take a correction with no row under Faults, and my anchor is still in parentheses.
- An anchor of mine along either axis, even in parentheses, keeps the element's whole correction from
  being skipped, but not its click area's or its children's.
