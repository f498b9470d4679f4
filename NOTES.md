# Notes

## Open questions

1. Should a parent be held back from its ordinary size, if that would shrink a zoomed backdrop in it?
   It's "judged as now", so it's resized, and a backdrop that was scaled with it follows, by rule 1.
   That can squash the backdrop or leave the sides bare, and the report doesn't say so. It takes a
   parent that has another rectangle than the backdrop, and has the wrong size or my anchor.

## Rules that must always hold

1. A child that merely follows its misplaced parent gets no correction of its own.
2. An overlap that my ordinary layout already has is never reported as a fault.
3. Corrections are in whole pixels.
4. No correction pushes something that I can see off the screen, not even a child that's carried
   along by its parent.
5. An interface that already suits my monitor and my choices is left alone, at any scale that I give.
6. My captures and my choices are never overwritten.
7. What I ignore gets no correction and is in no fault.
8. What takes my anchor ends up where that puts it, give or take rounding, unless something is listed
   as held back.
9. The report and both saved files agree on where everything ends up.
10. `--skip 0` gives just what I get without the option.
11. A wrapper gives the same report with four zeros in both captures as with no rectangle.
12. Hiding some slots of a healthy row gets nothing corrected.
13. Putting all my artwork in a folder doesn't change what `*` or `*/*` matches.

## Other rules

- Captures are in the small JSON format that README.md describes, and in no engine's own.
- Without `--scale`, the interface is taken to scale with the screen's height, unless more elements
  keep their height in pixels. If that's a tie, it has the scale at which more of them are anchored.
  Corrections are in the ultrawide capture's pixels.
- `--scale` takes the place of that guess in pairing, the allowance for rounding, the faults and the
  corrections. It says how large things should be, so look-alikes may still be compared at the
  width's scale. If it's given twice, only the last is read. The heading rounds half a percent up.
- The second capture may not have a narrower shape than the first.
- Lengths count as equal within 2 pixels, or a little more if the interface is scaled up. An overlap
  has to be deeper than that to be reported. What's scaled with its parent may be further off, by as
  much as that scaling magnifies rounding, except for a click area that had its button's own edges.
- An overlap in the ordinary capture counts however slight it is, before any rounding. Only a
  billionth of a pixel or less is taken for edges that meet, since floats can't tell those apart.
- Elements are only paired if their parents are, and never if they have different names. Look-alikes
  that are all where their natural anchors put them are paired by that. Otherwise they're paired by
  their order, and if one capture has fewer, by an anchor that they all fit. Those that lie in the
  same place are told apart by where their contents are. Their sizes are compared as if the game
  scaled with the screen's width, if that explains more of their heights. If their own heights fit
  both scales equally well, that's done if it explains more heights in the whole interface, apart
  from those of wrappers with no rectangle and of what's just as high as the screen.
- An element with no partner is listed, and moves with its parent's left and top edges, but is
  neither judged nor corrected.
- A wrapper with no rectangle in the ultrawide capture is taken to fill its parent in both. If only
  the ordinary capture leaves the rectangle out, it filled its parent there, and is judged as a frame.
- Four zeros only make a wrapper of an element whose partner has them too. They're the file's own
  numbers, before any rounding. Its `children` may be an empty list, as any wrapper's may.
- An element's natural anchor is left, center or right, by the third of its parent that its center
  was in. The same goes for top, middle and bottom. Neighbors that each have theirs keep them, even if
  rounding takes a center into the next third.
- An element strays if it slides or is adrift, if it sticks to one edge though it was in the far
  third, or if it sticks to an edge though it was centered. It's given its natural anchor. Keeping
  to the center is accepted from anywhere, unless that causes an overlap or parts it from its neighbors.
- When something was centered, stuck to an edge and is given the center, so is each sibling that
  stuck to that edge and whose center was in the middle third of their parent. Either may be hidden.
  Centered means within a hundredth of the parent's size, and a backdrop counts. Neighbors go by the
  center of them all, for both parts of this rule. But a neighbor that has its own natural anchor, like
  a chat box beside a hotbar, keeps it. Neighbors that are judged to keep to the other edge all stay
  with that, and a blank sheet is still widened.
- Stretching is corrected if it distorts an icon, that of a child or a neighbor included, or causes
  an overlap, or if the parent's growth doesn't explain it. A frame across the whole screen may go on
  stretching, and then its icons are corrected one by one. Harmless stretching is left alone, such as
  a chat frame that has grown from 400 pixels to 533, even if it has also come away from its edge.
- Something that covered the ordinary screen and sits at one side of the ultrawide one is centered.
  If it's empty, and is a panel or has no artwork, it's widened instead.
- Larger artwork that the game has zoomed in its own shape is treated as an icon, unless it's a panel.
- A backdrop that's zoomed to go on covering the screen has no fault and gets no correction, whatever
  it's in and whatever its `kind`. Nor does a parent that has its rectangle in both captures, give or
  take rounding, or such a parent of that one. Any other parent is judged as usual, and is held back if
  it would push the backdrop further off the screen. What comes into view over a backdrop is still
  listed as overlapping it.
- Siblings that are within a thirtieth of the screen's height of each other, and are of like height or
  lie one on the other, are judged and moved together.
- Shown and hidden siblings aren't neighbors, but if any of a row is shown, all of it counts as shown
  for that, and for `natural`. A row is paired siblings that had the same top and height in the ordinary
  capture, give or take rounding, each close enough to the next to be its neighbor. It includes what's
  ignored. Nothing hidden is in an overlap.
- When neighbors are in a new overlap, those that adjoin and share an anchor are one piece. A piece that
  has the natural anchor for its own center, and is in no such overlap, stays. If the usual corrections
  would leave an overlap, only that one counts, and the rest get the natural anchor for their center
  without the piece. What it cuts off goes by its own center if it has a piece with its natural anchor.
  Any other parts go by the center of them all, so that a row that slid stays whole.
- Overlaps are between shown elements that have artwork or no children, on the screen, and not with
  an ancestor. If two such elements overlap, what's on them isn't listed too.
- A click area that filled its button has to go on filling it. A smaller one has to be anchored in it.
- Nothing is shrunk to nothing. What has no thickness in the ordinary capture keeps one pixel.
- What hangs over an edge with half a pixel at most on the screen isn't visible.
- Hidden elements are corrected too. They, click areas and anything else that isn't visible may be
  moved off the screen.
- The rule about the screen wins over an element's right place. A drawer that's parked beyond the
  right edge at 16:9, and comes into view on an ultrawide, is only moved as far as the edge.
- A correction that would push something off the screen stops at the edge, or is dropped if there's
  no room at all. Neighbors that are moved with it stop short by as much, if there's room for them all.
  The report lists them as held back, along with any fault that remains.
- A correction may cause an overlap, so long as the report lists it as left to fix.
- A chosen anchor outranks every guess above. Other elements are judged by the anchors that were
  captured, so a neighbor doesn't follow a choice. A centered title takes its dialog along if I give it
  the center, and not if I give it an edge.
- Neighbors that end up with the same anchor stop short together, whether it was chosen or guessed. In a
  parent whose new size is skipped, that goes by their guessed anchors alone.
- `natural` goes by the ordinary file's own numbers, and by all the neighbors, whatever is chosen for
  them. A panel that stretches is only a neighbor once it has a chosen anchor.
- An overlap is caused by a choice if the two would be clear of each other with no anchors chosen.
  It's left to fix, and is no reason to move either of them. Nothing gives way to a choice.
- In a parent that has or is given its ordinary size, a chosen anchor changes neither the corrections
  nor the wording of a fault.
- An ignored element joins its neighbors into one and counts toward their center, for `natural` too.
  That goes by where it was in the ordinary capture, and whether it or its row was shown. Its own anchor
  counts for nothing. Where neighbors have different anchors, one that's ignored at an end of them all
  also counts toward the center of those at that end. In an overlap, it's part of each piece that it
  adjoins.
- The parent of an ignored element may stop short to keep it on the screen. What has no partner in it
  is still listed under "Not paired".
- A choice that only matches what's passed over, or what's in an ignored element, has still matched.
- A `/` in a name is like the one between a parent and its child. A `/` in a choice matches those
  anywhere, and one in artwork too if it comes after a `(` that's still open.
- In a choice, `null` is a wrong value. If `--choices` or `--skip` is given twice, only the last is
  read.
- `--skip` goes by a correction's amounts after any stopping short, and takes parents before their
  children. One that's held back and skipped is still listed as held back, and its neighbors still stop
  short by as much.
- A parent stops short, and is listed as held back, rather than carry a skipped child off the screen.
- If a parent's new size is skipped, what merely followed it gets no correction, and isn't listed as
  skipped. A child that I've anchored isn't merely following. It's placed by that anchor in the size that
  the parent keeps, and so is what has come loose. That can take a correction with no row under Faults,
  and my anchor is still in parentheses.
- An anchor of mine along either axis, even in parentheses, keeps the element's whole correction from
  being skipped, but not its click area's or its children's.
- An overlap that skipping leaves or causes is no reason to move anything.
