# What Ultrawide Broke

This command is for a player who wants to fix a game's interface for an ultrawide monitor, using the
game's layout files. You give it two *captures*, which list the interface's rectangles on an ordinary
screen and on the ultrawide one. It pairs their elements, infers how each is anchored, reports what the
wider screen broke, and works out corrections in whole pixels.

## Running it

From this folder, build the program and run it on the demo's two captures, with the ordinary one first:

    stet build
    tmp/main demo/ordinary.json demo/ultrawide.json --out tmp/corrections.json --fixed tmp/fixed.json

That saves the corrections and the fixed layout, and prints this report:

    1920x1080 -> 3440x1440, interface at 133%, 9 elements paired

    Anchors
      health                 left     (top)
      minimap                stretch  (top)
      minimap/#0(arrow.png)  stretch  (middle)
      #2(crosshair.png)      left     (middle)
      hotbar                 center   (bottom)
      hotbar/#0(slot.png)    (left)   (middle)
      hotbar/#1(slot.png)    (right)  (middle)
      quest                  left     (bottom)
      menu                   right    (bottom)

    Faults
      distorted icon        minimap                is 430x320, should be 320x320
      distorted icon        minimap/#0(arrow.png)  is 43x32, should be 32x32
      new overlap           hotbar/#0(slot.png)    overlaps quest
      new overlap           hotbar/#1(slot.png)    overlaps quest
      separated click area  menu                   is 80x80 at 3320,1320, but takes clicks in 96x96 at 2432,1312
      stray                 #2(crosshair.png)      has the anchor left, should have center
      stray                 quest                  has the anchor left, should have right

    Corrections
      minimap            x +124, width -110  to 320x320 at 3080,40
      #2(crosshair.png)  x +440              to 64x64 at 1688,688
      quest              x +880              to 320x96 at 2480,1320
      menu/(click area)  x +880              to 96x96 at 3312,1312

    7 faults, 4 corrections, 0 left to fix by hand

The exit code is 0 whether or not there are faults, 2 if the input or the command line can't be
used, and 3 if an output couldn't be written.

## A capture

A capture is a JSON file with the screen's size and a nested list of its elements. Capture the same
moment of the game on both screens, since any other change looks like a fault.

    {"width": 1920, "height": 1080, "elements": [
      {"name": "minimap", "art": "ring.png", "rect": [1650, 30, 240, 240], "children": [
        {"art": "arrow.png", "rect": [1758, 138, 24, 24]}]},
      {"rect": [1830, 990, 60, 60], "click": [1824, 984, 72, 72]}]}

| Field | Meaning |
|-|-|
| `rect` | Left, top, width and height, from the top left of the **screen**. An element with `children` may leave it out, and is then a *wrapper*, which shares its parent's. Four zeros in both captures mean the same. |
| `name`, `art` | Its name and its artwork, if it has them. |
| `click` | Where it responds to the mouse, written like `rect`. |
| `visible` | `false` hides it and all that's in it. |
| `kind` | `"icon"` must keep its shape, and `"panel"` may stretch. By default, artwork up to half the screen's width and height is an icon. This is read from the ordinary capture. |
| `children` | The elements in it. |

Other fields are allowed. Edges are rounded to the nearest pixel as they're read, though a hairline
keeps the pixel that holds most of it. A screen's side may be up to 100,000 pixels, other numbers up
to 1,000,000 either way, and nesting 256 deep.

## Reading the report

Each element has a label, which is its name after those of its parents. An unnamed element is called by
its position in its list, from 0, and its artwork.

**Anchors** says how each element behaves in its parent, first across and then down. It may keep to an
edge or to the center, or `stretch`. It may also `slide` in proportion to its parent, or be `adrift` if
nothing explains where it is. An anchor in parentheses is a guess, since the parent has the same size in
both captures. An element's *natural* anchor is the one for the third of its parent that its center was
in.

**Faults** lists icons that have lost their shape, overlaps that the ordinary capture doesn't have, and
click areas that have left their buttons. Anything else that needs a correction is a `stray`, or has the
`wrong size`.

**Corrections** gives what to add to each rectangle, in the ultrawide capture's pixels, and where it ends
up. A child that merely follows its parent needs none. A correction stops short rather than push
something off the screen, and is then *held back*. That's listed under **Left after the corrections**,
along with any fault that you still have to fix by hand.

Lengths count as equal within an *allowance* for rounding, and an overlap has to be deeper than that to
be reported. The allowance is 2 pixels, 3 if the interface is scaled up, 4 beyond 200%, and so on.

## The saved files

`--out` saves a list of corrections, with parents before their children. Each one looks like this:

    {"element":"menu","path":[5],"target":"click","dx":880,"dy":0,"dwidth":0,"dheight":0,"result":[3312,1312,96,96]}

`path` is the element's position in each list of the ultrawide file, and `target` is the field to
change. Moving a parent moves its children and its click area, and giving it back its ordinary size
takes those that are anchored in it, or scaled with it, back to their ordinary places in it. The four
amounts are added after that, to the rounded rectangle. `result` is where it ends up on the screen.

`--fixed` saves the ultrawide file with all of that applied, including the children's new places.
A rectangle that changes is saved in whole pixels, and the others keep their fractions. A wrapper
keeps its four zeros.

## Options

The commands in this section use your own files, in place of the demo's.

### The scale

The report's heading says how large the interface should be in the ultrawide capture, compared with
the ordinary one. That's guessed, as either 100% or the ratio of the screens' heights. If your game
draws at another size, give it:

    tmp/main ordinary.json ultrawide.json --scale 125

The percent is from 10 to 1000, in digits, with at most two after a point, such as `133.33`. It takes
the place of the guess everywhere, and the heading shows it rounded to a whole percent.

The guess is wrong if the game looks right to you, and yet nearly everything is listed as `wrong size`,
with corrections that change each width and height by about the same share.

To work out the number, pick a large element that looks right on both screens, and doesn't stretch
with the screen. Divide its height in the ultrawide capture by its height in the ordinary one, and
multiply by 100. A map that's 240 pixels high and then 300 gives 125. Keep two decimals, and check it
against a second element. If only the largest ones are then the `wrong size`, it's still a little off.

### Your choices

To overrule the guesses, give a JSON list of choices. One file can serve all of a game's scenes.

    tmp/main ordinary.json ultrawide.json --choices choices.json

If the game keeps its interface in the middle 16:9, this takes it to **the screen's edges**:

    [{"element": "*", "across": "natural"}]

This brings it to **the middle** of a very wide monitor. That would also narrow a backdrop that has
stretched, so the second choice leaves the sky out. The third ignores a health bar that ran down.

    [{"element": "*", "across": "center"},
     {"element": "sky", "across": "natural"},
     {"element": "health/*", "ignore": true}]

| Field | Meaning |
|-|-|
| `element` | An element's whole label, as the report prints it. `*` stands for any run of characters, even none, and only covers a `/` that's in artwork. To match such a `/` with your own, put it inside parentheses, as in `*(ui/*)`. A label that's copied whole always matches. Click areas and elements with no partner are never matched. |
| `across` | `left`, `center`, `right` or `natural`. The element gets its ordinary width, and the place that this anchor gives in its parent. |
| `down` | `top`, `middle`, `bottom` or `natural`, in the same way. |
| `ignore` | `true` leaves it and all that's in it out of the faults and the corrections, whatever else is chosen for them. Its parent still carries it. `false` undoes an earlier `true` for the same element. |

A choice needs `element` and at least one other field. A later one overrides an earlier one, field by
field. Any other field or value is refused, and so is an output that would overwrite the file.

`natural` gives the element its natural anchor, or if it has neighbors, the one for the center of them
all. It passes over what filled nine tenths of its parent along that axis. Every anchor
passes over a wrapper, a zoomed backdrop, and a parent that has that backdrop's rectangle. `*` only
reaches the top level, so if the interface is in a wrapper or a frame that stretches across the screen,
use `*/*` or `hud/*`.

An ignored element still joins its neighbors into one, and counts toward their center, by its ordinary
place alone. So you can ignore one slot of a row, and the rest are still judged as that row.

An anchor changes nothing in a parent that has or is given its ordinary size. So if the game keeps a
whole 16:9 frame in the middle, no choice takes what's in it to the screen's edges. Nothing is pushed
off the screen for a choice, and an overlap that one causes is left for you to fix.

The report lists what your choices came to, after the anchors. An anchor that changes nothing because
of its parent's size is in parentheses. What's passed over, or is in an ignored element, isn't listed.

    Your choices
      health/#0(fill.png)  ignored
      chat                 across left, down bottom
      chat/send            across (left)
      boss                 matches no paired element

### Skipping small corrections

To leave out the corrections that you'd never notice, give a whole number of pixels from 0 to 1000:

    tmp/main ordinary.json ultrawide.json --skip 6

A correction is skipped if none of its four amounts is more than that, either way. A larger one keeps
its small amounts too, and a click area's goes by itself. Nothing that has an anchor under "Your
choices" is skipped. `--skip 0` is the same as no option.

The report is unchanged down to the end of the faults. Skipped corrections get a section of their own,
and are in neither saved file, nor in the last line's count.

    Corrections
      chat  x -7          to 450x240 at 30,800
      ammo  x +640, y -5  to 150x60 at 2380,990

    Skipped
      health  x -6, y +6

- What's skipped is just carried by its parent. If that would take it off the screen, the parent stops
  short, and is listed as held back.
- What's in it is placed by where it really ends up, and by the size that it keeps. So if its new size
  is skipped, a child with an anchor of yours may need a correction that it otherwise wouldn't.
- A distorted icon, new overlap or separated click area that remains is left to fix by hand. A skipped
  stray or wrong size isn't, though one that was held back is still listed as that.

## Where it has to guess

Two captures don't show everything that a game's designer meant, so each of these is a guess.

**It guesses whether a parent with no size is a wrapper.** One whose `rect` is four zeros in both
captures is taken for a wrapper with no rectangle. Any other is a point that its children follow. So a
wrapper that's written in another way, or has the zeros in just one capture, has its healthy children
taken back to their ordinary places. And a real point that stays in the screen's top left corner is
taken for a wrapper, so its children are judged by the parent that it's in.

**It guesses what belongs to a dialog.** If something centered has stuck to an edge, it's centered again
along with each sibling in the middle third that stuck to the same edge. Neighbors count as one, by the
center of them all. So a tip in the middle third that was meant to keep to that edge is moved too. A
dialog's button in an outer third, or under another parent, isn't taken along, and a dialog with nothing
centered in it isn't noticed. The report doesn't warn of these.

**It guesses which neighbors are to blame for an overlap.** Those that adjoin and share an anchor are
one piece. A piece that has the natural anchor for its own center, and is in no new overlap, stays. The
rest are judged without it. So the end of a long row can be left behind if it has stuck to the nearest
edge, as it then looks like a chat box. And a healthy piece can still be moved if something runs into
it, or if a stray among its neighbors overlaps nothing.

**It guesses which hidden elements belong to a row.** A row is siblings that had the same top and height
in the ordinary capture, give or take rounding, each within a thirtieth of the screen's height of the
next. If any of it is shown, all of it counts as shown in finding neighbors. Other hidden elements, like
a closed window, don't join shown ones. So a hidden slot can still part a column, or a row whose slots
differ in height. And a closed window that happens to line up with a shown neighbor is judged along with
it.

**It guesses which look-alike is which.** Siblings with the same name and artwork, or none, are told
apart by their heights, and then by their places. The game may have enlarged them with the screen's
width, so they're compared at that scale if it explains more of their heights, even if you give
`--scale`. If it explains as many, the whole interface decides. Pairing can still go wrong:

- if some are missing, and the whole interface fits both scales equally well, or these look-alikes
  were scaled differently from the rest
- if each capture has one that the other lacks, since those two are taken for one that moved
- if some of one size are missing, and the rest line up under another anchor than their own
- if they've changed their heights in some other way, or those of one size have changed places
- if two have the same size and place, give or take rounding, and the captures list them in
  different orders.

A wrong pair can send an element across the screen, and have an old overlap reported as new. So check
any large correction, and the list under "Not paired". It can't happen to siblings that each have
a name of their own in both captures.

**It guesses what's a zoomed backdrop.** Artwork that covers both screens, and has been enlarged in its
own shape, gets no correction, whatever it's in. Nor does a parent that has its rectangle in both
captures. Any other parent is judged as usual, and is held back if it would push the backdrop further
off the screen.

## Known limits

- Click areas that stayed behind can make the scale read 100%, so that healthy buttons are shrunk. Check
  the report's heading, and give `--scale` if it's wrong.
- Ignoring a stretching bar can tear off its neighbor. Choose the anchor that the neighbor already has.
- A wrapper with no partner can hold its parent back. Give it a rectangle around its children, or move
  them out of it.
- Neighbors in different wrappers are judged separately, which can part them. Choose one anchor for them
  all.
- A wrapper's click area is judged against the wrapper's parent, and not against what's in it. Give the
  wrapper its button's rectangle in both captures.
- Skipping a parent's size can squash an icon in it. Use a smaller `--skip`, or choose an anchor for the
  parent.
- A full-width bar in pieces that stayed at one side may not be noticed. Choose `center` for the pieces.
- A parked drawer that keeps to the center, and so comes into view, may not be noticed. Choosing its edge
  takes it that far, and you have to move it off the screen by hand.
- A `panel` that stretches over a neighbor is left to fix. Choose an anchor for it, or leave out its
  `kind`.
- A full-screen dimmer with a click area is centered, and not widened. Leave its `click` out of the
  captures, and widen that by hand.
- A dimmer that reaches out of its frame to cover the screen is narrowed. Ignore it.
- A zoomed backdrop that was scaled with its parent shrinks if that parent is given its ordinary size, and
  the report doesn't warn of it. Ignore the parent.
- A long list that has scrolled and lacks some rows is slow, and 100,000 rows take minutes. Capture it at
  the same place on both screens, or give each row a name.
- If `--out` and `--fixed` name the same new file, that's refused only after the corrections are saved in
  it. Give them different names.

## What's proved, and what's tested

The compiler proves the rules below for any scale, choices and `--skip`. They go by the partners that
were found, and pairing is only tested, so a wrong pair can still have an old overlap reported as new.

Places and sizes are give or take the allowance for rounding. A child or a click area has *come loose*
if its parent has its ordinary size, and yet its own size is off by more than the allowance, or its
place by more than twice that.

These rules are proved of the corrections, taking across and down separately:

- A visible element that had a pixel on the screen still has one, and hangs no further over any edge
  than it did. That includes children that are only carried along, but not click areas. Whatever is
  wholly on the screen counts as having a pixel there, however thin it is.
- Each rectangle in the fixed layout reads back as the one that was worked out, so that layout keeps
  the screen rule too. A wrapper's zeros are saved as they were.
- In a parent that only moves, an element ends up just where that move and its own correction take it.
- A child that merely follows its parent gets no correction. That's proved in two cases:
  - The parent has its ordinary size, and the child has its ordinary place and size in it.
  - The corrections resize the parent, and the child kept to an edge or the center, kept both margins,
    or was scaled with it. It then ends up in its ordinary place.

  In a parent that stays stretched, a follower may be corrected.
- What you ignore, and all that's in it, gets no correction and isn't held back. The same goes for what's
  taken for a wrapper or a zoomed backdrop, though a parent's correction still carries it.

The next two are only proved if nothing at all is held back, even elsewhere on the screen:

- A child that has come loose is put back, unless it's ignored, skipped, a zoomed backdrop or a parent
  with that backdrop's rectangle. With `--skip`, that only covers a child that would have its own
  correction without the option.
- What takes your anchor ends up with its ordinary size, where that anchor puts it. If the corrections
  resize its parent, that's its ordinary place there. In a parent that already has its ordinary size,
  the place may be off by twice the allowance.

These are proved of `--skip`:

- Every correction that's left has an amount over your limit, unless the element takes your anchor.
- What's skipped gets no correction and takes no anchor of yours, and the amounts listed for it are
  within your limit. That those are the amounts that it needed is only tested.
- Skipping gives no correction to what had none and wasn't held back, unless it takes your anchor.
- `--skip 0` changes nothing.

These are proved of the faults, both before and after the corrections:

- What you ignore is in no overlap, and isn't reported as an icon or a click area. The rules below
  leave it out, along with whatever has no partner.
- Two elements that overlap in the ordinary file, by more than a billionth of a pixel, are never
  reported as overlapping. Nor is an element with no partner, even if a correction puts another on it.
- Any other two that overlap on the screen by more than the allowance are reported, or else a pair
  that they lie in is. That's for shown elements with artwork or no children, of which neither holds
  the other.
- An icon is reported as distorted exactly when its size and its shape are both off by more than the
  allowance.
- A click area is reported if it has come loose. So is one that covered its button exactly, if the
  button has grown away from it by more than twice the allowance. Any other click area on a button that
  has changed size is only tested.

It's also proved that comparing the captures changes no element's parent, name or artwork, or whether
it's shown. Corrections are whole pixels by their type. Before anything is saved, its name is checked
against both captures and any choices on every run, and it's proved that no save gets round that check.

The proofs stop at the lists of faults and corrections, and at the numbers in the fixed layout.
The rest is only tested:

- Reading the JSON and `--scale`, the rest of rounding, guessing and applying the scale, and which
  elements are hidden, wrappers, icons or zoomed backdrops.
- Pairing, and inferring anchors. So is that a wrapper gives the same report with zeros as without.
- Reading the choices, which elements they match, which anchor each then takes, and what `natural`
  comes to. So is what they do to other elements: that what's ignored counts by its ordinary place
  alone, that neighbors stop short together, and that an overlap from a choice is left.
- Which elements stray or stretch in a parent that has grown, and that they're then mended. That
  includes keeping a dialog or a partly hidden row whole, and which neighbors stay after an overlap.
- That nothing is held back without cause, that a reported overlap or click area is really at fault,
  and that a healthy interface is left alone.
- That a child which slides is spared too, and that a parent is only resized to its ordinary size.
- The text of the report and of both files, and that the amounts in `--out` give the layout in `--fixed`.
  So is that the report agrees with them, and is the same down to the faults whatever is skipped.
- Reading `--skip`, and that it leaves the larger corrections as they were, unless an edge of the screen
  or a parent's skipped size changes them.

Besides examples, the tests use a toy engine, src/engine.tests, which knows what it did to each
element. It draws on seven pairs of monitors, scaled by height, by width, by a given percent or not at
all, with fractions, siblings in another order and elements in one capture only, including look-alikes
in games that scale by width, and is given random choices and amounts to skip. Look-alikes that nothing
tells apart aren't expected to get their true partners. No real game's captures have been tried.

Overflow and indexes are checked at run time. 100,000 elements in a grid, a row or a list take a few
seconds, and two to four times as long with 100 choices. Elements that lie on one another are compared
in pairs, so a pile of 10,000 takes as long. A `--scale` that's far too large makes such piles, and
each overlap in them is listed. At 1000%, a grid of 16,000 gave over a million, and one of 100,000
never gave a report.

## Finding your way in the code

src/main.stet runs these steps in order. It's the only module that reads or writes files.

| Step | Modules in src/ |
|-|-|
| Read the files | `layout_file`, `layout`, `choices_file` |
| Compare the captures | `comparison` holds the result. `wrappers` and `scale_guess` try `originals`, which uses `pairing`, `roles` and `backdrops`. |
| Apply the choices | `choices`, `natural` |
| Find the faults and the right anchors | `faults`, `anchors`, `clusters` for neighbors, `intent` for judging anchors, and `blame` for overlaps |
| Work out the corrections | `plan`, `placement`, `skipping` |
| Write the answers | `report`, `output` |

src/rules.stet has the terms that the claims use, and NOTES.md has the rules that this page leaves out.
Tests are in the .tests files, and those in src/command/ run the whole command. To check a change, run
`stet prove --thorough` and then `stet test --thorough --scripts`.
