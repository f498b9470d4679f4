// Works out which element of the ordinary capture each element of the ultrawide one is.
//
// Only the children of a pair are compared with each other. They're sorted into ever looser
// buckets by name, artwork and contents, each bucket is split by size, and look-alikes that remain
// are matched by their natural places, or else by their order.
import ./anchors { Anchor, unrounded_natural_anchor }
import ./geometry { Axis, Rect }
import ./layout { Layout, screen_index }
import ./scale { Scale, is_near }

// What two elements have to share in one round of pairing. The strictest comes first.
type Round = everything | name_and_art | name | art

// What an element is recognized by. Equal things have equal numbers, in both captures.
data Look {
  name: Size? = none,
  art: Size? = none,
  contents: Size? = none,
  is_wrapper: Bool = false,
}

// An element that's waiting for a partner. Its rectangles are at the ultrawide capture's scale.
data Candidate {
  index: Size,
  look: Look,
  rect: Rect,
  parent: Rect,
  filling: Rect,         // What its contents cover, or itself if it has none.
  natural: [Anchor; 2],  // Its natural anchor along each axis.
  is_ordinary: Bool,
}

type Numbering {
  texts: Map<Text, Size> = Map(),
  contents: Map<List<Size>, Size> = Map(),
  looks: Map<Look, Size> = Map(),
}

fn number<K: Key + Copy + Owned>(edit numbers: Map<K, Size>, key: K) -> Size {
  next = numbers.size
  numbers.get_or_insert(key, next)
}

fn Numbering.looks_of(edit self, layout: Layout) -> List<Look> {
  var looks = List.filled(layout.elements.size, Look {})
  for index, element in reverse layout.elements {
    looks[index].is_wrapper = element.form is :wrapper
    if not element.name.is_empty() { looks[index].name = number(edit @texts, element.name) }
    if not element.art.is_empty() { looks[index].art = number(edit @texts, element.art) }
    if not element.children.is_empty() {
      contents = element.children.map(child => number(edit @looks, looks[child])).sorted()
      looks[index].contents = number(edit @contents, contents)
    }
  }

  looks
}

fn fillings_of(layout: Layout) -> List<Rect> {
  var fillings = layout.rects()
  for index, element in reverse layout.elements {
    for at, child in element.children {
      fillings[index] = if at == 0 {
        fillings[child]
      } else {
        fillings[index].joined(fillings[child])
      }
    }
  }

  fillings
}

// One of the two layouts, with what each of its elements is recognized by.
data Capture { layout: read Layout, looks: List<Look>, fillings: List<Rect>, is_ordinary: Bool }

fn Capture.new(layout: Layout, edit numbering: Numbering, is_ordinary: Bool) -> Capture {
  Capture { layout, looks: numbering.looks_of(layout), fillings: fillings_of(layout), is_ordinary }
}

fn Capture.candidate(self, index: Size, scale: Scale) -> Candidate {
  element = @layout.elements[index]
  (rect, parent) = (scale.rounded(element.bounds), @layout.elements[element.parent].bounds)
  Candidate {
    index,
    look: @looks[index],
    rect,
    parent: scale.rounded(parent),
    filling: if element.children.is_empty() { rect } else { scale.rect(@fillings[index]) },
    natural: [
      unrounded_natural_anchor(element.bounds, parent, :horizontal),
      unrounded_natural_anchor(element.bounds, parent, :vertical),
    ],
    is_ordinary: @is_ordinary,
  }
}

fn Capture.children_of(self, parent: Size, scale: Scale) -> List<Candidate> {
  @layout.elements[parent].children.map(index => @candidate(index, scale))
}

// Returns none if the element sits this round out.
fn Look.bucket(self, round: Round) -> Look? {
  match round {
    :everything => self
    :name_and_art => Look { name: @name, art: @art }
    :name => Look { name: try @name }
    :art => Look { art: try @art }
  }
}

// Different names are never paired. With nothing else to go by, the heights have to be alike.
fn may_pair(a: Candidate, b: Candidate, tolerance: Int) -> Bool {
  if a.look.name is not none and b.look.name is not none { return a.look.name == b.look.name }

  has_same_contents = a.look.contents is not none and a.look.contents == b.look.contents
  (shorter, taller) = (min(a.rect.y.size, b.rect.y.size), max(a.rect.y.size, b.rect.y.size))
  has_like_height = taller - shorter <= max(shorter, tolerance)
  a.look.art is not none or has_same_contents or has_like_height
}

// Sorts by a measure, and starts a new class wherever it jumps by more than the tolerance.
fn classes(
  candidates: [Candidate],
  tolerance: Int,
  measure: fn(Candidate) -> Int,
) -> List<List<Candidate>> {
  var classes = List<List<Candidate>>(), previous: Int? = none
  for candidate in candidates.sorted_by(each => measure(each)) {
    value = measure(candidate)
    if not (previous is some(last) and value - last <= tolerance) { classes.push([]) }
    classes[classes.size - 1].push(candidate)
    previous = value
  }

  classes
}

// The ways in which an element's center can move when its parent grows.
type Motion = with_start | with_center | with_end | in_proportion

// How many pixels the two are from agreeing along an axis, if the element moved in that way.
fn misfit_by(motion: Motion, a: Candidate, b: Candidate, axis: Axis) -> i128 {
  (from, to) = (a.rect.along(axis), b.rect.along(axis))
  (from_parent, to_parent) = (a.parent.along(axis), b.parent.along(axis))
  center = from.within(from_parent).start + from.size / 2
  travel = to.within(to_parent).start + to.size / 2 - center
  growth = to_parent.size - from_parent.size
  expected: i128 = match motion {
    :with_start => 0
    :with_center => growth / 2
    :with_end => growth
    :in_proportion => if from_parent.size == 0 {
      0
    } else {
      i128(center) * growth / from_parent.size
    }
  }

  (travel - expected).abs()
}

fn least_misfit(a: Candidate, b: Candidate, axis: Axis) -> i128 {
  var least = i128.max_value()
  for motion in Motion.all { least = min(least, misfit_by(motion, a, b, axis)) }
  least
}

// How many pixels the two are from agreeing under the anchors that suit them best.
fn misfit(a: Candidate, b: Candidate) -> i128 {
  least_misfit(a, b, :horizontal) + least_misfit(a, b, :vertical)
}

// Finds each of `few` among `many`, in order, if they've all moved across in this one way.
fn line_up(few: [Candidate], many: [Candidate], motion: Motion, tolerance: Int) -> List<Size>? {
  var found = List<Size>()
  for at, other in many {
    candidate = few.get(found.size) else break
    if misfit_by(motion, candidate, other, :horizontal) <= tolerance
        and least_misfit(candidate, other, :vertical) <= tolerance {
      found.push(at)
    }
  }

  if found.size == few.size { found } else { none }
}

// Finds each of `few` among `many`, in order, and skips those that fit worst.
fn choose_partners(few: [Candidate], many: [Candidate], tolerance: Int) -> List<Size> {
  if few.size == many.size { return List<Size>.filled_by(few.size, at => at) }

  // One slot of a row may happen to land where another would under some other anchor.
  for motion in Motion.all {
    if line_up(few, many, motion, tolerance) is some(found) { return found }
  }

  var found = List<Size>(), next = 0
  for done, candidate in few {
    var best = next, least = misfit(candidate, many[next])
    for other in next + 1..=done + many.size - few.size {
      if least <= tolerance { break }
      distance = misfit(candidate, many[other])
      if distance < least { (best, least) = (other, distance) }
    }

    found.push(best)
    next = best + 1
  }

  found
}

// Matches the candidates from the two captures without changing their order.
fn align(ordinary: [Candidate], wide: [Candidate], tolerance: Int) -> List<(Candidate, Candidate)> {
  if ordinary.size <= wide.size {
    found = choose_partners(ordinary, wide, tolerance)
    List.filled_by(found.size, at => (ordinary[at], wide[found[at]]))
  } else {
    found = choose_partners(wide, ordinary, tolerance)
    List.filled_by(found.size, at => (ordinary[found[at]], wide[at]))
  }
}

// A corner of what the element holds, as if that were a child of it.
fn Candidate.corner(self, is_far: Bool) -> Candidate {
  (x, y) = (@filling.x, @filling.y)
  rect = if is_far { Rect(x.end(), y.end(), 0, 0) } else { Rect(x.start, y.start, 0, 0) }
  Candidate { ..self, rect, parent: @rect }
}

// Its top left corner, which is what a stray is judged by.
fn Candidate.origin(self) -> Candidate {
  Candidate { ..self, rect: Rect(@rect.x.start, @rect.y.start, 0, 0) }
}

fn only_fit_at_center(a: Candidate, b: Candidate, tolerance: Int) -> Bool {
  misfit(a, b) <= tolerance
    and Axis.all.any(axis => least_misfit(a.origin(), b.origin(), axis) > tolerance)
}

// How many of the pairs are out of place, and then how many differ in size, at their edges or in
// how they're filled.
fn count_misfits(pairs: [(Candidate, Candidate)], tolerance: Int) -> (Int, Int) {
  unlike = pairs.count(((a, b)) => {
    Axis.all.any(axis => not is_near(a.rect.along(axis).size, b.rect.along(axis).size, tolerance))
      or only_fit_at_center(a, b, tolerance)
  })

  refilled = pairs.count(((a, b)) => {
    [false, true].any(is_far => misfit(a.corner(is_far), b.corner(is_far)) > tolerance)
  })

  (pairs.count(((a, b)) => misfit(a, b) > tolerance), unlike + refilled)
}

// The orders in which look-alikes may be matched, with the most trusted first. Rounding can part a
// row in one capture and not in the other, and then the columns may still agree.
// Wrappers that all share their parent's rectangle only differ in where their contents are.
type Order = rows | file | columns | fillings

// Sorts by `major`, give or take the tolerance, and then by `minor`.
fn in_lines<K: Ordered>(
  side: [Candidate],
  tolerance: Int,
  major: fn(Candidate) -> Int,
  minor: fn(Candidate) -> K,
) -> List<Candidate> {
  classes(side, tolerance, major).flat_map(line => line.sorted_by(candidate => minor(candidate)))
}

fn arranged(side: [Candidate], order: Order, tolerance: Int) -> List<Candidate> {
  match order {
    :rows => in_lines(side, tolerance, each => each.rect.y.start, each => each.rect.x.start)
    :file => side.sorted_by(each => each.index)
    :columns => in_lines(side, tolerance, each => each.rect.x.start, each => each.rect.y.start)
    :fillings => in_lines(
      side,
      tolerance,
      each => each.filling.y.start,
      each => (each.filling.x.start, each.filling.y.size, each.filling.x.size),
    )
  }
}

// The candidate as its natural anchors would place it in another parent.
fn Candidate.anchored_in(self, parent: Rect) -> Candidate {
  travels = Axis.all.map(axis => {
    (from, to) = (@parent.along(axis), parent.along(axis))
    natural = @natural[Int(axis)]
    growth = to.size - from.size
    to.start
      - from.start
      + if natural is :start { 0 } else if natural is :end { growth } else { growth / 2 }
  })

  (across, down) = (travels[0], travels[1])
  Candidate {
    ..self,
    rect: @rect.moved(across, down),
    filling: @filling.moved(across, down),
    parent,
  }
}

// Returns the pairs if every look-alike is where its natural anchors put it. Their ordinary places
// may not show that, since a large scale can take them past each other.
fn match_if_healthy(
  ordinary: [Candidate],
  wide: [Candidate],
  tolerance: Int,
) -> List<(Candidate, Candidate)>? {
  if ordinary.size != wide.size { return none }

  expected = ordinary.map(candidate => candidate.anchored_in(wide[0].parent))

  // This rules out most broken interfaces, and is much quicker than trying the orders.
  for axis in Axis.all {
    starts = wide.map(each => each.rect.along(axis).start).sorted()
    for at, start in expected.map(each => each.rect.along(axis).start).sorted() {
      if not is_near(start, starts[at], tolerance) { return none }
    }
  }

  // The file's order tells twins apart. A gap of about the tolerance can part both a row and a
  // column in just one capture, so those are also tried with none.
  for gap in [tolerance, 0] {
    for order in [Order.file, Order.rows, Order.columns] {
      pairs = align(arranged(expected, order, gap), arranged(wide, order, gap), tolerance)
      if count_misfits(pairs, tolerance) == (0, 0) { return pairs }
    }
  }

  none
}

// Look-alikes are matched in whichever order explains more of them. Matching each with the nearest
// would be wrong for a row that has shifted by more than one place.
fn match_look_alikes(candidates: [Candidate], tolerance: Int) -> List<(Candidate, Candidate)> {
  ordinary = candidates.filter(candidate => candidate.is_ordinary)
  wide = candidates.filter(candidate => not candidate.is_ordinary)
  if match_if_healthy(ordinary, wide, tolerance) is some(pairs) { return pairs }

  var best = List<(Candidate, Candidate)>(), fewest = (Int.max_value(), 0)
  for order in Order.all {
    pairs = align(arranged(ordinary, order, tolerance), arranged(wide, order, tolerance), tolerance)
    misfits = count_misfits(pairs, tolerance)
    if misfits == (0, 0) { return pairs }
    if misfits < fewest { (best, fewest) = (pairs, misfits) }
  }

  best
}

// Height is a better guide than width, since one element can stretch to the width that another
// had. So widths only split a class if each of them is equally common in both captures.
fn split_by_size(bucket: [Candidate], tolerance: Int) -> List<List<Candidate>> {
  classes(bucket, tolerance, candidate => candidate.rect.y.size).flat_map(same_height => {
    by_width = classes(same_height, tolerance, candidate => candidate.rect.x.size)
    is_balanced = by_width.all(class => 2 * class.count(each => each.is_ordinary) == class.size)
    if is_balanced { by_width } else { [same_height] }
  })
}

// How many pairs of one height the candidates could make.
fn count_like_heights(bucket: [Candidate], tolerance: Int) -> Int {
  classes(bucket, tolerance, candidate => candidate.rect.y.size).sum(class => {
    min(class.count(each => each.is_ordinary), class.count(each => not each.is_ordinary))
  })
}

// An element's name and artwork by their numbers, or -1, and then its height.
type Height = (Int, Int, Int)

// Every height, in order. A wrapper has none of its own, and what's as high as the screen is so at
// any scale.
fn Capture.heights(self, scale: Scale) -> List<Height> {
  var heights = List<Height>()
  for index, element in @layout.elements {
    if element.form is :wrapper or element.rect.y.size == @layout.screen().y.size { continue }
    look = @looks[index]
    heights.push((look.name else -1, look.art else -1, scale.rounded(element.bounds).y.size))
  }

  heights.sorted()
}

// How many heights in the whole interface the scale explains, each by a look-alike of its own.
// Counting by `classes` would let a run of close heights fit any scale.
fn count_shared_heights(ordinary: Capture, wide: [Height], scale: Scale) -> Int {
  var count = 0, next = 0
  for (name, art, height) in ordinary.heights(scale) {
    while next < wide.size and wide[next] < (name, art, height - scale.tolerance()) { next += 1 }
    if next < wide.size and wide[next] <= (name, art, height + scale.tolerance()) {
      count += 1
      next += 1
    }
  }

  count
}

// The pairs that have been found so far.
type Pairs {
  partners: List<Size?>,
  is_taken: List<Bool>,
  scale: Scale,
  by_width: Scale,     // The scale of a game that fits its interface to the screen's width.
  favors_width: Bool,  // That one explains more heights in the whole interface.
}

fn Pairs.is_waiting(self, candidate: Candidate) -> Bool {
  if candidate.is_ordinary {
    not @is_taken[candidate.index]
  } else {
    @partners[candidate.index] is none
  }
}

fn Pairs.add_look_alikes(edit self, candidates: [Candidate], tolerance: Int) {
  for (ordinary, wide) in match_look_alikes(candidates, tolerance) {
    if not may_pair(ordinary, wide, tolerance) { continue }
    @partners[wide.index] = ordinary.index
    @is_taken[ordinary.index] = true
  }
}

fn Pairs.add_by_size(edit self, bucket: [Candidate], tolerance: Int) {
  for class in split_by_size(bucket, tolerance) { @add_look_alikes(class, tolerance) }
  @add_look_alikes(bucket.filter(candidate => @is_waiting(candidate)), tolerance)
}

// If the game has enlarged them with the screen's width, one may now have the height that another
// had. So they're compared at whichever scale explains more of their heights, and the whole
// interface breaks a tie.
fn Pairs.add_bucket(edit self, bucket: [Candidate], ordinary: Capture) {
  explained = count_like_heights(bucket, @scale.tolerance())
  if @favors_width or 2 * explained < bucket.size {
    enlarged = bucket.map(each => if each.is_ordinary {
      ordinary.candidate(each.index, @by_width)
    } else {
      each
    })

    lead = count_like_heights(enlarged, @by_width.tolerance()) - explained
    if lead > 0 or (lead == 0 and @favors_width) {
      @add_by_size(enlarged, @by_width.tolerance())
      return
    }
  }

  @add_by_size(bucket, @scale.tolerance())
}

fn Pairs.add_siblings(edit self, siblings: [Candidate], ordinary: Capture) {
  for round in Round.all {
    var buckets = Map<Look, List<Candidate>>()
    for candidate in siblings {
      if @is_waiting(candidate) and candidate.look.bucket(round) is some(key) {
        buckets.get_or_insert(key, []).push(candidate)
      }
    }

    for _, bucket in buckets { @add_bucket(bucket, ordinary) }
  }
}

// Returns the index in `ordinary` of each element of `wide`, or none if it has no partner.
pub fn pair(ordinary: Layout, wide: Layout, ordinary_scale: Scale) -> List<Size?> {
  var numbering = Numbering {}
  ordinary_capture = Capture(ordinary, edit numbering, is_ordinary: true)
  wide_capture = Capture(wide, edit numbering, is_ordinary: false)

  by_width = Scale { from: ordinary.screen().x.size, to: wide.screen().x.size }
  wide_heights = wide_capture.heights(scale.same_size)
  var pairs = Pairs {
    partners: List<Size?>.filled(wide.elements.size, none),
    is_taken: List.filled(ordinary.elements.size, false),
    scale: ordinary_scale,
    by_width,
    favors_width: count_shared_heights(ordinary_capture, wide_heights, by_width)
      > count_shared_heights(ordinary_capture, wide_heights, ordinary_scale),
  }

  pairs.partners[screen_index] = screen_index
  for index, element in wide.elements {
    partner = pairs.partners[index] else continue
    if element.click_area is some(area) {
      pairs.partners[area] = ordinary.elements[partner].click_area
    }

    if element.children.is_empty() { continue }

    siblings = ordinary_capture.children_of(partner, ordinary_scale)
      + wide_capture.children_of(index, scale.same_size)
    pairs.add_siblings(siblings, ordinary_capture)
  }

  pairs.partners
}
