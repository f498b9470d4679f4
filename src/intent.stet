// Decides which elements are anchored the wrong way along an axis, and how they should be. This
// only arises in a parent that has changed size, since every anchor gives the same place otherwise.
import ./anchors { Anchor, Sighting, fills, natural_anchor }
import ./clusters
import ./comparison { Chosen, Comparison }
import ./faults
import ./geometry { Axis, Rect, Span }
import ./layout { screen_index }
import ./layout_file { Bounds }

// The anchor that an element should have. Neighbors that are to move as one have the same
// `company`, which is the index of one of them.
pub data Advice { anchor: Anchor, company: Size }

// The elements that are in a new overlap, or hold one that is.
pub data Overlapping {
  captured: Set<Size>,          // The overlap is in the ultrawide capture.
  suspects: Set<Size> = Set(),  // It was left by a plan, so their anchors have proved to cause it.
}

// An element that's being judged, or an ignored sibling of one.
data Member {
  index: Size,
  sighting: Sighting,
  anchor: Anchor,
  is_natural: Bool,  // That's its natural anchor, before any rounding.
  distorts_icon: Bool,  // It stretches, and so does an icon that it is or holds.
  is_backdrop: Bool,  // It covered the ordinary screen, evenly.
  stands_apart: Bool,  // A backdrop, what fills its parent or a stretching panel joins no cluster.
  is_stretching_panel: Bool,  // That's the only reason that it stands apart.
  is_blank_sheet: Bool,  // There's nothing on it or in it that stretching could distort.
}

// Neighbors that are judged as one. There's at least one member.
data Cluster {
  members: List<Member>,
  ignored: List<Member>,  // These only join the members, and count toward their center.
  home: Span,  // What they all covered in the ordinary layout, in a parent of the size `room`.
  room: Int,
}

fn fills_screen(comparison: Comparison, index: Size, axis: Axis) -> Bool {
  screen = comparison.original(screen_index).home.along(axis)
  fills(comparison.original(index).home.along(axis), screen.size)
}

// For each element, whether it stretches and takes an icon with it.
fn find_stretched_icons(comparison: Comparison, axis: Axis) -> List<Bool> {
  var has_stretched_icon = List.filled(comparison.wide.elements.size, false)
  for index in comparison.judged().reversed() {
    role = comparison.original(index).role
    holds_one = comparison.wide.elements[index].children.any(child => has_stretched_icon[child])
    has_stretched_icon[index] = comparison.sighting(index, axis).anchor() is :stretch
      and (role is :icon or (holds_one and role is not :panel))
  }

  has_stretched_icon
}

fn ordinary_bounds(comparison: Comparison, index: Size) -> Bounds {
  comparison.ordinary.elements[comparison.original(index).source].bounds
}

fn Member.new(comparison: Comparison, index: Size, axis: Axis, has_stretched_icon: Bool) -> Member {
  element = comparison.wide.elements[index]
  role = comparison.original(index).role
  sighting = comparison.sighting(index, axis)
  anchor = sighting.anchor()
  bounds = ordinary_bounds(comparison, index)
  parent_bounds = ordinary_bounds(comparison, element.parent)
  is_full = fills_screen(comparison, index, axis)
  is_backdrop = is_full and is_centered(sighting.home, sighting.home_room)
  is_large = is_backdrop or fills(sighting.home, sighting.home_room)
  is_stretching_panel =
    role is :panel and anchor is :stretch and not is_large and not comparison.ignored.has(index)
  is_empty = element.children.is_empty() and element.click_area is none
  Member {
    index,
    sighting,
    anchor,
    is_natural: anchor == anchors.unrounded_natural_anchor(bounds, parent_bounds, axis),
    // A frame across the whole screen is right to stretch, so the blame passes to what's in it.
    distorts_icon: has_stretched_icon and (role is :icon or not is_full),
    is_backdrop,
    stands_apart: is_large or is_stretching_panel,
    is_stretching_panel,
    is_blank_sheet: is_empty and (role is :panel or (role is :plain and element.art.is_empty())),
  }
}

fn Member.change_to(self, anchor: Anchor, company: Size) -> Advice? {
  if anchor == @anchor { none } else { Advice { anchor, company } }
}

// The span is off center by no more than a hundredth of the room.
fn is_centered(span: Span, room: Int) -> Bool {
  50 * (span.start + span.end() - room).abs() <= room
}

// Returns true if the ordinary layout shows that something can't be meant to have this anchor.
// Staying centered is always allowed, since many games keep their interface in the middle.
fn is_implausible(anchor: Anchor, home: Span, room: Int) -> Bool {
  natural = natural_anchor(home, room)
  if anchor is :center or anchor == natural { return false }
  natural is not :center or (is_centered(home, room) and not fills(home, room))
}

// Something that covered the ordinary screen shouldn't sit at one side of the ultrawide one.
fn judge_backdrop(member: Member) -> Anchor {
  if member.anchor is :center { return :center }
  if member.anchor is :stretch {
    return if member.distorts_icon { :center } else { :stretch }
  }

  if member.is_blank_sheet { :stretch } else { :center }
}

// The span that the members covered in the ordinary layout. There's at least one of them.
fn home_of(members: [Member]) -> Span {
  var home = members[0].sighting.home
  for member in members { home = home.joined(member.sighting.home) }
  home
}

// The anchor for a cluster as a whole is the commonest one in it, if that's plausible.
fn shared_anchor(cluster: Cluster) -> Anchor {
  var best = natural_anchor(cluster.home, cluster.room)
  for anchor in anchors.fixed_anchors {
    is_commoner = cluster.members.count(member => member.anchor == anchor)
      > cluster.members.count(member => member.anchor == best)
    if is_commoner and not is_implausible(anchor, cluster.home, cluster.room) { best = anchor }
  }

  best
}

// The members that have this anchor are where it's the natural one. So they may be a separate
// thing that happens to be close, like a chat box beside a hotbar.
fn is_separate_thing(cluster: Cluster, anchor: Anchor) -> Bool {
  alike = cluster.members.filter(member => member.anchor == anchor)
  if alike.is_empty() { return false }
  if alike.all(member => member.is_natural) { return true }

  // What's ignored at an end of the cluster goes with the members at that end.
  (own, whole) = (home_of(alike), home_of(cluster.members))
  start = if own.start == whole.start { cluster.home.start } else { own.start }
  end = if own.end() == whole.end() { cluster.home.end() } else { own.end() }
  natural_anchor(Span { start, size: end - start }, cluster.room) == anchor
}

// Returns the anchor that each member should have.
fn judge_cluster(cluster: Cluster) -> List<Anchor> {
  members = cluster.members
  if members is [member] and member.is_backdrop { return [judge_backdrop(member)] }

  // A cluster that stretches harmlessly is meant to spread out, so its members needn't agree.
  is_elastic = members.any(member => member.anchor is :stretch)
    and not members.any(member => member.distorts_icon)
  if is_elastic {
    return members.map(member => match member.anchor {
      :start | :center | :end | :stretch => member.anchor
      :slide | :adrift => natural_anchor(member.sighting.home, member.sighting.home_room)
    })
  }

  shared = shared_anchor(cluster)
  trusted = anchors.fixed_anchors.filter(anchor => is_separate_thing(cluster, anchor))
  members.map(member => if trusted.has(member.anchor) { member.anchor } else { shared })
}

// The cluster was centered, and what has stuck to this edge in it is given the center.
fn is_recentered(cluster: Cluster, verdicts: [Anchor], edge: Anchor) -> Bool {
  is_centered(cluster.home, cluster.room) and any at in 0..verdicts.size {
    cluster.members[at].anchor == edge and verdicts[at] is :center
  }
}

// The cluster was in the middle third, and it has stuck to this edge, at least in part.
fn has_left_the_middle(cluster: Cluster, edge: Anchor) -> Bool {
  natural_anchor(cluster.home, cluster.room) is :center
    and cluster.members.any(member => member.anchor == edge)
    and not is_separate_thing(cluster, edge)
}

// An anchor that's settled, by a choice or an overlap, outranks any verdict.
fn overruled(cluster: Cluster, verdicts: [Anchor], settled: fn(Size) -> Anchor?) -> List<Anchor> {
  List.filled_by(verdicts.size, at => settled(cluster.members[at].index) else verdicts[at])
}

// Returns the anchors for each cluster in one parent. Something in the middle third may keep to an
// edge. But if a centered sibling has wrongly done the same, they're taken for parts of one dialog.
fn judge_family(family: [Cluster], settled: fn(Size) -> Anchor?) -> List<List<Anchor>> {
  var verdicts = family.map(cluster => overruled(cluster, judge_cluster(cluster), settled))
  wrong_edges = [Anchor.start, Anchor.end].filter(edge => any at in 0..family.size {
    is_recentered(family[at], verdicts[at], edge)
  })

  for edge in wrong_edges {
    for at, cluster in family {
      if has_left_the_middle(cluster, edge) {
        centered = verdicts[at].map(anchor => if anchor == edge { Anchor.center } else { anchor })
        verdicts[at] = overruled(cluster, centered, settled)
      }
    }
  }

  verdicts
}

fn judge_click_area(area: Sighting) -> Anchor? {
  if not faults.is_separated(area) { return none }
  if fills(area.home, area.home_room) {
    :stretch
  } else {
    natural_anchor(area.home, area.home_room)
  }
}

// What's ignored goes by the ordinary capture, unless its parent is hidden in either.
fn counts_as_shown(comparison: Comparison, index: Size) -> Bool {
  (ordinary, wide) = (comparison.ordinary.elements, comparison.wide.elements)
  parent = wide[index].parent
  goes_by_ordinary = comparison.ignored.has(index)
    and wide[parent].is_shown
    and ordinary[comparison.original(parent).index].is_shown
  if goes_by_ordinary {
    ordinary[comparison.original(index).index].is_shown
  } else {
    wide[index].is_shown
  }
}

fn homes_of(comparison: Comparison, siblings: [Member]) -> List<Rect> {
  siblings.map(member => comparison.original(member.index).home)
}

fn screen_height(comparison: Comparison) -> Int { comparison.original(screen_index).home.y.size }

// For each sibling, whether it or any of its row counts as shown.
fn find_shown(comparison: Comparison, siblings: [Member]) -> List<Bool> {
  var is_shown = siblings.map(member => counts_as_shown(comparison, member.index))
  if not is_shown.has(true) or not is_shown.has(false) { return is_shown }

  homes = homes_of(comparison, siblings)
  for row in clusters.rows(homes, screen_height(comparison), comparison.scale.tolerance()) {
    if row.any(at => is_shown[at]) {
      for at in row { is_shown[at] = true }
    }
  }

  is_shown
}

// Returns none if the neighbors are all ignored.
fn cluster_from(comparison: Comparison, neighbors: [Member]) -> Cluster? {
  members = neighbors.filter(member => not comparison.ignored.has(member.index))
  room = (try members.first()).sighting.home_room
  ignored = neighbors.filter(member => comparison.ignored.has(member.index))
  Cluster { members, ignored, home: home_of(neighbors), room }
}

// The clusters that these would make if they had no other siblings.
fn adjoining(comparison: Comparison, siblings: [Member]) -> List<Cluster> {
  clusters.find(homes_of(comparison, siblings), screen_height(comparison))
    .filter_map(positions => cluster_from(comparison, positions.map(at => siblings[at])))
}

// Only siblings that are shown together can be seen as one thing.
fn clusters_of(comparison: Comparison, siblings: [Member]) -> List<Cluster> {
  is_shown = find_shown(comparison, siblings)
  var apart = List<Cluster>(), shown = List<Member>(), hidden = List<Member>()
  for at, member in siblings {
    if member.stands_apart {
      if cluster_from(comparison, [member]) is some(alone) { apart.push(alone) }
    } else if is_shown[at] {
      shown.push(member)
    } else {
      hidden.push(member)
    }
  }

  apart + adjoining(comparison, shown) + adjoining(comparison, hidden)
}

fn Cluster.has_any(self, indexes: Set<Size>) -> Bool {
  @members.any(member => indexes.has(member.index))
}

fn indexes_in(found: [Cluster]) -> Set<Size> {
  Set.of(found.flat_map(cluster => cluster.members.map(member => member.index)))
}

// Members that adjoin and share an anchor are a piece. These are the pieces that have the natural
// anchor for their own center.
fn natural_pieces(comparison: Comparison, cluster: Cluster) -> List<Cluster> {
  anchors.fixed_anchors.flat_map(anchor => {
    var alike = cluster.members.filter(member => member.anchor == anchor)
    alike.extend(cluster.ignored)
    adjoining(comparison, alike).filter(piece => is_separate_thing(piece, anchor))
  })
}

// What's left of a cluster without the pieces that stay. A part that's cut off by those is a
// separate thing if it has a natural piece, and otherwise they're still taken for one row.
fn rest_of(
  comparison: Comparison,
  cluster: Cluster,
  staying: Set<Size>,
  natural: Set<Size>,
) -> List<Cluster> {
  if staying.is_empty() { return [cluster] }

  others = cluster.members.filter(member => not staying.has(member.index))
  var rest = List<Cluster>(), row = List<Member>()
  for part in adjoining(comparison, others + cluster.ignored) {
    if part.has_any(natural) { rest.push(part) } else { row.extend(part.members + part.ignored) }
  }

  if cluster_from(comparison, row) is some(whole) { rest.push(whole) }
  rest
}

// The anchors that overlaps settle. A natural piece that's clear of its neighbors' overlap stays.
// If a plan has left that overlap, the rest get their natural anchors, since those keep things in
// their order from one edge to the other.
fn judge_overlaps(
  comparison: Comparison,
  family: [Cluster],
  overlapping: Overlapping,
) -> Map<Size, Anchor> {
  var settled = Map<Size, Anchor>()
  for cluster in family {
    is_suspect = cluster.has_any(overlapping.suspects)
    blamed = if is_suspect { overlapping.suspects } else { overlapping.captured }
    if cluster.members[0].stands_apart or not cluster.has_any(blamed) { continue }

    pieces = natural_pieces(comparison, cluster)
    staying = indexes_in(pieces.filter(piece => not piece.has_any(blamed)))
    for member in cluster.members {
      if staying.has(member.index) { settled[member.index] = member.anchor }
    }

    if not is_suspect { continue }

    for part in rest_of(comparison, cluster, staying, indexes_in(pieces)) {
      for member in part.members { settled[member.index] = natural_anchor(part.home, part.room) }
    }
  }

  settled
}

// A panel that takes a chosen anchor stops stretching, and so moves with its neighbors.
fn clusters_once_chosen(
  comparison: Comparison,
  siblings: [Member],
  is_chosen: fn(Size) -> Bool,
) -> List<Cluster> {
  clusters_of(comparison, siblings.map(member => {
    joins = member.is_stretching_panel and is_chosen(member.index)
    Member { ..member, stands_apart: member.stands_apart and not joins }
  }))
}

fn unrounded_home(comparison: Comparison, index: Size, axis: Axis) -> (Span, Int) {
  parent_bounds = ordinary_bounds(comparison, comparison.wide.elements[index].parent)
  anchors.unrounded_place(ordinary_bounds(comparison, index), parent_bounds, axis)
}

pub fn filled_parent(comparison: Comparison, index: Size, axis: Axis) -> Bool {
  (home, room) = unrounded_home(comparison, index, axis)
  fills(home, room)
}

// The natural anchor of each element that's `asked` about. Neighbors go by the center of them all.
// `fixed` has the other anchors that are chosen.
pub fn natural_anchors(
  comparison: Comparison,
  axis: Axis,
  asked: Set<Size>,
  fixed: Map<Size, Anchor>,
) -> Map<Size, Anchor> {
  var naturals = Map<Size, Anchor>()
  for parent in Set.of(asked.map(index => comparison.wide.elements[index].parent)) {
    siblings = comparison.wide.elements[parent].children
      .filter(index => comparison.has_own_anchor(index))
      .map(index => Member(comparison, index, axis, has_stretched_icon: false))
    for cluster in clusters_once_chosen(
      comparison,
      siblings,
      index => asked.has(index) or fixed.has(index),
    ) {
      (first, room) = unrounded_home(comparison, cluster.members[0].index, axis)
      var home = first
      for member in cluster.members + cluster.ignored {
        home = home.joined(unrounded_home(comparison, member.index, axis).0)
      }

      for member in cluster.members {
        if asked.has(member.index) { naturals[member.index] = natural_anchor(home, room) }
      }
    }
  }

  naturals
}

// Returns the anchor that each element should have, or none if it's right as it is. Only an element
// with nothing in it is ever told to stretch, which placement.stet relies on.
pub fn better_anchors(
  comparison: Comparison,
  axis: Axis,
  chosen: Chosen,
  overlapping: Overlapping,
) -> List<Advice?> {
  has_stretched_icon = find_stretched_icons(comparison, axis)
  var better = List<Advice?>.filled(comparison.wide.elements.size, none)
  var families = Map<Size, List<Member>>()
  for index in comparison.paired() {
    parent = comparison.wide.elements[index].parent
    if comparison.ignored.has(parent) { continue }

    member = Member(comparison, index, axis, has_stretched_icon[index])
    if not member.sighting.has_new_room() { continue }

    match comparison.original(index).role {
      :group | :cover => {}
      :click_area => better[index] =
        judge_click_area(member.sighting).map(anchor => Advice { anchor, company: index })
      :icon | :panel | :plain => families.get_or_insert(parent, []).push(member)
    }
  }

  var verdicts = List.filled(better.size, Anchor.adrift)
  for _, siblings in families {
    var family = clusters_of(comparison, siblings)
    by_overlaps = judge_overlaps(comparison, family, overlapping)
    judgments =
      judge_family(family, index => chosen.anchor(index, axis) else by_overlaps.get(index))
    for cluster_at, judged in judgments {
      for at, anchor in judged { verdicts[family[cluster_at].members[at].index] = anchor }
    }

    if not chosen.is_empty() and siblings.any(member => member.is_stretching_panel) {
      family =
        clusters_once_chosen(comparison, siblings, index => chosen.anchor(index, axis) is not none)
    }

    for cluster in family {
      var companies = Map<Anchor, Size>()
      for member in cluster.members {
        anchor = verdicts[member.index]
        better[member.index] =
          member.change_to(anchor, companies.get_or_insert(anchor, member.index))
      }
    }
  }

  better
}
