// Decides which elements are anchored the wrong way along an axis, and how they should be. This
// only arises in a parent that has changed size, since every anchor gives the same place otherwise.
import ./anchors { Anchor, Sighting, fills, is_centered, natural_anchor }
import ./blame { Overlapping }
import ./choices { Chosen }
import ./clusters { Cluster, Member }
import ./comparison { Comparison }
import ./faults
import ./geometry { Axis, Span }

// The anchor that an element should have. Neighbors that are to move as one have the same
// `company`, which is the index of one of them.
pub data Advice { anchor: Anchor, company: Size }

// For each element, whether it's to blame for an icon that stretches, which it is or holds.
fn find_distorting(comparison: Comparison, axis: Axis) -> List<Bool> {
  var has_stretched_icon = List.filled(comparison.wide.elements.size, false)
  var distorts_icon = copy has_stretched_icon
  for index in comparison.judged().reversed() {
    role = comparison.original(index).role
    holds_one = comparison.wide.elements[index].children.any(child => has_stretched_icon[child])
    has_stretched_icon[index] = comparison.sighting(index, axis).anchor() is :stretch
      and (role == :icon or (holds_one and role != :panel))

    // A frame across the whole screen is right to stretch, so the blame passes to what's in it.
    distorts_icon[index] =
      has_stretched_icon[index] and (role == :icon or not comparison.filled_screen(index, axis))
  }

  distorts_icon
}

// There's nothing on it or in it that stretching could distort.
fn is_blank_sheet(comparison: Comparison, index: Size) -> Bool {
  (element, role) = (comparison.wide.elements[index], comparison.original(index).role)
  element.children.is_empty()
    and element.click_area is none
    and (role == :panel or (role == :plain and element.art.is_empty()))
}

// Returns true if the ordinary layout shows that something can't be meant to have this anchor.
// Staying centered is always allowed, since many games keep their interface in the middle.
fn is_implausible(anchor: Anchor, home: Span, room: Int) -> Bool {
  natural = natural_anchor(home, room)
  if anchor is :center or anchor == natural { return false }
  natural is not :center or (is_centered(home, room) and not fills(home, room))
}

// Something that covered the ordinary screen shouldn't sit at one side of the ultrawide one.
fn judge_screen_filler(comparison: Comparison, member: Member, distorts_icon: Bool) -> Anchor {
  if member.anchor is :center { return :center }
  if member.anchor is :stretch {
    return if distorts_icon { :center } else { :stretch }
  }

  if is_blank_sheet(comparison, member.index) { :stretch } else { :center }
}

// The anchor for a cluster as a whole is the commonest one in it, if that's plausible.
fn shared_anchor(cluster: Cluster) -> Anchor {
  var best = cluster.natural_anchor()
  for anchor in anchors.fixed_anchors {
    is_commoner = cluster.members.count(member => member.anchor == anchor)
      > cluster.members.count(member => member.anchor == best)
    if is_commoner and not is_implausible(anchor, cluster.home, cluster.room) { best = anchor }
  }

  best
}

// Returns the anchor that each member should have.
fn judge_cluster(comparison: Comparison, cluster: Cluster, distorts_icon: [Bool]) -> List<Anchor> {
  members = cluster.members
  if members is [member] and member.filled_screen_evenly {
    return [judge_screen_filler(comparison, member, distorts_icon[member.index])]
  }

  // A cluster that stretches harmlessly is meant to spread out, so its members needn't agree.
  is_elastic = members.any(member => member.anchor is :stretch)
    and not members.any(member => distorts_icon[member.index])
  if is_elastic {
    return members.map(member => match member.anchor {
      :start | :center | :end | :stretch => member.anchor
      :slide | :adrift => natural_anchor(member.sighting.home, member.sighting.home_room)
    })
  }

  shared = shared_anchor(cluster)
  trusted = anchors.fixed_anchors.filter(anchor => cluster.is_separate_thing(anchor))
  members.map(member => if trusted.has(member.anchor) { member.anchor } else { shared })
}

// The cluster was centered, and what has stuck to this edge in it is given the center.
fn is_recentered(cluster: Cluster, verdicts: [Anchor], edge: Anchor) -> Bool {
  is_centered(cluster.home, cluster.room) and any at in 0..verdicts.size {
    cluster.members[at].anchor == edge and verdicts[at] is :center
  }
}

// The cluster was in the middle third, and it has stuck to this edge, at least in part.
fn has_left_the_middle(cluster: Cluster, edge: Anchor) -> Bool {
  cluster.natural_anchor() is :center
    and cluster.members.any(member => member.anchor == edge)
    and not cluster.is_separate_thing(edge)
}

// An anchor that's settled, by a choice or an overlap, outranks any verdict.
fn overruled(cluster: Cluster, verdicts: [Anchor], settled: fn(Size) -> Anchor?) -> List<Anchor> {
  List.filled_by(verdicts.size, at => settled(cluster.members[at].index) else verdicts[at])
}

// Returns the anchors for each cluster in one parent. Something in the middle third may keep to an
// edge. But if a centered sibling has wrongly done the same, they're taken for parts of one dialog.
fn judge_family(
  comparison: Comparison,
  family: [Cluster],
  distorts_icon: [Bool],
  settled: fn(Size) -> Anchor?,
) -> List<List<Anchor>> {
  var verdicts = family.map(
    cluster => overruled(cluster, judge_cluster(comparison, cluster, distorts_icon), settled)
  )
  wrong_edges = [Anchor.start, Anchor.end].filter(edge => any at in 0..family.size {
    is_recentered(family[at], verdicts[at], edge)
  })

  for edge in wrong_edges {
    for at, cluster in family {
      if has_left_the_middle(cluster, edge) {
        centered = verdicts[at].map(anchor => if anchor == edge { Anchor.center } else { anchor })
        verdicts[at] = overruled(cluster, centered, settled)
      }
    }
  }

  verdicts
}

fn judge_click_area(area: Sighting) -> Anchor? {
  if not faults.is_separated(area) { return none }
  if fills(area.home, area.home_room) {
    :stretch
  } else {
    natural_anchor(area.home, area.home_room)
  }
}

// Returns the new anchor of each sibling that needs one.
fn find_changes(family: [Cluster], verdicts: [List<Anchor>]) -> Map<Size, Anchor> {
  var changes = Map<Size, Anchor>()
  for cluster_at, cluster in family {
    for at, member in cluster.members {
      verdict = verdicts[cluster_at][at]
      if verdict != member.anchor { changes[member.index] = verdict }
    }
  }

  changes
}

// Neighbors that are given the same anchor are a company.
fn add_advice(edit better: List<Advice?>, family: [Cluster], changes: Map<Size, Anchor>) {
  for cluster in family {
    var companies = Map<Anchor, Size>()
    for member in cluster.members {
      anchor = changes.get(member.index) else continue
      better[member.index] = Advice {
        anchor,
        company: companies.get_or_insert(anchor, member.index),
      }
    }
  }
}

// Returns the anchor that each element should have, or none if it's right as it is. Only an element
// with nothing in it is ever told to stretch, which placement.stet relies on.
pub fn better_anchors(
  comparison: Comparison,
  axis: Axis,
  chosen: Chosen,
  overlapping: Overlapping,
) -> List<Advice?> {
  var better = List<Advice?>.filled(comparison.wide.elements.size, none)
  var families = Map<Size, List<Member>>()
  for index in comparison.paired() {
    parent = comparison.wide.elements[index].parent
    sighting = comparison.sighting(index, axis)
    if comparison.ignored.has(parent) or not sighting.has_new_room() { continue }

    if comparison.has_own_anchor(index) {
      families.get_or_insert(parent, []).push(Member(comparison, index, axis))
    } else if comparison.wide.elements[index].form is :click_area {
      better[index] = judge_click_area(sighting).map(anchor => Advice { anchor, company: index })
    }
  }

  distorts_icon = find_distorting(comparison, axis)
  for _, siblings in families {
    // Siblings are judged as they were captured, so that none follows another's choice.
    family = clusters.as_captured(comparison, siblings)
    by_overlaps = blame.settled_anchors(comparison, family, overlapping)
    verdicts = judge_family(comparison, family, distorts_icon, index => {
      chosen.anchor(index, axis) else by_overlaps.get(index)
    })

    // They're moved with the neighbors that they have once the choices are made.
    changes = find_changes(family, verdicts)
    moving = clusters.regrouped(
      comparison,
      siblings,
      family,
      index => chosen.anchor(index, axis) is not none,
    )
    add_advice(edit better, moving, changes)
  }

  better
}
