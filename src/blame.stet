// Decides which neighbors are to blame for a new overlap, and which of them stay where they are.
import ./anchors { Anchor }
import ./clusters { Cluster, Member }
import ./comparison { Comparison }
import ./layout { Layout }

// The elements that are in a new overlap, or hold one that is.
pub data Overlapping {
  captured: Set<Size>,          // The overlap is in the ultrawide capture.
  suspects: Set<Size> = Set(),  // It was left by a plan, so their anchors have proved to cause it.
}

// The elements in these overlaps, and their ancestors. Moving one that a pair shares would move
// them both, so those are left out.
pub fn involved_in(wide: Layout, overlaps: [(Size, Size)]) -> Set<Size> {
  var involved = Set<Size>()
  for (first, second) in overlaps {
    shared = wide.common_ancestor(first, second)
    involved.extend((wide.lineage(first) + wide.lineage(second)).filter(index => index > shared))
  }

  involved
}

fn indexes_in(found: [Cluster]) -> Set<Size> {
  Set.of(found.flat_map(cluster => cluster.members.map(member => member.index)))
}

// Members that adjoin and share an anchor are a piece. These are the pieces that have the natural
// anchor for their own center.
fn natural_pieces(comparison: Comparison, cluster: Cluster) -> List<Cluster> {
  anchors.fixed_anchors.flat_map(anchor => {
    var alike = cluster.members.filter(member => member.anchor == anchor)
    alike.extend(cluster.ignored)
    clusters.adjoining(comparison, alike).filter(piece => piece.is_separate_thing(anchor))
  })
}

// What's left of a cluster without the pieces that stay. A part that's cut off by those is a
// separate thing if it has a natural piece, and otherwise they're still taken for one row.
fn rest_of(
  comparison: Comparison,
  cluster: Cluster,
  staying: Set<Size>,
  natural: Set<Size>,
) -> List<Cluster> {
  if staying.is_empty() { return [cluster] }

  others = cluster.members.filter(member => not staying.has(member.index))
  var rest = List<Cluster>(), row = List<Member>()
  for part in clusters.adjoining(comparison, others + cluster.ignored) {
    if part.has_any(natural) { rest.push(part) } else { row.extend(part.members + part.ignored) }
  }

  if Cluster.of(comparison, row) is some(whole) { rest.push(whole) }
  rest
}

// The anchors that overlaps settle. A natural piece that's clear of its neighbors' overlap stays.
// If a plan has left that overlap, the rest get their natural anchors, since those keep things in
// their order from one edge to the other.
pub fn settled_anchors(
  comparison: Comparison,
  family: [Cluster],
  overlapping: Overlapping,
) -> Map<Size, Anchor> {
  var settled = Map<Size, Anchor>()
  for cluster in family {
    is_suspect = cluster.has_any(overlapping.suspects)
    blamed = if is_suspect { overlapping.suspects } else { overlapping.captured }
    if cluster.stands_apart or not cluster.has_any(blamed) { continue }

    pieces = natural_pieces(comparison, cluster)
    staying = indexes_in(pieces.filter(piece => not piece.has_any(blamed)))
    for member in cluster.members {
      if staying.has(member.index) { settled[member.index] = member.anchor }
    }

    if not is_suspect { continue }

    for part in rest_of(comparison, cluster, staying, indexes_in(pieces)) {
      for member in part.members { settled[member.index] = part.natural_anchor() }
    }
  }

  settled
}
