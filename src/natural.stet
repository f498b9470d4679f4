// Works out which anchor the choice `natural` comes to, from the ordinary file's own numbers.
import ./anchors { Anchor, fills, natural_anchor }
import ./clusters { Cluster, Member }
import ./comparison { Comparison }
import ./geometry { Axis, Span }

fn unrounded_home(comparison: Comparison, index: Size, axis: Axis) -> (Span, Int) {
  parent_bounds = comparison.ordinary_bounds(comparison.wide.elements[index].parent)
  anchors.unrounded_place(comparison.ordinary_bounds(index), parent_bounds, axis)
}

pub fn filled_parent(comparison: Comparison, index: Size, axis: Axis) -> Bool {
  (home, room) = unrounded_home(comparison, index, axis)
  fills(home, room)
}

// Neighbors go by the center of them all.
fn anchor_of(comparison: Comparison, cluster: Cluster, axis: Axis) -> Anchor {
  (first, room) = unrounded_home(comparison, cluster.members[0].index, axis)
  var home = first
  for member in cluster.members + cluster.ignored {
    home = home.joined(unrounded_home(comparison, member.index, axis).0)
  }

  natural_anchor(home, room)
}

// The natural anchor of each element that's `asked` about. `fixed` has the other anchors that are
// chosen.
pub fn anchors_for(
  comparison: Comparison,
  axis: Axis,
  asked: Set<Size>,
  fixed: Map<Size, Anchor>,
) -> Map<Size, Anchor> {
  var naturals = Map<Size, Anchor>()
  for parent in Set.of(asked.map(index => comparison.wide.elements[index].parent)) {
    siblings = comparison.wide.elements[parent].children
      .filter(index => comparison.has_own_anchor(index))
      .map(index => Member(comparison, index, axis))
    family =
      clusters.once_anchored(comparison, siblings, index => asked.has(index) or fixed.has(index))
    for cluster in family {
      anchor = anchor_of(comparison, cluster, axis)
      for member in cluster.members {
        if asked.has(member.index) { naturals[member.index] = anchor }
      }
    }
  }

  naturals
}
