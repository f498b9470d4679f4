// These tests put a backdrop that's zoomed to cover the screen in all sorts of parents.
import ./comparison { Comparison }
import ./engine { Monitors }
import ./layout_file { Bounds, Entry, Kind, LayoutFile }
import ./plan { Plan }

type Parent =
  | wrapper
  | zoomed(has_art: Bool)  // It has the backdrop's rectangle.
  | stretched              // It has the screen's.
  | centered               // It's a frame of the ordinary screen's shape.
  | stuck                  // So is this, but it has stayed at the left.

type Parents = List<Parent> where it.size <= 4
type Margin = Int where 0 <= it <= 20

// The backdrop is `margin` percent larger than the ordinary screen. Its parents are outermost
// first.
data Scene { monitors: Monitors, margin: Margin, kind: Kind?, parents: Parents }

fn centered_on(screen: [Int; 2], width: F64, height: F64) -> Bounds {
  [(F64(screen[0]) - width) / 2.0, (F64(screen[1]) - height) / 2.0, width, height]
}

fn Scene.capture(self, screen: [Int; 2], zoom: F64) -> Layout {
  (width, height) = (F64(@monitors.ordinary[0]), F64(@monitors.ordinary[1]))
  enlargement = F64(screen[0]) / width * (1.0 + F64(@margin) / 100.0)
  sky = centered_on(screen, enlargement * width, enlargement * height)
  var entry = Entry { name: "sky", art: "sky.png", kind: @kind, rect: sky }
  for parent in @parents.reversed() {
    rect: Bounds? = match parent {
      :wrapper => none
      :zoomed(_) => sky
      :stretched => [0.0, 0.0, F64(screen[0]), F64(screen[1])]
      :centered => centered_on(screen, zoom * width, zoom * height)
      :stuck => [0.0, 0.0, zoom * width, zoom * height]
    }

    art = if parent is :zoomed(true) { "hills.png" } else { "" }
    entry = Entry { art, rect, children: [entry] }
  }

  Layout(LayoutFile { width: screen[0], height: screen[1], elements: [entry] })
}

fn Scene.compare(self) -> Comparison {
  (ordinary, wide) = (@monitors.ordinary, @monitors.wide)
  zoom = F64(wide[1]) / F64(ordinary[1])
  by_height = Scale { from: ordinary[1], to: wide[1] }
  Comparison(@capture(ordinary, 1.0), @capture(wide, zoom), by_height)
}

test "a zoomed backdrop has no fault and isn't moved, and nor has a parent with its rectangle" (
  scene: Scene,
) {
  comparison = scene.compare()
  plan = Plan(comparison)
  sky = scene.parents.size + 1
  outer = scene.parents.find_last_where(parent => parent is not :wrapper | :zoomed(_))
  for index in (outer else -1) + 2..=sky {
    expect not plan.is_corrected(index) and not plan.is_held_back(index)
  }

  // Any other parent is judged as usual, and takes the backdrop along if it's given its size back.
  captured = comparison.wide.rects()
  for axis in Axis.all {
    is_resized = plan.rect(sky - 1).along(axis).size != captured[sky - 1].along(axis).size
    expect is_resized or plan.rect(sky).along(axis) == captured[sky].along(axis)
  }
}
