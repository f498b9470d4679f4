import ./comparison { Comparison }
import ./geometry { Rect }
import ./samples { frame, picture, screen }

test "an interface that grows with the screen's height is compared at that scale" {
  comparison = Comparison(
    screen(1920, 1080, [picture("map", [1620, 30, 270, 270])]),
    screen(3440, 1440, [picture("map", [3040, 40, 360, 360])]),
  )
  expect comparison.scale == Scale { from: 1080, to: 1440 }
  expect comparison.sighting(1, :horizontal).anchor() == :end
  expect not comparison.sighting(1, :vertical).has_new_room()
}

test "an interface that's drawn at one size is compared at that size" {
  comparison = Comparison(
    screen(1920, 1080, [frame("", [0, 0, 1920, 1080], [picture("map", [1620, 780, 270, 270])])]),
    screen(3440, 1440, [frame("", [0, 0, 3440, 1440], [picture("map", [3140, 1140, 270, 270])])]),
  )
  expect comparison.scale == scale.same_size
  expect comparison.sighting(2, each(Axis.all)).anchor() == :end
}

test "where heights don't show the scale, widths and places do" {
  ordinary = screen(1920, 1080, [picture("experience", [60, 30, 600, 6])])
  unscaled = Comparison(ordinary, screen(3440, 1440, [picture("experience", [60, 30, 600, 6])]))
  scaled = Comparison(ordinary, screen(3440, 1440, [picture("experience", [80, 40, 800, 8])]))
  expect unscaled.scale == scale.same_size and scaled.scale == Scale { from: 1080, to: 1440 }
}

test "a scale that's given is used for pairing and for the allowance, though another fits too" {
  ordinary =
    screen(1920, 1080, [picture("ring", [0, 0, 40, 40]), picture("ring", [0, 0, 100, 100])])
  wide = screen(2560, 1080, [picture("ring", [0, 0, 100, 100])])
  expect Comparison(ordinary, wide).original(1).index == 2

  comparison = Comparison(ordinary, wide, Scale { from: 100, to: 250 })
  expect comparison.original(1).index == 1 and comparison.original(1).home == Rect(0, 0, 100, 100)
  expect comparison.sighting(1, :horizontal).tolerance == 4
}
