import ./comparison { Comparison }
import ./layout_file { Entry }
import ./samples { frame, picture, screen }

test "small artwork is an icon, unless the file says otherwise" {
  layout = screen(160, 90, [
    picture("gem", [0, 0, 80, 45]),
    picture("sky", [0, 0, 81, 9]),
    frame("text", [0, 0, 9, 9]),
    Entry { ..picture("paper", [0, 0, 9, 9]), kind: :panel },
    Entry { ..picture("logo", [0, 0, 160, 90]), kind: :icon },
  ])
  comparison = Comparison(layout, layout)
  expect comparison.paired().map(index => comparison.original(index).role)
    == [:icon, :plain, :plain, :panel, :icon]
}
