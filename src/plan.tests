import ./layout_file { Entry }
import ./samples { button, compare, frame, hidden, icon, picture, screen }

// Each correction from 1920x1080 to 2560x1080, as the element and what's added to its rectangle.
fn corrections(ordinary: List<Entry>, wide: List<Entry>) -> List<(Text, [Int; 4])> {
  comparison = compare(ordinary, wide)
  plan = Plan(comparison)
  comparison.paired().filter(index => plan.is_corrected(index)).map(index => {
    (x, y) = (plan.x.placed[index].correction, plan.y.placed[index].correction)
    (comparison.wide.label(index), [x.shift, y.shift, x.growth, y.growth])
  })
}

test "what was at the right edge or in the center, and stayed behind, is put back" {
  stale = [icon("health", 20), icon("crosshair", 930), icon("map", 1840)]
  expect corrections(stale, stale) == [("crosshair", [320, 0, 0, 0]), ("map", [640, 0, 0, 0])]
}

test "an interface that keeps to the middle of the screen is left alone" {
  expect corrections([icon("a", 20), icon("b", 1840)], [icon("a", 340), icon("b", 2160)]) == []
}

test "a stretched icon gets its shape and its margin back" {
  expect corrections([icon("map", 1800, 90)], [icon("map", 2400, 120)])
    == [("map", [40, 0, -30, 0])]
}

test "an element that slides or drifts goes to its natural anchor" {
  expect corrections([icon("a", 300)], [icon("a", 400, top: 50)]) == [("a", [-100, -50, 0, 0])]
}

test "a child that merely follows its misplaced parent gets no correction" {
  stale = [
    frame("map", [1700, 0, 200, 200], [frame("ring", [1710, 0, 99, 99], [icon("me", 1730)])]),
  ]
  expect corrections(stale, stale) == [("map", [640, 0, 0, 0])]
}

test "a child that strays within its misplaced parent is corrected by the difference" {
  expect corrections(
    [frame("map", [1700, 0, 200, 200], [icon("me", 1730)])],
    [frame("map", [1700, 0, 200, 200], [icon("me", 1750)])],
  ) == [("map", [640, 0, 0, 0]), ("map/me", [-20, 0, 0, 0])]
}

test "a frame that stretched its icons is corrected, and they follow it" {
  ordinary = [frame("bag", [0, 0, 300, 60], [icon("a", 0), icon("b", 240)])]
  wide = [frame("bag", [0, 0, 400, 60], [icon("a", 0, 80), icon("b", 320, 80)])]
  expect corrections(ordinary, wide) == [("bag", [0, 0, -100, 0])]
  expect Plan(compare(ordinary, wide)).rect(3) == Rect(240, 0, 60, 60)
}

test "a child that sticks out of a stretched frame follows it, though rounding is magnified" {
  ordinary = Entry {
    rect: [0.7, 0.0, 96.8, 60.0],
    children: [icon("gem", 1, 5), Entry { name: "tag", rect: [63.62, 0.0, 48.4, 60.0] }],
  }

  wide = Entry {
    rect: [1.867, 0.0, 258.133, 80.0],
    children: [
      Entry { ..icon("gem", 0), rect: [2.667, 0.0, 13.333, 80.0] },
      Entry { name: "tag", rect: [169.653, 0.0, 129.067, 80.0] },
    ],
  }

  plan = Plan(Comparison(screen(1920, 1080, [ordinary]), screen(5120, 1440, [wide])))
  expect [1, 2, 3].map(index => plan.is_corrected(index)) == [true, false, false]
}

test "a child follows a stretched parent that's too small to have grown by more than rounding" {
  ordinary = [icon("map", 0, 96), frame("pip", [5, 0, 10, 9], [frame("glow", [4, 0, 9, 9])])]
  wide = [icon("map", 0, 128), frame("pip", [7, 0, 12, 9], [frame("glow", [5, 0, 12, 9])])]
  expect corrections(
    [frame("hud", [0, 0, 96, 60], ordinary)],
    [frame("hud", [0, 0, 128, 60], wide)],
  ) == [("hud", [0, 0, -32, 0])]
}

test "a hairline that rounds to nothing in the ordinary capture doesn't hold its frame back" {
  line = Entry { rect: [150.0, 0.0, each(0.0, 0.4), 60.0] }
  ordinary = [frame("bag", [0, 0, 300, 60], [icon("a", 0), line])]
  wide = [
    frame("bag", [0, 0, 400, 60], [icon("a", 0, 80), Entry { rect: [200.0, 0.0, 0.533, 60.0] }]),
  ]
  expect corrections(ordinary, wide) == [("bag", [0, 0, -100, 0])]
  expect Plan(compare(ordinary, wide)).rect(3) == Rect(150, 0, 1, 60)
}

test "a spacer that had no width until its frame stretched doesn't hold the frame back" {
  ordinary = [frame("bag", [0, 0, 300, 60], [icon("a", 0), frame("gap", [150, 0, 0, 60])])]
  wide = [frame("bag", [0, 0, 400, 60], [icon("a", 0, 80), frame("gap", [150, 0, 100, 60])])]
  expect corrections(ordinary, wide) == [("bag", [0, 0, -100, 0])]
  expect Plan(compare(ordinary, wide)).rect(3) == Rect(150, 0, 1, 60)
}

test "a bar across the screen goes on stretching, and its icons are corrected" {
  expect corrections(
    [frame("bar", [0, 0, 1920, 60], [icon("a", 0), icon("b", 1860)])],
    [frame("bar", [0, 0, 2560, 60], [icon("a", 0, 80), icon("b", 2480, 80)])],
  ) == [("bar/a", [0, 0, -20, 0]), ("bar/b", [20, 0, -20, 0])]
}

test "a stretch that does no harm is left alone" {
  expect corrections(
    [frame("chat", [0, 0, 600, 200], [icon("send", 540)])],
    [frame("chat", [0, 0, 800, 200], [icon("send", 740)])],
  ) == []
}

test "a blank sheet is widened to cover the screen, and anything else that did is centered" {
  whole = [0, 0, 1920, 1080]
  stale = [frame("dim", whole), picture("sky", whole), frame("hud", whole, [icon("map", 1840)])]
  expect corrections(stale, stale)
    == [("dim", [0, 0, 640, 0]), ("#1(sky)", [320, 0, 0, 0]), ("hud", [320, 0, 0, 0])]
}

test "large artwork that was enlarged in its own shape gets both its sides back" {
  expect corrections(
    [picture("atlas", [660, 150, 600, 600])],
    [picture("atlas", [880, 50, 800, 800])],
  ) == [("#0(atlas)", [100, 100, -200, -200])]
}

test "a backdrop that was enlarged in its own shape to cover the screen is left alone" {
  expect corrections([picture("sky", [0, 0, 1920, 1080])], [picture("sky", [0, -180, 2560, 1440])])
    == []
}

test "a zoomed backdrop's parent is only left alone if it has its rectangle, give or take rounding" {
  (sky, zoomed) = (picture("sky", [0, 0, 1920, 1080]), picture("sky", [0, -180, 2560, 1440]))
  wide = [frame("scene", [0, -181, 2560, 1442], [zoomed])]
  expect corrections([frame("scene", [0, 0, 1920, 1080], [sky])], wide) == []
  expect corrections([frame("scene", [0, 100, 1920, 880], [sky])], wide).map(each => copy each.0)
    == ["scene"]
}

test "a frame that stayed behind is held back, if centering it would push its backdrop off" {
  whole = [0, 0, 1920, 1080]
  comparison = compare(
    [frame("frame", whole, [picture("sky", whole)])],
    [frame("frame", whole, [picture("sky", [0, -180, 2560, 1440])])],
  )
  plan = Plan(comparison)
  expect plan.is_held_back(1) and not plan.is_held_back(2)
  expect plan.rects() == comparison.wide.rects()
}

test "a wrapper's children are anchored to the wrapper's parent" {
  stale = [Entry { name: "layer", children: [icon("map", 1840)] }]
  expect corrections(stale, stale) == [("layer/map", [640, 0, 0, 0])]
}

test "a wrapper goes with its parent, even if it has a rectangle in the ordinary capture" {
  ordinary = [frame("bag", [0, 0, 300, 60], [frame("layer", [30, 0, 90, 60], [icon("a", 30)])])]
  wide = [frame("bag", [0, 0, 400, 60], [Entry { name: "layer", children: [icon("a", 40, 80)] }])]
  plan = Plan(compare(ordinary, wide))
  expect plan.rect(2) == plan.rect(1) and plan.rect(3) == Rect(30, 0, 60, 60)
}

test "a wrapper that only has a rectangle in the ultrawide capture is corrected like any frame" {
  expect corrections(
    [Entry { name: "hud", children: [icon("crosshair", 930)] }],
    [frame("hud", [0, 0, 1920, 1080], [icon("crosshair", 930)])],
  ) == [("hud", [320, 0, 0, 0])]
}

test "a click area is brought back to its button, and made to fill it" {
  was = [900, 0, 120, 40]
  expect corrections([button("ok", was, was)], [button("ok", [1220, 0, 120, 40], was)])
    == [("ok/(click area)", [320, 0, 0, 0])]
  expect corrections([button("ok", was, was)], [button("ok", [900, 0, 760, 40], was)])
    == [("ok/(click area)", [0, 0, 640, 0])]
  expect corrections([button("ok", was, was)], [button("ok", was, was)]) == [("ok", [320, 0, 0, 0])]
}

test "a drawer that came into view stops at the edge, unless it's hidden" {
  drawer = frame("drawer", [1920, 0, 300, 900])
  expect corrections([drawer], [drawer]) == [("drawer", [340, 0, 0, 0])]
  expect corrections([hidden(drawer)], [hidden(drawer)]) == [("drawer", [640, 0, 0, 0])]
}

test "a child with no partner still holds its parent back" {
  expect corrections(
    [frame("map", [1720, 0, 200, 200])],
    [frame("map", [1720, 0, 200, 200], [icon("badge", 1900)])],
  ) == [("map", [600, 0, 0, 0])]
}

test "corrections are at the ultrawide screen's scale" {
  plan = Plan(
    Comparison(
      screen(1920, 1080, [picture("map", [1700, 20, 200, 200])]),
      screen(3440, 1440, [picture("map", [3046, 27, 358, 266])]),
    )
  )
  expect plan.rect(1) == Rect(3147, 27, 266, 266)
}

// Where each element starts after the corrections.
fn corrected_lefts(ordinary: List<Entry>, wide: List<Entry>) -> List<Int> {
  Plan(compare(ordinary, wide)).x.placed[1..].map(placed => placed.span.start)
}

fn row(lefts: [Int], width: Int) -> List<Entry> { lefts.map(left => icon("", left, width)) }

test "a row with no frame is moved as one, though it reaches into each third of the screen" {
  hotbar = row([330, 660, 990, 1320], 300)
  centered = [650, 980, 1310, 1640]
  expect corrected_lefts(hotbar, row([440, 880, 1320, 1760], 400)) == centered
  expect corrected_lefts(hotbar, row([650, 980, 990, 1640], 300)) == centered
}

test "a centered row that stayed behind is centered again" {
  hotbar = row([315, 645, 975, 1305], 300)
  expect corrected_lefts(hotbar, hotbar) == [635, 965, 1295, 1625]
}

test "a backdrop that's centered again takes the middle third with it, but a blank sheet doesn't" {
  (whole, yes) = ([0, 0, 1920, 1080], icon("yes", 700))
  expect corrected_lefts([picture("sky", whole), yes], [picture("sky", whole), yes]) == [320, 1020]
  expect corrected_lefts([frame("dim", whole), yes], [frame("dim", whole), yes]) == [0, 700]
}

test "a title that's centered again only takes its own siblings with it" {
  stale = [icon("title", 930), Entry { name: "layer", children: [icon("tip", 700, top: 900)] }]
  expect corrections(stale, stale) == [("title", [320, 0, 0, 0])]
}

test "what's only centered to clear an overlap doesn't take the middle third with it" {
  expect corrections(
    [icon("compass", 930), icon("clock", 1230), icon("tip", 700, top: 900)],
    [icon("compass", 1250), icon("clock", 1230), icon("tip", 700, top: 900)],
  ) == [("clock", [320, 0, 0, 0])]
}

test "a title doesn't take a neighbor of the hotbar that has its own natural anchor" {
  (title, chat) = (icon("title", 930, top: 500), icon("chat", 0, 600))
  expect corrections(
    [title, chat, icon("hotbar", 620, 680)],
    [title, chat, icon("hotbar", 940, 680)],
  ) == [("title", [320, 0, 0, 0])]
}

test "a button that slid goes to the center with its neighbor and their title" {
  (title, yes) = (icon("title", 930, top: 500), icon("yes", 700))
  expect corrected_lefts([title, yes, icon("no", 780)], [title, yes, icon("no", 1040)])
    == [1250, 1020, 1100]
}

test "a button stays on its window when the screen's edge holds the window back" {
  stale = [picture("window", [1600, 0, 400, 300]), icon("close", 1610)]
  expect corrected_lefts(stale, stale) == [2160, 2170]
}

type Left = Int where -300 <= it <= 2200
type Width = Int where 1 <= it <= 200
type Gap = Int where 0 <= it <= 36
type Neighbors = List<(Width, Gap)> where it.size <= 6

test "neighbors that strayed together keep their distances, wherever they stop" (
  first: Left,
  neighbors: Neighbors,
) {
  travel = each(0, 320, 640)
  var ordinary = List<Entry>(), wide = List<Entry>(), left: Int = each(Int(first), 1900 - first)
  for at, (width, gap) in neighbors {
    ordinary.push(icon("{at}", left, width))
    wide.push(icon("{at}", left + travel, width))
    left += width + gap
  }

  plan = Plan(compare(ordinary, wide))
  expect plan.x.placed[1..].all(placed => placed.correction == plan.x.placed[1].correction)
  expect plan.x.placed[1..].all(placed => placed.is_held_back == plan.x.placed[1].is_held_back)
}

test "a row that runs from the left edge past the middle is left alone" {
  tabs = row([0, 270, 540, 810, 1080, 1350], 260)
  expect corrections(tabs, tabs) == []
}

test "a closed window doesn't join what's shown, and a hidden slot is in no overlap" {
  (tip, window) = (icon("tip", 1200), hidden(frame("window", [1280, 0, 300, 100])))
  expect corrections([tip, window], [tip, window]) == [("window", [640, 0, 0, 0])]

  slots: List<Entry> = [icon("a", 280), hidden(icon("b", 360))]
  expect corrections(slots + [icon("c", 40)], slots + [icon("c", 360)]) == []
}

test "neighbors that each have their natural anchor are left alone" {
  expect corrections(
    [icon("chat", 0, 600), icon("hotbar", 620, 680)],
    [icon("chat", 0, 600), icon("hotbar", 940, 680)],
  ) == []
}

test "neighbors with natural anchors are left alone if scaling rounds a center into the next third" {
  // The chat's center is at 639.5 of 1920, which becomes 320 of 960.
  comparison = Comparison(
    screen(1920, 1080, [frame("chat", [579, 0, 121, 60]), frame("hotbar", [720, 0, 480, 60])]),
    screen(2560, 1080, [frame("chat", [290, 0, 60, 30]), frame("hotbar", [1160, 0, 240, 30])]),
    scale.Scale { from: 100, to: 50 },
  )
  expect Plan(comparison).rects() == comparison.wide.rects()
}

test "what's around a stretching field may spread out with it" {
  expect corrections(
    [icon("lens", 700), frame("field", [770, 0, 380, 60]), icon("go", 1160)],
    [icon("lens", 700), frame("field", [770, 0, 1020, 60]), icon("go", 1800)],
  ) == []
}

test "a label that was stretched with its icon stays beside it" {
  expect corrected_lefts(
    [frame("ammo", [1500, 0, 300, 40]), icon("bullet", 1800)],
    [frame("ammo", [2000, 0, 400, 40]), icon("bullet", 2400, 80)],
  ) == [2140, 2440]
}

test "an anchor that looks right is changed if it causes an overlap" {
  ordinary = [icon("compass", 930), icon("clock", 1230)]
  expect corrections(ordinary, [icon("compass", 1250), icon("clock", 1230)])
    == [("clock", [320, 0, 0, 0])]
}

test "in an overlap, a piece stays by the center of all its slots" {
  chat = row([0, 300, 600], 280)
  expect corrected_lefts(
    chat + [icon("hotbar", 900, 300), icon("quest", 1220)],
    chat + [icon("hotbar", 1220, 300), icon("quest", 1220)],
  ) == [0, 300, 600, 1220, 1540]
}

test "healthy things on both sides of a piece that stays aren't taken for one" {
  // The frames are too tall to be neighbors. They keep to the center, and run into the chat and
  // map.
  ordinary = [icon("chat", 100, 500), icon("hotbar", 620, 680), icon("map", 1320, 500)]
  wide = [icon("chat", 100, 500), icon("hotbar", 940, 680), icon("map", 1960, 500)]
  expect corrections(
    ordinary + [frame("a", [0, 0, 60, 300]), frame("b", [1860, 0, 60, 300])],
    wide + [frame("a", [320, 0, 60, 300]), frame("b", [2180, 0, 60, 300])],
  ) == [("a", [-320, 0, 0, 0]), ("b", [320, 0, 0, 0])]
}

test "a row that slid stays whole, though its middle slot happens to be in place" {
  ordinary = row([315, 575, 835, 1095, 1355], 250) + [frame("chat", [0, 0, 300, 300])]
  wide = row([462, 808, 1155, 1502, 1848], 250) + [frame("chat", [0, 0, 940, 300])]
  expect corrected_lefts(ordinary, wide) == [635, 895, 1155, 1415, 1675, 0]
}

test "a correction doesn't run an element into one that stayed behind" {
  stale = [icon("compass", 930), frame("", [1220, 0, 80, 80], [icon("clock", 1230)])]
  expect corrected_lefts(stale, stale) == [1250, 1540, 1550]
}

test "a frame that stretches over its neighbor gets its size back" {
  expect corrections(
    [frame("chat", [0, 0, 480, 300]), icon("mail", 540)],
    [frame("chat", [0, 0, 640, 300]), icon("mail", 540)],
  ) == [("chat", [0, 0, -160, 0])]
}

test "an overlap that's in the ordinary layout too moves nothing" {
  expect corrections(
    [frame("chat", [0, 0, 560, 300]), icon("mail", 540)],
    [frame("chat", [0, 0, 746, 300]), icon("mail", 540)],
  ) == []
}

test "something wide that's off center isn't centered as if it had covered the screen" {
  expect corrections([frame("banner", [384, 0, 1824, 9])], [frame("banner", [1024, 0, 1824, 9])])
    == []
}
