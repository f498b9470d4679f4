{"width": 1920, "height": 1080, "elements": [
  {"name": "health", "art": "health.png", "rect": [30, 30, 360, 36]},
  {"name": "minimap", "art": "ring.png", "rect": [1650, 30, 240, 240], "children": [
    {"art": "arrow.png", "rect": [1758, 138, 24, 24]}]},
  {"art": "crosshair.png", "rect": [936, 516, 48, 48]},
  {"name": "hotbar", "rect": [888, 990, 144, 72], "children": [
    {"art": "slot.png", "rect": [888, 990, 72, 72]},
    {"art": "slot.png", "rect": [960, 990, 72, 72]}]},
  {"name": "quest", "art": "scroll.png", "rect": [1200, 990, 240, 72]},
  {"name": "menu", "art": "gear.png", "rect": [1830, 990, 60, 60], "click": [1824, 984, 72, 72]}
]}
