{"width": 3440, "height": 1440, "elements": [
  {"name": "health", "art": "health.png", "rect": [40, 40, 480, 48]},
  {"name": "minimap", "art": "ring.png", "rect": [2956, 40, 430, 320], "children": [
    {"art": "arrow.png", "rect": [3150, 184, 43, 32]}]},
  {"art": "crosshair.png", "rect": [1248, 688, 64, 64]},
  {"name": "hotbar", "rect": [1624, 1320, 192, 96], "children": [
    {"art": "slot.png", "rect": [1624, 1320, 96, 96]},
    {"art": "slot.png", "rect": [1720, 1320, 96, 96]}]},
  {"name": "quest", "art": "scroll.png", "rect": [1600, 1320, 320, 96]},
  {"name": "menu", "art": "gear.png", "rect": [3320, 1320, 80, 80], "click": [2432, 1312, 96, 96]}
]}
