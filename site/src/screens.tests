// The screens that the layout is tested on, and what it means to be in view on one.
import test_tabs { BoundingBox, BrowserTab, open_blank_tab }
import ./rules/level { Level }

// What's left for the page on some common phones, with the browser's bars and without. The last
// five are held sideways.
pub const common_phones: List<(Int, Int)> = [
  (320, 454), (320, 568), (360, 512), (360, 640), (375, 553), (375, 667), (390, 750), (667, 331),
  (740, 360), (844, 340), (844, 390), (932, 430),
]

// Those, and upright phones from the smallest up, with the heights on each side of where the layout
// changes.
pub const all_phones: List<(Int, Int)> = common_phones + [320, 360, 393, 430].flat_map(width => {
  [454, 480, 512, 544, 545, 600, 640, 700, 783, 784, 932]
    .map(height => (width, height))
    .filter(size => not common_phones.has(size))
})

// Tablets and laptops.
pub const wide_screens: List<(Int, Int)> = [
  (740, 900), (768, 1024), (920, 700), (1110, 768), (1366, 768),
]

pub data Screen { tab: BrowserTab, box: BoundingBox }

pub fn resized(tab: BrowserTab, size: (Int, Int)) -> Screen {
  (width, height) = size
  tab.resize(width, height)
  Screen { tab, box: BoundingBox { x: 0, y: 0, width: F64(width), height: F64(height) } }
}

// The screen has its size before the page loads.
pub fn open_on(size: (Int, Int), level: Level, seed: Int) -> Screen {
  screen = resized(open_blank_tab(), size)
  screen.tab.visit("/?night={level.number()}&town={seed}")
  screen.tab.set_frame_rate(2)
  screen
}

pub fn is_inside(inner: BoundingBox, outer: BoundingBox) -> Bool {
  outer.x <= inner.x
    and inner.x + inner.width <= outer.x + outer.width
    and outer.y <= inner.y
    and inner.y + inner.height <= outer.y + outer.height
}

// Things are in view if each is wholly on the screen, and none is over another.
pub fn Screen.expect_in_view(self, targets: [Text]) {
  boxes = targets.flat_map(target => @tab.bounding_boxes(target))
  for i, box in boxes {
    expect is_inside(box, @box) and not boxes[..i].any(other => box.overlaps(other))
  }
}
