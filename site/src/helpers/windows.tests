// The sizes of window that the page has to fit.
import test_tabs { BoundingBox, BrowserTab, wait }

// Phones either way up, both sides of each width at which the layout changes, and desktops.
pub const windows: List<(Int, Int)> = [
  (320, 568), (320, 320), (390, 800), (460, 800), (568, 320), (760, 400), (761, 400), (844, 390),
  (870, 600), (1200, 700), (1280, 800), (1920, 600),
]

// The page takes in its new size at the next frame.
pub fn resize(tab: BrowserTab, width: Int, height: Int) {
  tab.resize(width, height)
  wait(200ms)
}

pub fn window_of(width: Int, height: Int) -> BoundingBox {
  BoundingBox { x: 0, y: 0, width: F64(width), height: F64(height) }
}

pub fn is_inside(box: BoundingBox, frame: BoundingBox) -> Bool {
  frame.x <= box.x
    and box.x + box.width <= frame.x + frame.width
    and frame.y <= box.y
    and box.y + box.height <= frame.y + frame.height
}
