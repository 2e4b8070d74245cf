// Helpers for tests that read what the page shows.
import test_tabs { BoundingBox, BrowserTab, TestColor, css, role }
import ./rules/land { Land }
import ./rules/vector { Vector }

pub fn is_paused(tab: BrowserTab) -> Bool { tab.is_visible(role(:dialog, "Paused")) }
pub fn shows_the_map(tab: BrowserTab) -> Bool { tab.is_visible(css("#chart")) }

// The three figures at the top of a trip.
pub data Tally { hives: Text, melons: Text, clock: Text }

pub fn tally(tab: BrowserTab) -> Tally {
  [hives, melons, clock] = tab.texts(css(".tally dd")) else panic("no tally is showing")
  Tally { hives, melons, clock }
}

// What each elephant is doing, such as "Tumbo in line".
pub fn family(tab: BrowserTab) -> List<Text> { tab.texts(css(".family li")) }

// An elephant's back is the only pale gray in the lane.
pub fn shows_an_elephant_at(tab: BrowserTab, x: F64, y: F64) -> Bool {
  color = tab.color_at(css("#stage"), x, y)
  color.r > 150 and color.g > 160 and color.b > 190
}

// The minimap shows the whole width of the land, inside a border of 3 pixels.
pub fn minimap_at(tab: BrowserTab, land_width: F64, place: Vector) -> TestColor {
  pixel = place * ((tab.bounding_box(css(".minimap")).width - 6.0) / land_width) + 3.0
  tab.color_at(css(".minimap"), pixel.x, pixel.y)
}

// In a window of this size, the panels of a trip are in view and clear of each other. Returns where
// they are.
pub fn expect_the_panels_to_fit(
  tab: BrowserTab,
  width: Int,
  height: Int,
  others: List<Text> = [],
) -> List<BoundingBox> {
  tab.resize(width, height)
  panels = others + [".family", ".tally", ".buttons", ".minimap", ".news", ".rumble"]
  boxes = panels.map(panel => tab.bounding_box(css(panel)))
  for i, box in boxes {
    expect 0.0 <= box.x and box.x + box.width <= F64(width)
    expect 0.0 <= box.y and box.y + box.height <= F64(height)
    expect not boxes[..i].any(other => other.overlaps(box))
  }

  boxes
}

// How many are lit, beside the map or on the title.
pub fn stars(tab: BrowserTab) -> Int { tab.count(css(".earned")) }

// Beside the map, there's a line for each star, and one for each elephant's tracks.
pub fn accounts(tab: BrowserTab) -> List<Text> { tab.texts(css(".stars li")) }
pub fn tracks(tab: BrowserTab) -> List<Text> { tab.texts(css(".walkers small")) }

// A test reads thousands of the map's pixels, so this measures the map just once. Make a new one
// if the window changes.
pub type MapReader { tab: BrowserTab, scale: F64 }

pub fn MapReader.new(tab: BrowserTab, land: Land) -> MapReader {
  MapReader { tab, scale: tab.bounding_box(css("#chart")).width / land.size.x }
}

pub fn MapReader.color_at(self, place: Vector) -> TestColor {
  @tab.color_at(css("#chart"), place.x * @scale, place.y * @scale)
}
