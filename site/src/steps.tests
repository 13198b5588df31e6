// What the page tests share: ways to open the game, to act on it, and to read it back.
import json
import test_tabs { BrowserTab, TestColor, css, open_blank_tab, open_tab, wait }
import ./picture/brush { place_of }
import ./picture/camera { Camera }
import ./rules/game { Game, Move }
import ./rules/karst { carve }
import ./rules/record { Record }

pub const land = carve(2)

// The seedling's left and right roots, and some spots in the top layer of soil. Spots are numbered
// from left to right.
pub const left_root = 1
pub const right_root = 2
pub const left_tip = 6
pub const right_tip = 7
pub const far_left = 3
pub const far_right = 10

// In the window that `open_game` gives, the canvas is 800 by 1,000 pixels. Each pixel is one unit
// of the land, and the trunk is this far from the left.
pub const trunk_x = 400.0

// Every frame has to be painted, so a low rate keeps the tests quick.
const frames_a_second = 4

// Opens a land after some moves.
pub fn open_game(moves: List<Move> = [], seed: Int = 2) -> BrowserTab {
  tab = open_blank_tab()
  tab.resize(1168, 1000)
  tab.set_frame_rate(frames_a_second)
  tab.visit("/")
  if not moves.is_empty() or seed != 2 {
    tab.store(:local, "game", json.encode(Record { seed, moves }))
    tab.reload()
  }

  wait(500ms)
  tab
}

// Opens a new game on a touch screen.
pub fn open_phone(width: Int, height: Int) -> BrowserTab {
  tab = open_blank_tab()
  tab.add_touch_screen()
  tab.resize(width, height)
  tab.set_frame_rate(frames_a_second)
  tab.visit("/")
  tab
}

// It shares its saved game with the tab that's already open.
pub fn open_second_tab() -> BrowserTab {
  tab = open_tab("/")
  tab.set_frame_rate(frames_a_second)
  tab
}

// Saves a game as another tab would while this one slept, so that this one doesn't hear of it.
pub fn save_unheard(tab: BrowserTab, record: Record) {
  tab.store(:local, "game", json.encode(record), is_heard: false)
}

pub fn pass_season(tab: BrowserTab) {
  tab.click("Let the season pass")
  wait(500ms)
}

pub fn point_at(tab: BrowserTab, spot: Size) {
  tab.point_at(css("canvas"), trunk_x + land.spots[spot].x, land.spots[spot].y)
}

pub fn click_spot(tab: BrowserTab, spot: Size) { drag(tab, spot, spot) }

// Clicks a pixel, counting from the canvas's top left corner.
pub fn click_at(tab: BrowserTab, x: F64, y: F64) {
  tab.point_at(css("canvas"), x, y)
  tab.pointer_down()
  tab.pointer_up()
}

// Presses on one spot and moves to another, without lifting.
pub fn begin_drag(tab: BrowserTab, from: Size, to: Size) {
  point_at(tab, from)
  tab.pointer_down()
  point_at(tab, to)
}

pub fn drag(tab: BrowserTab, from: Size, to: Size) {
  begin_drag(tab, from, to)
  tab.pointer_up()
}

// This finds the spot in a window of any size.
pub fn tap_spot(tab: BrowserTab, spot: Size) {
  canvas = tab.bounding_box(css("canvas"))
  camera = Camera(canvas.width, canvas.height)
  (x, y) = (land.spots[spot].x * camera.scale, land.spots[spot].y * camera.scale)
  tab.finger_down(css("canvas"), camera.origin.x + x, camera.origin.y + y)
  tab.finger_up()
  wait(500ms)
}

pub fn saved_moves(tab: BrowserTab) -> List<Move> {
  json.decode<Record>(tab.stored(:local, "game") else return []).moves
}

// The game that the saved moves give on the first land.
pub fn saved_game(tab: BrowserTab) -> Game {
  Record { seed: 2, moves: saved_moves(tab) }.replay(land)
}

// Each gauge's figure, and then the note under it.
pub fn gauges(tab: BrowserTab) -> List<Text> { tab.texts(css(".gauges dd")) }

// The four lines of the season's sum.
pub fn budget(tab: BrowserTab) -> List<Text> { tab.texts(css(".budget dd")) }

// The figure of the gauge, or of the line in the sum, that has this label.
pub fn figure(tab: BrowserTab, label: Str) -> Text {
  at = tab.texts(css(".panel dt")).find(label) else panic("the panel has no {label}")
  tab.texts(css(".panel dt + dd"))[at]
}

pub fn sugar(tab: BrowserTab) -> Text { figure(tab, "Sugar") }

pub fn growth(tab: BrowserTab) -> Text { figure(tab, "Growth at the tips") }

pub fn next_sugar(tab: BrowserTab) -> Text { figure(tab, "In store next season") }

pub fn verdict(tab: BrowserTab) -> Text { tab.texts(css(".verdict")).join("") }

pub fn has_chosen_root(tab: BrowserTab) -> Bool { tab.is_visible(css(".tending")) }

pub fn caption_in(tab: BrowserTab) -> Text { tab.texts(css("#caption")).join("") }

// What a button such as Thicken says that it would do.
pub fn effect_of(tab: BrowserTab, deed: Str) -> Text {
  tab.texts(css(".deed[aria-label='{deed}'] span")).join("")
}

// The figures in a season's tooltip on the calendar.
pub fn season_figures(tab: BrowserTab, season: Size) -> Text? {
  tab.attribute(css("#season-{season}"), "data-tip")
}

// The color at a place in the land.
pub fn color_at(tab: BrowserTab, x: F64, y: F64) -> TestColor {
  tab.color_at(css("canvas"), trunk_x + x, y)
}

pub fn is_green(color: TestColor) -> Bool { color.g > color.r + 20 and color.g > color.b + 30 }

// An arrow's head is centered 0.6 of the way along its crack, and is wider just behind that.
const along_to_arrowhead = 0.58

// Whether a green arrow points from one spot to another, once the picture has settled.
pub fn shows_arrow(tab: BrowserTab, from: Size, to: Size) -> Bool {
  wait(1500ms)
  head = place_of(land.spots[from]).mix(place_of(land.spots[to]), along_to_arrowhead)
  is_green(color_at(tab, head.x, head.y))
}
