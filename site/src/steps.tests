// Steps that the page tests share.
import json
import test_tabs { BrowserTab, TestColor, css, open_blank_tab, wait }
import ./rules/game { Move }
import ./rules/karst { carve }
import ./rules/record { Record }

pub const land = carve(2)

// Opens a land after some moves, in a window where the canvas is 800 by 1,000 pixels. Each
// pixel is then one unit of the land, and the trunk is 400 from the left.
pub fn open_game(moves: List<Move> = [], seed: Int = 2) -> BrowserTab {
  tab = open_blank_tab()
  tab.resize(1168, 1000)
  tab.set_frame_rate(4)
  tab.visit("/")
  if not moves.is_empty() or seed != 2 {
    tab.store(:local, "game", json.encode(Record { seed, moves }))
    tab.reload()
  }

  wait(500ms)
  tab
}

pub fn pass_season(tab: BrowserTab) {
  tab.click("Let the season pass")
  wait(500ms)
}

pub fn gauges(tab: BrowserTab) -> List<Text> { tab.texts(css(".gauges dd")) }

pub fn budget(tab: BrowserTab) -> List<Text> { tab.texts(css(".budget dd")) }

pub fn verdict(tab: BrowserTab) -> Text { tab.texts(css(".verdict")).join("") }

pub fn color_at(tab: BrowserTab, x: F64, y: F64) -> TestColor {
  tab.color_at(css("canvas"), x + 400.0, y)
}

pub fn point_at(tab: BrowserTab, spot: Size) {
  tab.point_at(css("canvas"), land.spots[spot].x + 400.0, land.spots[spot].y)
}

pub fn click_spot(tab: BrowserTab, spot: Size) { drag(tab, spot, spot) }

pub fn drag(tab: BrowserTab, from: Size, to: Size) {
  point_at(tab, from)
  tab.pointer_down()
  point_at(tab, to)
  tab.pointer_up()
}

pub fn saved_moves(tab: BrowserTab) -> List<Move> {
  json.decode<Record>(tab.stored(:local, "game") else return []).moves
}

// The seedling's left and right roots, and some spots in the top layer of soil. Spots are numbered
// from left to right.
pub const left_root = 1
pub const right_root = 2
pub const left_tip = 6
pub const right_tip = 7
pub const far_left = 3
pub const far_right = 10
