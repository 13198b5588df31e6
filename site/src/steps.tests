// Steps that the page tests share.
import json
import test_tabs { BrowserTab, TestColor, css, open_blank_tab, wait }
import ./rules/game { Move }
import ./rules/karst { carve }
import ./rules/record { Record }

pub const land = carve(2)

// Opens the first land after some moves, in a window where the canvas is 800 by 1,000 pixels. Each
// pixel is then one unit of the land, and the trunk is 400 from the left.
pub fn open_game(moves: List<Move> = []) -> BrowserTab {
  tab = open_blank_tab()
  tab.resize(1168, 1000)
  tab.set_frame_rate(4)
  tab.visit("/")
  if not moves.is_empty() {
    tab.store(:local, "game", json.encode(Record { seed: 2, moves }))
    tab.reload()
  }

  wait(500ms)
  tab
}

pub fn pass_season(tab: BrowserTab) {
  tab.click("Let the season pass")
  wait(500ms)
}

pub fn gauges(tab: BrowserTab) -> List<Text> { tab.texts(css(".gauges dd")) }

pub fn budget(tab: BrowserTab) -> List<Text> { tab.texts(css(".budget dd")) }

pub fn color_at(tab: BrowserTab, x: F64, y: F64) -> TestColor {
  tab.color_at(css("canvas"), x + 400.0, y)
}
