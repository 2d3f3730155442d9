// The ways in which a test can work the hold button.
import test_tabs { BrowserTab, css }
import ./playing { bare_click }

// A tool sends a bare click as it's pressed, and nothing as it's lifted.
pub type Hand = mouse | finger | space_bar | tool

pub fn Hand.press(self, tab: BrowserTab) {
  match self {
    :mouse => {
      tab.hover(css(".hold"))
      tab.pointer_down()
    }
    :finger => tab.finger_down(css(".hold"), 40, 30)
    :space_bar => tab.key_down("space")
    :tool => bare_click(tab)
  }
}

pub fn Hand.slide(self, tab: BrowserTab, to: Str, x: F64 = 20.0) {
  match self {
    :mouse => tab.point_at(to, x, 15)
    :finger => tab.finger_move(to, x, 15)
    :space_bar | :tool => panic("only a pointer can slide")
  }
}

pub fn Hand.lift(self, tab: BrowserTab) {
  match self {
    :mouse => tab.pointer_up()
    :finger => tab.finger_up()
    :space_bar => tab.key_up("space")
    :tool => {}
  }
}
