// Where things go on a canvas of any size, in CSS pixels.
import ../rules/market { stall_count }
import ../rules/stall { turn_count }
import ./paint { Box }

// The buttons that lie over the stalls use these margins too.
pub const left_margin_percent = 7.0
pub const right_margin_percent = 2.0

const usual_font_size = 16.0

pub data Layout { width: F64, height: F64, font_size: F64 = usual_font_size }

// On a phone that's on its side, the sky and the captions give up some room to the stripes.
fn Layout.is_low(self) -> Bool { @height < 430.0 and @height < @width }

// The room below the rugs, for the buttons' captions, which grow with the browser's font.
fn Layout.caption_height(self) -> F64 {
  max(@font_size / usual_font_size, 1.0) * if @is_low() { 44.0 } else { 58.0 }
}

pub fn Layout.horizon(self) -> F64 {
  @height * if @is_low() { 0.14 } else { 0.27 }
}

pub fn Layout.booth_floor(self) -> F64 { @horizon() + @height * 0.065 }
pub fn Layout.rug_top(self) -> F64 { @booth_floor() + @height * 0.065 }

pub fn Layout.column_width(self) -> F64 {
  @width * (100.0 - left_margin_percent - right_margin_percent) / 100.0 / F64(stall_count)
}

// The middle of a stall's column. A fraction is somewhere between two.
pub fn Layout.column_x(self, column: F64) -> F64 {
  @width * left_margin_percent / 100.0 + (column + 0.5) * @column_width()
}

// A booth is drawn 100 wide and 100 high, and then scaled by this.
pub fn Layout.booth_scale(self) -> F64 {
  min(@column_width() * 0.94, @height * if @is_low() { 0.19 } else { 0.225 }) / 100.0
}

pub fn Layout.row_height(self) -> F64 {
  (@height - @caption_height() - @rug_top()) / F64(turn_count)
}

// How far down the rugs this many turns reach.
pub fn Layout.below_turn(self, turns: F64) -> F64 { @rug_top() + turns * @row_height() }

pub fn Layout.rug(self, at: Int) -> Box {
  width = min(@column_width() * 0.76, 136.0)
  x = @column_x(F64(at)) - width / 2.0
  Box { x, y: @rug_top(), width, height: F64(turn_count) * @row_height() }
}

pub fn Layout.stripe(self, at: Int, turn: Int) -> Box {
  Box { ..@rug(at), y: @below_turn(F64(turn - 1)), height: @row_height() }
}
