// How much of the window the cards leave for the picture. It's worked out from the style sheets'
// rules, since measuring it would move every page test into Chromium. layout.tests compares the
// two, so it fails if a card changes size and its number here doesn't.
import ./perspective { Lens }

const usual_font = 16

// The size of the window and of the browser's font, in pixels.
pub data Screen { width: Int, height: Int, font: Int = usual_font }

pub fn Screen.lens(self) -> Lens {
  if @width < @height { :tall } else { :wide }
}

// These are in pixels, as they are in the style sheets' @media rules and in `.game`.
const phone_width = 640
const phone_height = 520
const least_stage = 180

// Whether it's as small as a phone's. panels.css and workbench.css draw the same line.
pub fn Screen.is_compact(self) -> Bool { @width <= phone_width or @height <= phone_height }

// The ways that the cards are set out. Each is named at its rule in style.css or panels.css.
type Arrangement = wide | stacked | narrow | narrowest | beside

// The widths are in rems, as they are in those @container rules.
fn Screen.arrangement(self) -> Arrangement {
  is_on_its_side = @height <= phone_height and @height < @width
  if is_on_its_side and @in_rems(@width - least_stage) >= 23.8 { return :beside }
  width = @in_rems(@width)
  if width < 20.0 { return :narrowest }
  if width < 22.5 { return :narrow }
  if width <= 53.75 { :stacked } else { :wide }
}

// It's rounded down to what would be a whole pixel with the usual font.
fn Screen.in_rems(self, pixels: Int) -> F64 { F64(pixels * usual_font / @font) / rem }

// The lengths from here on are in pixels with the usual font, and grow with a larger one.
const rem = F64(usual_font)

// `.game` in style.css sets these.
const gap = 0.4 * rem
const wide_padding = 0.7 * rem
const padding = 0.5 * rem
const side_columns = [12.0 * rem, 10.0 * rem]

// The cards' heights, as Chromium draws them. panels.css sizes the heading, the tally and what's in
// the footer, and commands.css sizes the tools, which in a wide window set the top row's height.
const wide_top_row = 59.6
const wide_footer = 108.8
const phone_heading = 46.2
const phone_footer = 132.8
const phone_tools = 58.7
const stacked_cards = [phone_heading, phone_footer, phone_tools]

// How much wraps depends on the round and the width, so these two are only rough. The first is a
// second line for the title and for the notes of slack. The second is a row more for each of the
// rope's total, the tally and the tools.
const wrapped_words = 37
const wrapped_rows = 127

// How much of the window's width and height isn't the picture's.
table Arrangement.taken(self) -> (Int, Int) {
  :wide      => (room_for([], wide_padding), room_for([wide_top_row, wide_footer], wide_padding))
  :stacked   => (room_for([], padding), room_for(stacked_cards, padding))
  :narrow    => (room_for([], padding), room_for(stacked_cards, padding) + wrapped_words)
  :narrowest => (room_for([], padding), room_for(stacked_cards, padding) + wrapped_rows)
  :beside    => (room_for(side_columns, padding), room_for([], padding))
}

// A line of cards, with a gap for each and the page's padding at both ends.
fn room_for(cards: [F64], edge: F64) -> Int {
  (cards.sum(card => card + gap) + 2.0 * edge).ceil().to_int() else panic("it isn't a length")
}

// About how wide and high the picture's part of the window is, though a notice or a title that
// wraps leaves it less. The page scrolls sooner than go under `least_stage`.
pub fn Screen.stage(self) -> (F64, F64) {
  (across, down) = @arrangement().taken()
  (width, height) = (@width - across * @font / usual_font, @height - down * @font / usual_font)
  (F64(max(least_stage, width)), F64(max(least_stage, height)))
}

// It's close to both of the stage's sides on a phone either way up, and more than one of them in a
// smaller or squarer window.
pub fn Screen.shorter_side(self) -> F64 { F64(min(@width, @height)) }
