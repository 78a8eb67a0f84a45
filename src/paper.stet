// Where things may go on an A4 sheet. A page is drawn in the strip's own units, of which a beat is
// 88, and at the strip's own positions, as if the song began where the page does.
import ./measure
import ./pagination { Page }

// This is 297 by 210 mm, at 8.8 units to the millimetre.
pub const view_box = "-56 -33 2613.6 1848"

// The middle of the frame's line, whose outside is just over 10 mm from each edge.
pub const left = 36
pub const right = 2465
pub const top = 59
pub const bottom = 1723

pub fn x_on(page: Page, tick: Int) -> Int { measure.x_of(tick - page.start) }

// He has one voice, and is never more than 24 beats late. So a page's rows of rulers and its
// captions come to 26 at most, and the crowded spacing has just enough room for that.
pub table Spacing | gap: Int | ruler_height: Int | caption_height: Int {
  roomy           | 8        | 56                | 68
  crowded         | 0        | 28                | 28
}
