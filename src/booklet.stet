// The score again, as A4 pages to hand to the class.
import markup
import ./captions
import ./page_lettering { Style }
import ./measure
import ./page_captions { Caption }
import ./page_stage
import ./page_staves { Part }
import ./pagination { Page }
import ./paper { Spacing, left, right, top }
import ./performance { Performance }
import ./procession { Vegetable }
import ./song { Song, ticks_per_beat }
import ./stage { Blocking }
import ./woodblocks

const page_style: Html = embed "blocks/page_style.svg"

const header_bottom = 122
const stage_top = 458
const largest_title = 46

// The page number and the legend share a corner with this width.
const corner_width = 600

// What's worked out once for all the pages.
pub type Booklet {
  pub readonly night: read Performance,
  pub readonly pages: List<Page>,
  blocks: Html,
  blocking: List<Blocking>,
  company: List<Vegetable>,
  chorus: Part,
  his: Part,
  excuses: List<Text>,
}

pub fn Booklet.new(night: Performance) -> Booklet {
  Booklet {
    night,
    pages: pagination.paginate(night),
    blocks: woodblocks.for_print(:page, night.song.seed),
    blocking: stage.block(night.entrances),
    company: procession.cast(night.song.notes.size, night.song.seed),
    chorus: Part(night.song.notes),
    his: Part(night.his_notes()),
    excuses: captions.for_entrances(night),
  }
}

// A long title is set smaller, and then squeezed.
fn title(written: Song) -> Html {
  room = right - left - corner_width - 70
  sizes = List.filled_by(largest_title - page_lettering.smallest, step => largest_title - step)
  size = sizes.first_where(each => Style.song_title.width(written.title, each) <= room)
  Style.song_title.set(written.title, left + 24, top + 46, room, size else page_lettering.smallest)
}

fn Booklet.header(self, number: Int) -> Html {
  legend = if @pages[number - 1].repeats() {
    "Skip the shaded beats, and carry on at the red arrow."
  } else {
    "A centimetre is {measure.describe(ticks_per_beat, @night.song.tempo)}."
  }

  Html.join([
    title(@night.song),
    Style.page_number.set("Page {number} of {@pages.size}", right - 20, top + 26, corner_width),
    Style.legend.set(legend, right - 20, top + 54, corner_width),
    "<path class='line' stroke-width='4' d='M{left},{header_bottom} H{right}'></path>\n",
  ])
}

fn Booklet.foot(self, page: Page, from: Int, spacing: Spacing) -> (Html, Int) {
  shown = page.whole_cues(@night.entrances).map(index => Caption {
    cue_number: index + 1,
    entrance: @night.entrances[index],
    text: @excuses[index],
  })

  closing = if @pages.last() == page { captions.for_ending(@night) } else { none }
  page_captions.draw(shown, closing, from, spacing)
}

// Draws all that's under the header, and returns it with its bottom.
fn Booklet.body(self, page: Page, spacing: Spacing) -> (Html, Int) {
  chorus_bottom = stage_top + spacing.gap
  chorus = page_staves.chorus(@night.song, @chorus, @company, page, chorus_bottom)
  (dark_stage, stage_bottom) =
    page_stage.draw(@night, @blocking, @pages, page, chorus_bottom, spacing)
  his_top = stage_bottom + 2 * spacing.gap
  his = page_staves.his(@night.song, @his, page, his_top)
  his_bottom = his_top + page_staves.his_height + spacing.gap
  shade = page_staves.shade(page, header_bottom, his_bottom)
  (foot, bottom) = @foot(page, his_bottom + spacing.gap, spacing)
  ("{dark_stage}{chorus}{his}{shade}{foot}", bottom + spacing.gap + 4)
}

// Draws the page with this number, counting from 1.
pub fn Booklet.draw(self, number: Int) -> Text {
  page = @pages[number - 1]
  roomy = @body(page, :roomy)
  (body, bottom) = if roomy.1 <= paper.bottom { roomy } else { @body(page, :crowded) }
  sheet: Html = """
    <svg xmlns="http://www.w3.org/2000/svg" width="297mm" height="210mm" viewBox="{paper.view_box}">
    <title>{@night.song.title}, page {number}</title>
    {@blocks}{page_style}<rect class="paper" x="-56" y="-33" width="2613.6" height="1848"></rect>
    <g transform="translate(0,{(paper.bottom - bottom) / 2})">
    {@header(number)}{body}
    <rect class="line" stroke-width="6" x="{left}" y="{top}" width="{right - left}" height="{bottom - top}"></rect>
    <rect fill="url(#grain)" x="{left}" y="{top}" width="{right - left}" height="{bottom - top}"></rect></g>
    </svg>

    """
  sheet.xml()
}
