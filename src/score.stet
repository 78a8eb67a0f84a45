// The score as the strip, which is one long woodblock print. It's never broken into rows, so that a
// distance across it always stands for the same time. booklet.stet draws the same score as pages.
import markup
import ./captions
import ./measure { x_of }
import ./performance { Performance }
import ./procession
import ./song { ticks_per_beat }
import ./strip_captions { Captions }
import ./strip_lettering
import ./strip_stage
import ./strip_staves
import ./woodblocks

const margin = 36
const placard_width = 600

// The last caption is pinned to the curtain.
fn placard(night: Performance) -> Html {
  """
    <g transform="translate({procession.curtain_x(night.song.curtain) + 40},280)">
    <rect class="paper carved" width="{placard_width}" height="72" filter="url(#cut)"></rect>
    <rect class="line" x="7" y="7" width="{placard_width - 14}" height="58"></rect>
    <text class="remark" x="{placard_width / 2}" y="43" text-anchor="middle">{captions.for_ending(night)}</text></g>

    """
}

pub fn draw(night: Performance) -> Text {
  written = night.song
  beat = x_of(ticks_per_beat) - x_of(0)
  beat_time = measure.describe(ticks_per_beat, written.tempo)
  title_end = 100 + strip_lettering.title_width(written.title)
  cue_captions = Captions(night)
  right = max(
    max(x_of(night.end()) + 90, procession.curtain_x(written.curtain) + placard_width + 80),
    max(title_end, cue_captions.right_end()),
  )

  (dark_stage, stage_bottom) = strip_stage.draw(night, strip_staves.chorus_bottom, margin, right)
  his = strip_staves.his(night.his_notes(), stage_bottom, margin, right)
  (foot, bottom) = cue_captions.draw(stage_bottom + strip_staves.his_height)
  (width, height) = (right + margin, bottom + margin)
  strip: Html = """
    <svg xmlns="http://www.w3.org/2000/svg" width="{width}" height="{height}" viewBox="0 0 {width} {height}">
    <title>{written.title}</title>
    {woodblocks.for_print(:strip, written.seed)}<rect class="paper" width="{width}" height="{height}"></rect>
    <text class="title" x="66" y="91">{written.title}</text>
    <text class="remark" x="{80 + beat}" y="124">is {beat_time}, for the punctual and for the Broccoli alike.</text>
    <path class="line" stroke-width="2" d="M68,112 v12 v-6 h{beat} v-6 v12"></path>
    {strip_staves.chorus(written, margin, right)}{placard(night)}{dark_stage}{his}{foot}
    <rect class="line" stroke-width="8" x="{margin}" y="{margin}" width="{right - margin}" height="{bottom - margin}"></rect>
    <rect fill="url(#grain)" width="{width}" height="{height}"></rect>
    </svg>

    """
  strip.xml()
}
