// The inks and the blocks that the strip and the pages are printed from. Their shapes are in
// blocks/.
import markup
import random
import ./page_lettering
import ./signs { Sign }

pub type Print = strip | page

const style: Html = embed "blocks/style.svg"
const chorus: Html = embed "blocks/chorus.svg"
const stage: Html = embed "blocks/stage.svg"
const boards: Html = embed "blocks/boards.svg"

const wrong_way: Html = embed "blocks/excuses/wrong_way.svg"
const grandmother: Html = embed "blocks/excuses/grandmother.svg"
const door: Html = embed "blocks/excuses/door.svg"
const shoelace: Html = embed "blocks/excuses/shoelace.svg"
const scenery: Html = embed "blocks/excuses/scenery.svg"
const snail: Html = embed "blocks/excuses/snail.svg"

// Two excuses have words cut in them. At the strip's size those would be too small to read on a
// page, so there they have the smallest size that's allowed, and are squeezed to fit their blocks.
fn signpost_words(print: Print) -> Html {
  match print {
    :strip => """
      <text x="3" y="-75" font-size="12" font-weight="bold" text-anchor="middle" color="#f0e4c8">AUDIENCE</text>
      """
    :page => """
      <text x="3" y="-72" font-size="{page_lettering.smallest}" lengthAdjust="spacingAndGlyphs" textLength="68" font-weight="bold" text-anchor="middle" color="#f0e4c8">AUDIENCE</text>
      """
  }
}

fn tree_words(print: Print) -> Html {
  match print {
    :strip => """
      <text y="-87" font-size="15" font-weight="bold" text-anchor="middle">TREE 2</text>
      """
    :page => """
      <text y="-85" font-size="{page_lettering.smallest}" lengthAdjust="spacingAndGlyphs" textLength="60" font-weight="bold" text-anchor="middle">TREE 2</text>
      """
  }
}

fn excuse(sign: Sign, print: Print) -> Html {
  shapes: Html = match sign {
    :wrong_way => "{wrong_way}  {signpost_words(print)}\n"
    :grandmother => grandmother
    :door => door
    :shoelace => shoelace
    :scenery => "{scenery}  {tree_words(print)}\n"
    :snail => snail
  }

  """
    <g id="detained-{sign}" filter="url(#cut)">
    {shapes}</g>

    """
}

// A tile of slivers, where the grain of the wood took no ink.
fn grain(seed: Int) -> Html {
  var rng = random.new(seed), path = ""
  for _ in 0..260 {
    length = rng.between(6, 90)
    (x, y) = (rng.below(997 - length), rng.between(2, 430))
    path.add("M{x},{y} q{length / 2},{-rng.between(1, 2)} {length},0 Z")
  }

  """
    <pattern id="grain" width="997" height="433" patternUnits="userSpaceOnUse">
    <path class="paper" opacity="0.5" d="{path}"></path></pattern>

    """
}

// The style sheet and the definitions that a print begins with.
pub fn for_print(print: Print, seed: Int) -> Html {
  excuses = Sign.all.map(sign => excuse(sign, print))
  "{style}<defs>\n{chorus}{stage}{excuses}{boards}{grain(seed)}</defs>\n"
}
