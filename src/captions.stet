// What the record says about each delay, and about how the evening ended.
import random
import ./performance { Entrance, Performance }
import ./signs { Sign }

fn excuses(sign: Sign) -> [Str; 4] {
  match sign {
    :wrong_way => [
      "The Broccoli addresses the back wall.",
      "The Broccoli waits for the audience, which is behind him.",
      "The Broccoli is in position, apart from the direction.",
      "The Broccoli is turned round by a leek.",
    ]
    :grandmother => [
      "The Broccoli has located his grandmother.",
      "His grandmother waves back. This must be acknowledged.",
      "The Broccoli is not certain that she saw the first wave.",
      "His grandmother has come a long way, by bus.",
    ]
    :door => [
      "The Broccoli is wider than the door.",
      "The door was measured in September, before the florets.",
      "The Broccoli tries the door sideways. He is the same sideways.",
      "The caretaker has been sent for.",
    ]
    :shoelace => [
      "The Broccoli can do it himself.",
      "The rabbit goes round the tree. The rabbit goes round again.",
      "The Broccoli cannot see his feet, and proceeds from memory.",
      "It is to be a double knot.",
    ]
    :scenery => [
      "The Broccoli has been carried off with the forest.",
      "The Broccoli is taken for an oak, and does not like to say.",
      "A bird has settled. The Broccoli keeps still.",
      "The Broccoli is found in Act Two, providing shade.",
    ]
    :snail => [
      "The snail was there first.",
      "The Broccoli says, after you. The snail accepts.",
      "The snail is crossing. It is not in the play.",
      "The snail has forgotten something, and goes back.",
    ]
  }
}

pub fn heading(number: Int, entrance: Entrance) -> Text {
  "Cue {number}: {entrance.cue.sign.reason}"
}

// Returns a caption for each entrance. The seed picks where to start, and none is repeated
// until that sign has used them all.
pub fn for_entrances(night: Performance) -> List<Text> {
  var rng = random.new(night.song.seed), used = Map<Sign, Int>(), captions = List<Text>()
  first = rng.below(4)
  for entrance in night.entrances {
    choices = excuses(entrance.cue.sign)
    edit count = used.get_or_insert(entrance.cue.sign, first + Int(entrance.cue.sign))
    captions.push(choices[count % choices.size])
    count += 1
  }

  captions
}

pub fn for_ending(night: Performance) -> Str {
  last = night.entrances.last() else return "The Broccoli was not called for. He is still ready."
  last_note = last.notes.last() else panic("a line has at least one note")
  if last.start() >= night.song.curtain {
    "The curtain has fallen. The Broccoli begins."
  } else if last_note.end() > night.song.curtain {
    "The curtain has fallen. The Broccoli has not finished."
  } else {
    "The curtain falls. The Broccoli feels that it went well."
  }
}
