// These tests run the real main on a simulated machine.
import sim
import server/scenarios { CommandResult, main_host, read_file, read_file_bytes, run_command }
import server/scenarios { start_command, write_file }

const scale = "title: Scale\ntempo: 120\nC | C [? C D E | F G A ] B C'\n"
const short_song = "tempo: 104\n[? C D E ] F G -\n"
const draft = "title: Not Finished\n[~ C D H\n"

fn with_tool(scene: fn()) {
  scenarios.run(main, autostart: false, files: [("song", scale)], scene)
}

fn refusal(message: Str) -> CommandResult {
  CommandResult { exit_code: 2, stderr: "broccoli: {message}\n" }
}

test "signs lists each sign with its range" with scenarios {
  legend = """
    [?  facing the wrong way       1 to 3 beats late
    [~  waving to his grandmother  4 to 6 beats late
    [#  stuck in the door          7 to 9 beats late
    [&  tying his shoelace         10 to 12 beats late
    [^  mistaken for a tree        13 to 16 beats late
    [@  giving way to a snail      17 to 24 beats late

    """
  with_tool(() => {
    expect run_command("signs") == CommandResult { stdout: legend }
    expect run_command("--help").stdout.contains("usage")
    expect run_command("juggle").exit_code == 2
  })
}

test "perform reports on a song from a file or from standard input" with scenarios {
  expected = """
    Scale
    The chorus sings for 10 beats (5.00 s).

    Cue 1, bar 2, beat 2: facing the wrong way, 2 beats (1.00 s) late.
      The Broccoli is in position, apart from the direction.

    The curtain falls. The Broccoli feels that it went well.
    Notes due: 6. Notes sung: 6.

    """
  with_tool(() => {
    expect run_command("perform song") == CommandResult { stdout: expected }
    expect run_command("perform -", input: scale) == CommandResult { stdout: expected }
  })
}

test "rests on either side of a ] give the same report, score and sound" with scenarios {
  (inside, outside) = each(
    ("[~ C . . ]", "[~ C ] . ."),
    ("[@ C. | .\n. ] [@ D -. . . ]", "[@ C. ] | .\n. [@ D -. . ] ."),
  )
  with_tool(() => {
    ended = run_command("perform - --score in.svg --sound in.wav", input: inside)
    expect ended.exit_code == 0
    expect run_command("perform - --score out.svg --sound out.wav", input: outside) == ended
    expect read_file("in.svg") == read_file("out.svg")
    expect read_file_bytes("in.wav") == read_file_bytes("out.wav")
  })
}

test "a mistake in the song exits with 1, and a missing file with 2" with scenarios {
  with_tool(() => {
    expect run_command("perform -", input: "C\nD ]")
      == CommandResult { exit_code: 1, stderr: "broccoli: line 2: this ] has no cue to end\n" }
    expect run_command("perform -", input: ['C', '\n', 0xff])
      == CommandResult { exit_code: 1, stderr: "broccoli: line 2: this line isn't UTF-8\n" }
    expect run_command("perform -", input: "[? C D E ]\nwords: Broc - co\n") == CommandResult {
      exit_code: 1,
      stderr: "broccoli: line 2: the words have 2 syllables, for 3 notes\n",
    }

    expect run_command("perform x")
      == CommandResult { exit_code: 2, stderr: "broccoli: \"x\": no such file or folder\n" }
  })
}

test "the example can be piped into perform" with scenarios {
  with_tool(() => {
    expect run_command("example") == run_command("example --seed 1")
    printed = run_command("example --seed -7").stdout
    expect printed.contains("seed: -7\n")
    expect run_command("perform -", input: printed).stdout
      .ends_with("Notes due: 49. Notes sung: 49.\n")
  })
}

test "--sound saves a WAV file, but never over the song" with scenarios {
  with_tool(() => {
    expect run_command("perform song --sound out.wav") == run_command("perform song")
    expect read_file_bytes("out.wav")?.size == 44 + 4 * (220_500 + 66_150)

    refused = refusal("--sound would overwrite the song")
    expect run_command("perform song --sound ./song") == refused
    expect run_command("perform - --sound song", input: scale) == refused
    expect read_file("song") == scale
  })
}

test "--score saves an SVG file, and nothing overwrites it or the song" with scenarios {
  with_tool(() => {
    expect run_command("perform song --score song")
      == CommandResult { exit_code: 2, stderr: "broccoli: --score would overwrite the song\n" }
    expect run_command("perform song --score out --sound ./out")
      == CommandResult { exit_code: 2, stderr: "broccoli: --sound would overwrite the score\n" }
    expect read_file("song") == scale and read_file("out") is none
    expect run_command("perform song --score out").exit_code == 0
    expect read_file("out")?.starts_with("<svg ") == true
  })
}

test "every song survives a failing disk, whether an output is refused or saved" with scenarios {
  (option, name) = (each("--score", "--sound"), each("song", "other"))
  with_tool(() => {
    write_file("other", short_song)
    simulate(() => {
      expect run_command("perform song {option} {name}").exit_code != 0
      _ = run_command("perform song --score out.svg")
    })

    expect read_file("song") == scale and read_file("other") == short_song
  })
}

test "the song that's performed is named, whatever the other output would replace" with scenarios {
  with_tool(() => {
    write_file("draft", draft)
    expect run_command("perform song --score draft --sound song")
      == refusal("--sound would overwrite the song")
  })
}

test "no score is saved if the sound's folder is missing" with scenarios {
  with_tool(() => {
    expect run_command("perform song --score out.svg --sound nowhere/out.wav").exit_code == 2
    expect read_file("out.svg") is none
  })
}

test "a song that's altered on its way in isn't replaced by its score" with scenarios {
  with_tool(() => {
    write_file("a.song", short_song)
    expect run_command("perform - --score a.song", input: short_song.replace("104", "90"))
      == refusal("--score would overwrite a file that isn't a score")
    expect read_file("a.song") == short_song
    expect run_command("perform a.song").stdout
      .starts_with("A Song for Vegetables\nThe chorus sings for 6 beats (3.46 s).\n")
  })
}

test "a draft isn't replaced by another song's sound, and no score is saved" with scenarios {
  with_tool(() => {
    write_file("draft.song", draft)
    expect run_command("perform song --score new.svg --sound draft.song")
      == refusal("--sound would overwrite a file that isn't a sound")
    expect read_file("draft.song") == draft and read_file("new.svg") is none
  })
}

// What may be under an output's name already, and whether each output is allowed to replace it.
table Occupant | contents: Str?           | takes_score: Bool | takes_sound: Bool {
  nothing      | none                     | true              | true
  empty        | ""                       | true              | true
  score        | "<svg xmlns=\"\"></svg>" | true              | false
  score_stub   | "<svg"                   | true              | false
  sound        | "RIFF\u{0}\u{1}WAVE"     | false             | true
  sound_stub   | "RIFF"                   | false             | true
  other_song   | "tempo: 240\n[? D ] F\n" | false             | false
  one_note     | "C"                      | false             | false
  unfinished   | "[~ C D H\n"             | false             | false
  blank        | "\n"                     | false             | false
  comment      | "# <svg RIFF\nC\n"       | false             | false
  almost_score | "<sv"                    | false             | false
  almost_sound | "Riff for the leeks\n"   | false             | false
}

test "both outputs replace only their own kind, or nothing at all changes" with scenarios {
  (at_score, at_sound) = (each(Occupant.all), each(Occupant.all))
  tune = "tempo: 240\n[? C ] E\n"
  with_tool(() => {
    if at_score.contents is some(text) { write_file("old.svg", text) }
    if at_sound.contents is some(text) { write_file("old.wav", text) }
    ended = run_command("perform - --score old.svg --sound old.wav", input: tune)
    if at_score.takes_score and at_sound.takes_sound {
      expect ended.exit_code == 0
      expect ended == run_command("perform - --score new.svg --sound new.wav", input: tune)
      expect read_file_bytes("old.svg") == read_file_bytes("new.svg")
      expect read_file_bytes("old.wav") == read_file_bytes("new.wav")
    } else {
      (option, kind) = if at_score.takes_score {
        ("--sound", "sound")
      } else {
        ("--score", "score")
      }

      expect ended == refusal("{option} would overwrite a file that isn't a {kind}")
      expect read_file("old.svg") == at_score.contents and read_file("old.wav") == at_sound.contents
    }
  })
}

const two_pages =
  "[? C D E F ] | G A G F | E D C D | E F G - | C D E F | [~ G A G F ] | E D C D | C - - -\n"

const old_page = "<svg xmlns=\"http://www.w3.org/2000/svg\"></svg>\n"

// Says whether the folder "out" holds this page of this many.
fn has_page(number: Int, count: Int) -> Bool {
  read_file("out/page-00{number}.svg")?.contains(">Page {number} of {count}<") == true
}

test "--pages makes its folder, and adds the pages to the report" with scenarios {
  (song, listed) = each(
    (two_pages, ["1 to 20. Cues: 1", "21 to 32. Cues: 2"][..]),
    ("[@ C ] {"D ".repeat(23)}| C | E\n", ["1 to 25. Cues: 1", "26 to 26. Cues: none"]),
    (
      "[^ C D E F ] | G - G - | A A G - | [^ F F E E ] | D D C - | G G F F | E E D - | C D E F | G - G - | C - - -\n",
      ["1 to 25. Cues: 1", "13 to 36. Cues: 2", "37 to 40. Cues: none"],
    ),
    (
      "C D E F G A G F E D C D E F G A G F E D C D E F G - A G [@ F E D C - - ]\n",
      ["1 to 25. Cues: none", "26 to 50. Cues: 1", "51 to 51. Cues: none"],
    ),
    ("[? C ] E [? C ] E\n", ["1 to 4. Cues: 1, 2"]),
  )
  with_tool(() => {
    lines = List.filled_by(listed.size, at => "Page {at + 1}: beats {listed[at]}.\n")
    expect run_command("perform - --pages out", input: song) == CommandResult {
      stdout: "{run_command("perform -", input: song).stdout}\n{lines.join("")}",
    }

    for number in 1..=listed.size { expect has_page(number, listed.size) }
    expect read_file("out/page-00{listed.size + 1}.svg") is none
  })
}

test "the other outputs are the same with pages as without" with scenarios {
  tune = "tempo: 240\n[? C ] E\n"
  with_tool(() => {
    expect run_command("perform - --score a.svg --sound a.wav", input: tune).exit_code == 0
    expect run_command("perform - --score b.svg --sound b.wav --pages out", input: tune).exit_code
      == 0
    expect read_file("a.svg") == read_file("b.svg") and has_page(1, 1)
    expect read_file_bytes("a.wav") == read_file_bytes("b.wav")
  })
}

test "a page replaces only what a score may, or nothing at all changes" with scenarios {
  occupant = each(Occupant.all)
  with_tool(() => {
    write_file("out/page-001.svg", old_page)
    write_file("out/page-003.svg", old_page)
    if occupant.contents is some(text) { write_file("out/page-002.svg", text) }
    if occupant.takes_score {
      expect run_command("perform - --pages out", input: two_pages).exit_code == 0
      expect has_page(1, 2) and has_page(2, 2)
    } else {
      expect run_command("perform - --pages out --score new.svg --sound new.wav", input: two_pages)
        == refusal("--pages would overwrite a file that isn't a score")
      expect read_file("out/page-001.svg") == old_page and read_file("out/page-003.svg") == old_page
      expect read_file("out/page-002.svg") == occupant.contents
      expect read_file("new.svg") is none and read_file("new.wav") is none
    }
  })
}

test "the song is named if a page would replace it, however it comes in" with scenarios {
  with_tool(() => {
    write_file("out/page-001.svg", draft)
    write_file("out/page-002.svg", two_pages)
    expect run_command("perform {each("-", "out/page-002.svg")} --pages out", input: two_pages)
      == refusal("--pages would overwrite the song")
    expect read_file("out/page-002.svg") == two_pages
  })
}

test "nothing is saved if the pages' folder is a file" with scenarios {
  with_tool(() => {
    expect run_command("perform song --score new.svg --pages {each("song", "song/out")}").exit_code
      == 2
    expect read_file("song") == scale and read_file("new.svg") is none
  })
}

test "old pages past the last are removed, and nothing else" with scenarios {
  tune = "[? C D E ] F G -\n"
  huge = "1".repeat(30)
  stale = ["002", "007", "010", "999", "1000", huge].map(digits => "page-{digits}.svg")
  kept = [
    ("page-003.svg", tune),
    ("page-004.svg", ""),
    ("page-005.svg", "<sv"),
    ("page-006.svg/page-006.svg", old_page),
    ("page-8.svg", old_page),
    ("page-0009.svg", old_page),
    ("cover.svg", old_page),
  ]
  with_tool(() => {
    write_file("out/page-001.svg", old_page)
    for name in stale { write_file("out/{name}", old_page) }
    for (name, text) in kept { write_file("out/{name}", text) }
    ended = run_command("perform {each("-", "out/page-003.svg")} --pages out", input: tune)
    expect ended.exit_code == 0
      and ended.stdout.ends_with(
        "3.\n\nPage 1: beats 1 to 6. Cues: 1.\nOld pages removed: 2, 7, 10, 999, 1000, {huge}.\n"
      )
    expect has_page(1, 1)
    for name in stale { expect read_file("out/{name}") is none }
    for (name, text) in kept { expect read_file("out/{name}") == text }
    expect run_command("perform - --pages out", input: tune).stdout.ends_with("6. Cues: 1.\n")
  })
}

test "on a failing disk, songs survive and old pages stay until the new ones are saved"
    with scenarios {
  at = each(2, 4)
  with_tool(() => {
    write_file("out/page-003.svg", old_page)
    write_file("out/page-00{at}.svg", draft)
    var has_succeeded = false
    simulate(() => {
      has_succeeded = run_command("perform - --pages out", input: two_pages).exit_code == 0
    })

    is_removed = read_file("out/page-003.svg") is none
    expect read_file("out/page-00{at}.svg") == draft
    expect not is_removed or (has_page(1, 2) and has_page(2, 2))
    expect is_removed or not has_succeeded
  })
}

test "no other output may have a page's name in the folder" with scenarios {
  (option, name) =
    (each("--score", "--sound"), each("page-001.svg", "page-002.svg", "page-1234.svg"))
  folder = each("out", "./out/", "new")
  with_tool(() => {
    write_file("out/cover.svg", old_page)
    output = "{folder.trim_chars(ascii_set("./"))}/{name}"
    expect run_command("perform song --pages {folder} {option} {output}")
      == refusal("--pages would overwrite another output")
    expect read_file(output) is none and read_file("out/page-001.svg") is none
    expect read_file("out/cover.svg") == old_page
  })
}

test "another output may be in a new folder of pages, or have a page's name elsewhere"
    with scenarios {
  output = each("out/strip.svg", "out/page-1.svg", "page-001.svg")
  with_tool(() => {
    expect run_command("perform song --pages out --score {output}").exit_code == 0
    expect has_page(1, 1) and read_file(output)?.contains("for the punctual") == true
  })
}

test "the other outputs' refusals come first, and leave the folder alone" with scenarios {
  too_long = CommandResult {
    exit_code: 1,
    stderr: "broccoli: the song is too long for a WAV file, which holds under 7 hours\n",
  }

  (arguments, expected) = each(
    ("song --sound song", refusal("--sound would overwrite the song")),
    ("song --score long", refusal("--score would overwrite a file that isn't a score")),
    ("song --score both --sound ./both", refusal("--sound would overwrite the score")),
    ("song --score out/both --sound out/both", refusal("--sound would overwrite the score")),
    ("long --sound long.wav", too_long),
    ("long --sound long.wav --score out/both", too_long),
  )
  first_page = each(old_page, draft)
  with_tool(() => {
    write_file("long", "tempo: 30\nC" + " -".repeat(13_000))
    write_file("out/page-001.svg", first_page)
    write_file("out/page-999.svg", old_page)
    expect run_command("perform {arguments} --pages out") == expected
    expect read_file("out/page-001.svg") == first_page and read_file("out/page-999.svg") == old_page
    expect read_file("out/both") is none
  })
}

const two_verses = """
  title: Two Verses
  tempo: 120
  [? C D E C ] | E F G - | G F E -
  [# C D E C ] | E F G - | G F E D | C - - -

  """

test "--curtain ends the evening with that bar, and a later cue is never given" with scenarios {
  expected = """
    Two Verses
    The chorus sings for 12 beats (6.00 s).

    Cue 1, bar 1, beat 1: facing the wrong way, 2 beats (1.00 s) late.
      The Broccoli is in position, apart from the direction.

    The curtain falls. The Broccoli feels that it went well.
    Notes due: 4. Notes sung: 4.

    """
  with_tool(() => {
    write_file("two.song", two_verses)
    expect run_command("perform two.song --curtain {each("3", "03", "+3")}")
      == CommandResult { stdout: expected }
  })
}

test "his entrances are chosen afresh for the shorter evening" with scenarios {
  song = "[~ E D C F ] | C C G D | E A E E | C F D A\n"
  expected = """
    A Song for Vegetables
    The chorus sings for 8 beats (4.62 s).

    Cue 1, bar 1, beat 1: waving to his grandmother, 4 beats (2.31 s) late.
      His grandmother has come a long way, by bus.

    The curtain falls. The Broccoli feels that it went well.
    Notes due: 4. Notes sung: 4.

    """
  with_tool(() => {
    expect run_command("perform - --curtain 2", input: song) == CommandResult { stdout: expected }
    expect not run_command("perform -", input: song).stdout.contains("4 beats (2.31 s) late")
  })
}

test "an early curtain gives the shorter song's score and sound" with scenarios {
  song = "[? C D E ] F | G A B - | - - C' - | [@ C D ] [? E F ]\n"
  expected = """
    A Song for Vegetables
    The chorus sings for 8 beats (4.62 s).

    Cue 1, bar 1, beat 1: facing the wrong way, 2 beats (1.15 s) late.
      The Broccoli is in position, apart from the direction.

    The curtain falls. The Broccoli feels that it went well.
    Notes due: 3. Notes sung: 3.

    """
  with_tool(() => {
    expect run_command("perform - --curtain 2 --score a.svg --sound a.wav", input: song)
      == CommandResult { stdout: expected }
    expect run_command("perform - --score b.svg --sound b.wav", input: "[? C D E ] F | G A B -")
      == CommandResult { stdout: expected }
    expect read_file("a.svg") == read_file("b.svg")
    expect read_file_bytes("a.wav") == read_file_bytes("b.wav")
  })
}

test "an early curtain leaves only its own pages in the folder" with scenarios {
  expected = """
    A Song for Vegetables
    The chorus sings for 20 beats (11.54 s).

    Cue 1, bar 2, beat 1: facing the wrong way, 2 beats (1.15 s) late.
      The Broccoli is in position, apart from the direction.

    The curtain falls. The Broccoli feels that it went well.
    Notes due: 4. Notes sung: 4.

    Page 1: beats 1 to 20. Cues: 1.
    Old pages removed: 2.

    """
  with_tool(() => {
    write_file(
      "long.song",
      "C D E C | [? C D E C ] | E F G - | E F G -\nG A G F | [~ E C E C ] | C G, C - | C G, C -\n",
    )
    expect run_command("perform long.song --pages out").exit_code == 0 and has_page(2, 2)
    expect run_command("perform long.song --curtain 5 --pages out")
      == CommandResult { stdout: expected }
    expect has_page(1, 1) and read_file("out/page-002.svg") is none
  })
}

test "a curtain after the last bar changes nothing" with scenarios {
  expected = """
    Two Verses
    The chorus sings for 28 beats (14.00 s).

    Cue 1, bar 1, beat 1: facing the wrong way, 2 beats (1.00 s) late.
      The Broccoli is in position, apart from the direction.

    Cue 2, bar 4, beat 1: stuck in the door, 8 beats (4.00 s) late.
      The Broccoli is wider than the door.

    The curtain falls. The Broccoli feels that it went well.
    Notes due: 8. Notes sung: 8.

    """
  with_tool(() => {
    expect run_command("perform - --curtain 7", input: two_verses)
      == CommandResult { stdout: expected }
    expect run_command(
      "perform - --curtain 7 --score a.svg --sound a.wav --pages a",
      input: two_verses,
    ) == run_command("perform - --score b.svg --sound b.wav --pages b", input: two_verses)
    for name in [".svg", ".wav", "/page-001.svg", "/page-002.svg"] {
      expect read_file_bytes("a{name}") is some(saved) and read_file_bytes("b{name}") == saved
    }
  })
}

test "he finishes a line that the curtain falls in, and all its notes are due" with scenarios {
  with_tool(() => {
    expect run_command("perform - --curtain 1", input: "[? C D E F | G A ] B [? C ]").stdout
      .ends_with(
        "The curtain has fallen. The Broccoli has not finished.\nNotes due: 6. Notes sung: 6.\n"
      )
  })
}

test "a refused curtain prints no report, and saves and removes nothing" with scenarios {
  not_a_bar = "--curtain has to be a whole number from 1 up (see --help)"
  (song, bar, message) = each(
    (two_verses, "8", "--curtain is past the song's last bar"),
    (two_verses, "99999999999999999999", "--curtain is past the song's last bar"),
    ("[@ C ] [? D ]", "2", "--curtain is past the song's last bar"),
    (". . . . | [? C D E ] F | G A B -\n", "1", "--curtain comes before the first note"),
    (two_verses, each("0", "-1", "-99999999999999999999", "2.5", "1e1", "two", "+"), not_a_bar),
    (draft, "0", not_a_bar),
  )
  with_tool(() => {
    write_file("out/page-009.svg", old_page)
    expect run_command(
      "perform - --curtain {bar} --score a.svg --sound a.wav --pages out",
      input: song,
    ) == refusal(message)
    for name in ["a.svg", "a.wav", "out/page-001.svg"] { expect read_file(name) is none }
    expect read_file("out/page-009.svg") == old_page
  })
}

test "a mistake is refused wherever it is, and the whole song is kept safe" with scenarios {
  after = each("C H C -", "[? C", "words: la")
  with_tool(() => {
    song = "[? C D E ] F | G A B -\n{after}\n"
    ended = run_command("perform - --curtain {each(2, 9)}", input: song)
    expect ended == run_command("perform -", input: song)
    expect ended.exit_code == 1 and ended.stdout == "" and ended.stderr.contains("line 2")
    expect run_command("perform song --curtain 1 --score song")
      == refusal("--score would overwrite the song")
  })
}

test "a sound that's refused leaves the old score" with scenarios {
  (sound, message) = each(
    ("nope/a.wav", "\"nope/a.wav\": no such file or folder"),
    ("old.svg", "--sound would overwrite the score"),
  )
  with_tool(() => {
    write_file("a.song", "[? C D E ] F G -\n")
    write_file("old.svg", "")
    expect run_command("perform a.song --score old.svg --sound {sound}") == refusal(message)
    expect read_file("old.svg") == ""
  })
}

// Every file and folder on the machine.
fn whole_disk() -> (Map<Text, List<u8>>, List<Text>) {
  main_host().edit_disk(disk => (copy disk.files, disk.folders.keys().sorted()))
}

const one_beat = "tempo: 240\n[? C ]\n"
const one_beat_bytes = 44 + 4 * (22_052 + 66_150)  // The size of its sound.
const old_sound = "RIFF of another evening"

// Another evening's outputs, each with its contents.
const old_evening: List<(Text, Text)> = [
  ("h.wav", old_sound),
  ("h.svg", old_page),
  ("out/page-001.svg", old_page),
  ("out/page-002.svg", old_page),
  ("out/page-003.svg", old_page),
]

const new_evening = "perform new.song --score h.svg --sound h.wav --pages out"

fn with_old_evening(scene: fn()) {
  with_tool(() => {
    for (name, text) in old_evening { write_file(name, text) }
    write_file("new.song", one_beat)
    scene()
  })
}

// The old evening's files that have been replaced or removed.
fn changed_files() -> List<Text> {
  old_evening.filter(((name, text)) => read_file(name) != text).map(((name, _)) => copy name)
}

test "a run saves every output, or is refused and changes nothing at all" with scenarios {
  score = each("h.svg", "both", "nope/a", "out", "song/a", "new/a", "new/class/a", "new/class/b/a")
  sound = each("h.wav", "./both", "nope/b", "out", "b/", "new/b", "new/class/c", "new/other/b")
  folder = each("", "out", "new/class")
  is_too_long = each(false, true)
  with_old_evening(() => {
    if is_too_long { write_file("new.song", "tempo: 30\nC" + " -".repeat(13_000)) }
    before = whole_disk()
    pages = if folder == "" { "" } else { " --pages {folder}" }
    ended = run_command("perform new.song --score {score} --sound {sound}{pages}")
    has_places = [score, sound].all(name => match name {
      "h.svg" | "h.wav" | "both" | "./both" => true
      "new/a" | "new/b" | "new/class/a" | "new/class/c" => folder == "new/class"
      else => false
    })

    if has_places and (score, sound) != ("both", "./both") and not is_too_long {
      expect ended.exit_code == 0 and read_file(score)?.ends_with("</svg>\n") == true
      expect read_file(score) != old_page
      expect read_file_bytes(sound.trim_prefix("./"))?.size == one_beat_bytes
      expect folder == "" or read_file("{folder}/page-001.svg")?.contains(">Page 1 of 1<") == true
    } else {
      expect ended.exit_code == if ended.stderr.contains("too long") { 1 } else { 2 }
      expect ended.stdout == "" and whole_disk() == before
    }
  })
}

// How much of the new sound is on the disk, or none if it has no file yet, even a hidden one.
fn new_sound_size() -> Int? {
  for name, bytes in whole_disk().0 {
    if name.contains("h.wav") and bytes != old_sound.bytes { return bytes.size }
  }

  none
}

// Runs `new_evening`, and calls `meanwhile` just before this one of its file operations, with its
// process. Returns how it ended and how much of its sound had been written by then, or none if
// it made fewer operations.
fn interrupt(operation: Int, meanwhile: concurrent fn(Int)) -> (CommandResult, Int?)? {
  (ended, written) = sim.pause_at_file_operation(
    operation,
    1m,
    () => {
      run = start_command(new_evening)
      exit_code = run.wait_for_exit(1m) else -1
      CommandResult { exit_code, stdout: run.stdout(), stderr: run.stderr() }
    },
    process => {
      size = new_sound_size()
      meanwhile(process)
      size
    },
  )

  (ended, try written)
}

// More than `new_evening` ever makes.
const most_operations = 150

test "a run that's stopped at any point before its sound is whole changes nothing" with scenarios {
  operation = each(1..=most_operations)
  with_old_evening(() => {
    (_, written) = interrupt(operation, process => sim.kill(process)) else return
    expect operation < most_operations
    expect written == one_beat_bytes or changed_files().is_empty()
  })
}

test "the report's last line names just the pages that have gone" with scenarios {
  (second, third) = (each(Occupant.all), each(Occupant.all))
  with_tool(() => {
    occupants = [(2, second.contents), (3, third.contents)]
    for (number, contents) in occupants {
      if contents is some(text) { write_file("out/page-00{number}.svg", text) }
    }

    ended = run_command("perform song --pages out")
    gone = occupants
      .filter(((number, had)) => had is not none and read_file("out/page-00{number}.svg") is none)
      .map(((number, _)) => "{number}")
    line = if gone.is_empty() { "" } else { "Old pages removed: {gone.join(", ")}.\n" }
    expect ended == CommandResult { stdout: run_command("perform song --pages new").stdout + line }
  })
}

test "a score and a sound among the pages aren't counted as removed" with scenarios {
  with_tool(() => {
    write_file("long.song", two_pages)
    expect run_command(
      "perform long.song --pages class --score class/strip.svg --sound class/round.wav"
    ).stdout.ends_with("8.\n\nPage 1: beats 1 to 20. Cues: 1.\nPage 2: beats 21 to 32. Cues: 2.\n")
    expect run_command("perform long.song --curtain 2 --pages class").stdout
      .ends_with("Notes sung: 4.\n\nPage 1: beats 1 to 8. Cues: 1.\nOld pages removed: 2.\n")
    for name in ["strip.svg", "round.wav"] { expect read_file_bytes("class/{name}") is not none }
  })
}

test "a save that fails names the outputs that were already saved" with scenarios {
  with_old_evening(() => {
    main_host().run_function(() => file_details.chmod("out/page-002.svg", 0o444))
    write_file("new.song", "tempo: 240\n{two_pages}")
    ended = run_command(new_evening)
    expect ended.exit_code == 2 and ended.stdout == ""
    expect ended.stderr.ends_with(
      `access is denied. Already saved: "h.wav", "h.svg", "out/page-001.svg".` + "\n"
    )
    expect changed_files() == ["h.wav", "h.svg", "out/page-001.svg"]
  })
}

test "wherever the disk fails, a run tells of just the files that it changed" with scenarios {
  changes_before = each(0..=most_operations)
  with_old_evening(() => {
    main_host().edit_disk(disk => { disk.failing_changes = [changes_before] })
    ended = run_command(new_evening)
    if ended.exit_code == 0 {
      expect changed_files().size == 5 and ended.stdout.ends_with("Old pages removed: 2, 3.\n")
      return
    }

    // The disk may have made the very change that it says has failed.
    (failure, after) = ended.stderr.cut_text(". Already saved: ")
    done = changed_files().filter(name => not failure.contains(name))
    saved = done.filter(name => read_file_bytes(name) is not none)
    gone = [2, 3].filter(number => done.has("out/page-00{number}.svg")).map(number => "{number}")
    removals = if gone.is_empty() { "" } else { " Old pages removed: {gone.join(", ")}." }
    expect ended.exit_code == 2 and ended.stdout == "" and changes_before < most_operations
    expect after == if done.is_empty() { none } else { "\"{saved.join("\", \"")}\".{removals}\n" }
  })
}

test "a song that appears before the sound is made is refused as if it had always been there"
    with scenarios {
  set_time_limit(120s)
  (name, song) = (each("h.svg", "h.wav", "out/page-001.svg"), each(one_beat, draft))
  operation = each(1..=most_operations)
  with_old_evening(() => {
    var expected = whole_disk()
    expected.0[name] = copy song.bytes
    (ended, written) = interrupt(operation, _ => write_file(name, song)) else return

    // The last 256 KB of a sound that has been made may still be in a buffer.
    if written is some(size) and size > one_beat_bytes - 262_144 { return }
    expect ended.exit_code == 2 and whole_disk() == expected

    // If the performed song appears in the middle of the first look, it may be taken for another.
    if song == draft or written is not none { expect ended == run_command(new_evening) }
  })
}

test "a file that's denied for another reason isn't said to be a link" with scenarios {
  name = each("new.song", "h.svg", "h.wav")
  with_old_evening(() => {
    main_host().edit_disk(disk => { disk.denied = [name] })
    expect run_command(new_evening) == refusal("\"{name}\": access is denied")
  })
}

test "the report tells of a song with no cue, and of a line that's all after the curtain"
    with scenarios {
  no_cue = """
    A Song for Vegetables
    The chorus sings for 3 beats (3.00 s).

    The Broccoli was not called for. He is still ready.
    Notes due: 0. Notes sung: 0.

    Page 1: beats 1 to 3. Cues: none.

    """
  cut_short = """
    A Song for Vegetables
    The chorus sings for 2 beats (1.00 s).

    Cue 1, bar 1, beat 1: facing the wrong way, 2 beats (1.00 s) late.
      The Broccoli is in position, apart from the direction.

    The curtain has fallen. The Broccoli begins.
    Notes due: 7. Notes sung: 7.

    """
  with_tool(() => {
    expect run_command("perform - --pages out", input: "tempo: 60\nC D E\n")
      == CommandResult { stdout: no_cue }
    expect run_command("perform - --curtain 1", input: "tempo: 120\n[? C D | E F | G A | B - ]\n")
      == CommandResult { stdout: cut_short }
  })
}

test "the score may be in a folder that's made above the pages" with scenarios {
  expected = """
    A Song for Vegetables
    The chorus sings for 1 beat (0.50 s).

    Cue 1, bar 1, beat 1: tying his shoelace, 10 beats (5.00 s) late.
      The rabbit goes round the tree. The rabbit goes round again.

    The curtain has fallen. The Broccoli begins.
    Notes due: 1. Notes sung: 1.

    Page 1: beats 1 to 11. Cues: 1.

    """
  with_tool(() => {
    expect run_command(
      "perform - --pages term/class --score term/s.svg",
      input: "tempo: 120\n[& C ]\n",
    ) == CommandResult { stdout: expected }
    expect whole_disk().0.keys().sorted() == ["song", "term/class/page-001.svg", "term/s.svg"]
    expect read_file("term/s.svg")?.contains("for the punctual") == true
  })
}

test "a run with several faults is refused for the one that comes first" with scenarios {
  too_long = CommandResult {
    exit_code: 1,
    stderr: "broccoli: the song is too long for a WAV file, which holds under 7 hours\n",
  }

  no_folder = refusal("\"nope/a\": no such file or folder")
  bad_page = refusal("--pages would overwrite a file that isn't a score")
  (arguments, expected) = each(
    ("song --score both --sound both --pages out", refusal("--sound would overwrite the score")),
    ("long --score both --sound both", refusal("--sound would overwrite the score")),
    ("long --sound nope/b", too_long),
    ("song --score nope/a --sound nope/b", no_folder),
    ("song --score new.svg --sound out", refusal("\"out\": it's a folder")),
    ("song --sound nope/b --pages out", bad_page),
    // The sound's length comes before the pages, they come before the score's folder, and that
    // comes before the sound's length. With all three, it's the sound's length.
    ("long --sound b --pages out", too_long),
    ("song --score nope/a --pages out", bad_page),
    ("long --score nope/a --sound b", no_folder),
    ("long --score nope/a --sound b --pages out", too_long),
  )
  with_tool(() => {
    write_file("long", "tempo: 30\nC" + " -".repeat(13_000))
    write_file("out/page-001.svg", draft)
    before = whole_disk()
    expect run_command("perform {arguments}") == expected and whole_disk() == before
  })
}
