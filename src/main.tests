// These tests run the real main on a simulated machine, and look at what it prints and saves. What
// it refuses is in file_rules.tests and link_out.tests, and what an interrupted or failed run
// leaves is in saving.tests. Those share the songs and helpers here.
import server/scenarios { CommandResult, main_host, read_file, read_file_bytes, run_command }
import server/scenarios { write_file }

const readme: Str = embed "../README.md"

const scale = "title: Scale\ntempo: 120\nC | C [? C D E | F G A ] B C'\n"
const draft = "title: Not Finished\n[~ C D H\n"
const one_beat = "tempo: 240\n[? C ]\n"
const one_beat_bytes = 44 + 4 * (22_052 + 66_150)  // The size of its sound.

const two_pages =
  "[? C D E F ] | G A G F | E D C D | E F G - | C D E F | [~ G A G F ] | E D C D | C - - -\n"

const two_verses = """
  title: Two Verses
  tempo: 120
  [? C D E C ] | E F G - | G F E -
  [# C D E C ] | E F G - | G F E D | C - - -

  """

const old_page = "<svg xmlns=\"http://www.w3.org/2000/svg\"></svg>\n"
const old_sound = "RIFF of another evening"

// What may be under an output's name already, and whether each output is allowed to replace it.
table Occupant | contents: Str?           | takes_score: Bool | takes_sound: Bool {
  nothing      | none                     | true              | true
  empty        | ""                       | true              | true
  score        | "<svg xmlns=\"\"></svg>" | true              | false
  score_stub   | "<svg"                   | true              | false
  sound        | "RIFF\u{0}\u{1}WAVE"     | false             | true
  sound_stub   | "RIFF"                   | false             | true
  other_song   | "tempo: 240\n[? D ] F\n" | false             | false
  one_note     | "C"                      | false             | false
  unfinished   | "[~ C D H\n"             | false             | false
  blank        | "\n"                     | false             | false
  comment      | "# <svg RIFF\nC\n"       | false             | false
  almost_score | "<sv"                    | false             | false
  almost_sound | "Riff for the leeks\n"   | false             | false
}

// Another evening's outputs, each with its contents.
const old_evening: List<(Text, Text)> = [
  ("h.wav", old_sound),
  ("h.svg", old_page),
  ("out/page-001.svg", old_page),
  ("out/page-002.svg", old_page),
  ("out/page-003.svg", old_page),
]

const new_evening = "perform new.song --score h.svg --sound h.wav --pages out"

fn with_tool(scene: fn()) {
  scenarios.run(main, autostart: false, files: [("song", scale)], scene)
}

fn with_old_evening(scene: fn()) {
  with_tool(() => {
    for (name, text) in old_evening { write_file(name, text) }
    write_file("new.song", one_beat)
    scene()
  })
}

// Every file and folder on the machine.
fn whole_disk() -> (Map<Text, List<u8>>, List<Text>) {
  main_host().edit_disk(disk => (copy disk.files, disk.folders.keys().sorted()))
}

// Says whether the folder "out" holds this page of this many.
fn has_page(number: Int, count: Int) -> Bool {
  read_file("out/page-00{number}.svg")?.contains(">Page {number} of {count}<") == true
}

fn refusal(message: Str) -> CommandResult {
  CommandResult { exit_code: 2, stderr: "broccoli: {message}\n" }
}

// Runs a command that should be refused, and expects it to leave the whole disk as it was.
fn run_refused(arguments: Str, input: [u8] = []) -> CommandResult {
  before = whole_disk()
  ended = run_command(arguments, input)
  expect whole_disk() == before
  ended
}

// The commands and the report.

test "signs lists each sign with its range" with scenarios {
  legend = """
    [?  facing the wrong way       1 to 3 beats late
    [~  waving to his grandmother  4 to 6 beats late
    [#  stuck in the door          7 to 9 beats late
    [&  tying his shoelace         10 to 12 beats late
    [^  mistaken for a tree        13 to 16 beats late
    [@  giving way to a snail      17 to 24 beats late

    """
  with_tool(() => {
    expect run_command("signs") == CommandResult { stdout: legend }
    expect run_command("--help").stdout.contains("usage")
    expect run_command("juggle").exit_code == 2
  })
}

test "the example can be piped into perform" with scenarios {
  with_tool(() => {
    expect run_command("example") == run_command("example --seed 1")
    printed = run_command("example --seed -7").stdout
    expect printed.contains("seed: -7\n")
    expect run_command("perform -", input: printed).stdout
      .ends_with("Notes due: 49. Notes sung: 49.\n")
  })
}

test "perform reports on a song from a file or from standard input" with scenarios {
  expected = """
    Scale
    The chorus sings for 10 beats (5.00 s).

    Cue 1, bar 2, beat 2: facing the wrong way, 2 beats (1.00 s) late.
      The Broccoli is in position, apart from the direction.

    The curtain falls. The Broccoli feels that it went well.
    Notes due: 6. Notes sung: 6.

    """
  with_tool(() => {
    expect run_command("perform song") == CommandResult { stdout: expected }
    expect run_command("perform -", input: scale) == CommandResult { stdout: expected }
  })
}

test "README.md's first song gives the report that it shows" with scenarios {
  // Its examples are indented.
  shown = readme.replace("\n    ", "\n")
  (_, some(rest)) = shown.cut_text("\ntitle:") else panic("it has a song")
  song = "title:{rest.cut_text("Then perform it:").0}"
  command = "perform coming.song --score coming.svg --sound coming.wav"
  with_tool(() => {
    write_file("coming.song", song)
    ended = run_command(command)
    expect ended.exit_code == 0 and shown.contains("\n./broccoli {command}\n")
    expect shown.contains("this report:\n\n{ended.stdout}\nThe score")
  })
}

test "the report tells of a song with no cue, and of a line that's all after the curtain"
    with scenarios {
  no_cue = """
    A Song for Vegetables
    The chorus sings for 3 beats (3.00 s).

    The Broccoli was not called for. He is still ready.
    Notes due: 0. Notes sung: 0.

    Page 1: beats 1 to 3. Cues: none.

    """
  cut_short = """
    A Song for Vegetables
    The chorus sings for 2 beats (1.00 s).

    Cue 1, bar 1, beat 1: facing the wrong way, 2 beats (1.00 s) late.
      The Broccoli is in position, apart from the direction.

    The curtain has fallen. The Broccoli begins.
    Notes due: 7. Notes sung: 7.

    """
  with_tool(() => {
    expect run_command("perform - --pages out", input: "tempo: 60\nC D E\n")
      == CommandResult { stdout: no_cue }
    expect run_command("perform - --curtain 1", input: "tempo: 120\n[? C D | E F | G A | B - ]\n")
      == CommandResult { stdout: cut_short }
  })
}

test "rests on either side of a ] give the same report, score and sound" with scenarios {
  (inside, outside) = each(
    ("[~ C . . ]", "[~ C ] . ."),
    ("[@ C. | .\n. ] [@ D -. . . ]", "[@ C. ] | .\n. [@ D -. . ] ."),
  )
  with_tool(() => {
    ended = run_command("perform - --score in.svg --sound in.wav", input: inside)
    expect ended.exit_code == 0
    expect run_command("perform - --score out.svg --sound out.wav", input: outside) == ended
    expect read_file("in.svg") == read_file("out.svg")
    expect read_file_bytes("in.wav") == read_file_bytes("out.wav")
  })
}

test "a mistake in the song exits with 1, and a missing file with 2" with scenarios {
  with_tool(() => {
    expect run_command("perform -", input: "C\nD ]")
      == CommandResult { exit_code: 1, stderr: "broccoli: line 2: this ] has no cue to end\n" }
    expect run_command("perform -", input: ['C', '\n', 0xff])
      == CommandResult { exit_code: 1, stderr: "broccoli: line 2: this line isn't UTF-8\n" }
    expect run_command("perform -", input: "[? C D E ]\nwords: Broc - co\n") == CommandResult {
      exit_code: 1,
      stderr: "broccoli: line 2: the words have 2 syllables, for 3 notes\n",
    }

    expect run_command("perform x")
      == CommandResult { exit_code: 2, stderr: "broccoli: \"x\": no such file or folder\n" }
  })
}

// --pages.

test "--pages makes its folder, and adds the pages to the report" with scenarios {
  (song, listed) = each(
    (two_pages, ["1 to 20. Cues: 1", "21 to 32. Cues: 2"][..]),
    ("[@ C ] {"D ".repeat(23)}| C | E\n", ["1 to 25. Cues: 1", "26 to 26. Cues: none"]),
    (
      "[^ C D E F ] | G - G - | A A G - | [^ F F E E ] | D D C - | G G F F | E E D - | C D E F | G - G - | C - - -\n",
      ["1 to 25. Cues: 1", "13 to 36. Cues: 2", "37 to 40. Cues: none"],
    ),
    (
      "C D E F G A G F E D C D E F G A G F E D C D E F G - A G [@ F E D C - - ]\n",
      ["1 to 25. Cues: none", "26 to 50. Cues: 1", "51 to 51. Cues: none"],
    ),
    ("[? C ] E [? C ] E\n", ["1 to 4. Cues: 1, 2"]),
  )
  with_tool(() => {
    lines = List.filled_by(listed.size, at => "Page {at + 1}: beats {listed[at]}.\n")
    expect run_command("perform - --pages out", input: song) == CommandResult {
      stdout: "{run_command("perform -", input: song).stdout}\n{lines.join("")}",
    }

    for number in 1..=listed.size { expect has_page(number, listed.size) }
    expect read_file("out/page-00{listed.size + 1}.svg") is none
  })
}

test "the other outputs are the same with pages as without" with scenarios {
  tune = "tempo: 240\n[? C ] E\n"
  with_tool(() => {
    expect run_command("perform - --score a.svg --sound a.wav", input: tune).exit_code == 0
    expect run_command("perform - --score b.svg --sound b.wav --pages out", input: tune).exit_code
      == 0
    expect read_file("a.svg") == read_file("b.svg") and has_page(1, 1)
    expect read_file_bytes("a.wav") == read_file_bytes("b.wav")
  })
}

test "another output may be in a new folder of pages, or have a page's name elsewhere"
    with scenarios {
  output = each("out/strip.svg", "out/page-1.svg", "page-001.svg")
  with_tool(() => {
    expect run_command("perform song --pages out --score {output}").exit_code == 0
    expect has_page(1, 1) and read_file(output)?.contains("for the punctual") == true
  })
}

test "the score may be in a folder that's made above the pages" with scenarios {
  expected = """
    A Song for Vegetables
    The chorus sings for 1 beat (0.50 s).

    Cue 1, bar 1, beat 1: tying his shoelace, 10 beats (5.00 s) late.
      The rabbit goes round the tree. The rabbit goes round again.

    The curtain has fallen. The Broccoli begins.
    Notes due: 1. Notes sung: 1.

    Page 1: beats 1 to 11. Cues: 1.

    """
  with_tool(() => {
    expect run_command(
      "perform - --pages term/class --score term/s.svg",
      input: "tempo: 120\n[& C ]\n",
    ) == CommandResult { stdout: expected }
    expect whole_disk().0.keys().sorted() == ["song", "term/class/page-001.svg", "term/s.svg"]
    expect read_file("term/s.svg")?.contains("for the punctual") == true
  })
}

// --curtain.

test "--curtain ends the evening with that bar, and a later cue is never given" with scenarios {
  expected = """
    Two Verses
    The chorus sings for 12 beats (6.00 s).

    Cue 1, bar 1, beat 1: facing the wrong way, 2 beats (1.00 s) late.
      The Broccoli is in position, apart from the direction.

    The curtain falls. The Broccoli feels that it went well.
    Notes due: 4. Notes sung: 4.

    """
  with_tool(() => {
    write_file("two.song", two_verses)
    expect run_command("perform two.song --curtain {each("3", "03", "+3")}")
      == CommandResult { stdout: expected }
  })
}

test "his entrances are chosen afresh for the shorter evening" with scenarios {
  song = "[~ E D C F ] | C C G D | E A E E | C F D A\n"
  expected = """
    A Song for Vegetables
    The chorus sings for 8 beats (4.62 s).

    Cue 1, bar 1, beat 1: waving to his grandmother, 4 beats (2.31 s) late.
      His grandmother has come a long way, by bus.

    The curtain falls. The Broccoli feels that it went well.
    Notes due: 4. Notes sung: 4.

    """
  with_tool(() => {
    expect run_command("perform - --curtain 2", input: song) == CommandResult { stdout: expected }
    expect not run_command("perform -", input: song).stdout.contains("4 beats (2.31 s) late")
  })
}

test "an early curtain gives the shorter song's score and sound" with scenarios {
  song = "[? C D E ] F | G A B - | - - C' - | [@ C D ] [? E F ]\n"
  expected = """
    A Song for Vegetables
    The chorus sings for 8 beats (4.62 s).

    Cue 1, bar 1, beat 1: facing the wrong way, 2 beats (1.15 s) late.
      The Broccoli is in position, apart from the direction.

    The curtain falls. The Broccoli feels that it went well.
    Notes due: 3. Notes sung: 3.

    """
  with_tool(() => {
    expect run_command("perform - --curtain 2 --score a.svg --sound a.wav", input: song)
      == CommandResult { stdout: expected }
    expect run_command("perform - --score b.svg --sound b.wav", input: "[? C D E ] F | G A B -")
      == CommandResult { stdout: expected }
    expect read_file("a.svg") == read_file("b.svg")
    expect read_file_bytes("a.wav") == read_file_bytes("b.wav")
  })
}

test "an early curtain leaves only its own pages in the folder" with scenarios {
  expected = """
    A Song for Vegetables
    The chorus sings for 20 beats (11.54 s).

    Cue 1, bar 2, beat 1: facing the wrong way, 2 beats (1.15 s) late.
      The Broccoli is in position, apart from the direction.

    The curtain falls. The Broccoli feels that it went well.
    Notes due: 4. Notes sung: 4.

    Page 1: beats 1 to 20. Cues: 1.
    Old pages removed: 2.

    """
  with_tool(() => {
    write_file(
      "long.song",
      "C D E C | [? C D E C ] | E F G - | E F G -\nG A G F | [~ E C E C ] | C G, C - | C G, C -\n",
    )
    expect run_command("perform long.song --pages out").exit_code == 0 and has_page(2, 2)
    expect run_command("perform long.song --curtain 5 --pages out")
      == CommandResult { stdout: expected }
    expect has_page(1, 1) and read_file("out/page-002.svg") is none
  })
}

test "a curtain after the last bar changes nothing" with scenarios {
  expected = """
    Two Verses
    The chorus sings for 28 beats (14.00 s).

    Cue 1, bar 1, beat 1: facing the wrong way, 2 beats (1.00 s) late.
      The Broccoli is in position, apart from the direction.

    Cue 2, bar 4, beat 1: stuck in the door, 8 beats (4.00 s) late.
      The Broccoli is wider than the door.

    The curtain falls. The Broccoli feels that it went well.
    Notes due: 8. Notes sung: 8.

    """
  with_tool(() => {
    expect run_command("perform - --curtain 7", input: two_verses)
      == CommandResult { stdout: expected }
    expect run_command(
      "perform - --curtain 7 --score a.svg --sound a.wav --pages a",
      input: two_verses,
    ) == run_command("perform - --score b.svg --sound b.wav --pages b", input: two_verses)
    for name in [".svg", ".wav", "/page-001.svg", "/page-002.svg"] {
      expect read_file_bytes("a{name}") is some(saved) and read_file_bytes("b{name}") == saved
    }
  })
}

test "he finishes a line that the curtain falls in, and all its notes are due" with scenarios {
  with_tool(() => {
    expect run_command("perform - --curtain 1", input: "[? C D E F | G A ] B [? C ]").stdout
      .ends_with(
        "The curtain has fallen. The Broccoli has not finished.\nNotes due: 6. Notes sung: 6.\n"
      )
  })
}

test "a refused curtain prints no report, and saves and removes nothing" with scenarios {
  not_a_bar = "--curtain has to be a whole number from 1 up (see --help)"
  (song, bar, message) = each(
    (two_verses, "8", "--curtain is past the song's last bar"),
    (two_verses, "99999999999999999999", "--curtain is past the song's last bar"),
    ("[@ C ] [? D ]", "2", "--curtain is past the song's last bar"),
    (". . . . | [? C D E ] F | G A B -\n", "1", "--curtain comes before the first note"),
    (two_verses, each("0", "-1", "-99999999999999999999", "2.5", "1e1", "two", "+"), not_a_bar),
    (draft, "0", not_a_bar),
  )
  with_tool(() => {
    write_file("out/page-009.svg", old_page)
    expect run_refused(
      "perform - --curtain {bar} --score a.svg --sound a.wav --pages out",
      input: song,
    ) == refusal(message)
  })
}

test "a mistake is refused wherever it is, and the whole song is kept safe" with scenarios {
  after = each("C H C -", "[? C", "words: la")
  with_tool(() => {
    song = "[? C D E ] F | G A B -\n{after}\n"
    ended = run_command("perform - --curtain {each(2, 9)}", input: song)
    expect ended == run_command("perform -", input: song)
    expect ended.exit_code == 1 and ended.stdout == "" and ended.stderr.contains("line 2")
    expect run_refused("perform song --curtain 1 --score song")
      == refusal("--score would overwrite the song")
  })
}
