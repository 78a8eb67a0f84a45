// What refuses a run, and which refusal comes first. The shared helpers are in main.tests.
import server/scenarios { CommandResult, read_file, read_file_bytes, run_command, write_file }

const short_song = "tempo: 104\n[? C D E ] F G -\n"
const seven_hours = "tempo: 30\nC" + " -".repeat(13_000)

const too_long = CommandResult {
  exit_code: 1,
  stderr: "broccoli: the song is too long for a WAV file, which holds under 7 hours\n",
}

// The score and the sound.

test "--sound saves a WAV file, but never over the song" with scenarios {
  with_tool(() => {
    expect run_command("perform song --sound out.wav") == run_command("perform song")
    expect read_file_bytes("out.wav")?.size == 44 + 4 * (220_500 + 66_150)

    refused = refusal("--sound would overwrite the song")
    expect run_refused("perform song --sound ./song") == refused
    expect run_refused("perform - --sound song", input: scale) == refused
  })
}

test "--score saves an SVG file, and nothing overwrites it or the song" with scenarios {
  with_tool(() => {
    expect run_refused("perform song --score song") == refusal("--score would overwrite the song")
    expect run_refused("perform song --score out --sound ./out")
      == refusal("--sound would overwrite the score")
    expect run_command("perform song --score out").exit_code == 0
    expect read_file("out")?.starts_with("<svg ") == true
  })
}

test "a song that's altered on its way in isn't replaced by its score" with scenarios {
  with_tool(() => {
    write_file("a.song", short_song)
    expect run_refused("perform - --score a.song", input: short_song.replace("104", "90"))
      == refusal("--score would overwrite a file that isn't a score")
    expect run_command("perform a.song").stdout
      .starts_with("A Song for Vegetables\nThe chorus sings for 6 beats (3.46 s).\n")
  })
}

test "both outputs replace only their own kind, or nothing at all changes" with scenarios {
  (at_score, at_sound) = (each(Occupant.all), each(Occupant.all))
  tune = "tempo: 240\n[? C ] E\n"
  with_tool(() => {
    if at_score.contents is some(text) { write_file("old.svg", text) }
    if at_sound.contents is some(text) { write_file("old.wav", text) }
    command = "perform - --score old.svg --sound old.wav"
    if at_score.takes_score and at_sound.takes_sound {
      ended = run_command(command, input: tune)
      expect ended.exit_code == 0
      expect ended == run_command("perform - --score new.svg --sound new.wav", input: tune)
      expect read_file_bytes("old.svg") == read_file_bytes("new.svg")
      expect read_file_bytes("old.wav") == read_file_bytes("new.wav")
    } else {
      (option, kind) = if at_score.takes_score {
        ("--sound", "sound")
      } else {
        ("--score", "score")
      }

      expect run_refused(command, input: tune)
        == refusal("{option} would overwrite a file that isn't a {kind}")
    }
  })
}

test "a sound that's refused leaves the old score" with scenarios {
  (sound, message) = each(
    ("nope/a.wav", "\"nope/a.wav\": no such file or folder"),
    ("old.svg", "--sound would overwrite the score"),
  )
  with_tool(() => {
    write_file("a.song", "[? C D E ] F G -\n")
    write_file("old.svg", "")
    expect run_refused("perform a.song --score old.svg --sound {sound}") == refusal(message)
  })
}

test "every song survives a failing disk, whether an output is refused or saved" with scenarios {
  (option, name) = (each("--score", "--sound"), each("song", "other"))
  with_tool(() => {
    write_file("other", short_song)
    simulate(() => {
      expect run_command("perform song {option} {name}").exit_code != 0
      _ = run_command("perform song --score out.svg")
    })

    expect read_file("song") == scale and read_file("other") == short_song
  })
}

// The pages.

test "a page replaces only what a score may, or nothing at all changes" with scenarios {
  occupant = each(Occupant.all)
  with_tool(() => {
    write_file("out/page-001.svg", old_page)
    write_file("out/page-003.svg", old_page)
    if occupant.contents is some(text) { write_file("out/page-002.svg", text) }
    if occupant.takes_score {
      expect run_command("perform - --pages out", input: two_pages).exit_code == 0
      expect has_page(1, 2) and has_page(2, 2)
    } else {
      expect run_refused("perform - --pages out --score new.svg --sound new.wav", input: two_pages)
        == refusal("--pages would overwrite a file that isn't a score")
    }
  })
}

test "the song is named if a page would replace it, however it comes in" with scenarios {
  with_tool(() => {
    write_file("out/page-001.svg", draft)
    write_file("out/page-002.svg", two_pages)
    expect run_refused("perform {each("-", "out/page-002.svg")} --pages out", input: two_pages)
      == refusal("--pages would overwrite the song")
  })
}

test "no other output may have a page's name in the folder" with scenarios {
  (option, name) =
    (each("--score", "--sound"), each("page-001.svg", "page-002.svg", "page-1234.svg"))
  folder = each("out", "./out/", "new")
  with_tool(() => {
    write_file("out/cover.svg", old_page)
    output = "{folder.trim_chars(ascii_set("./"))}/{name}"
    expect run_refused("perform song --pages {folder} {option} {output}")
      == refusal("--pages would overwrite another output")
  })
}

test "nothing is saved if the pages' folder is a file" with scenarios {
  with_tool(() => {
    expect run_refused("perform song --score new.svg --pages {each("song", "song/out")}").exit_code
      == 2
  })
}

// Several outputs at once.

test "a run saves every output, or is refused and changes nothing at all" with scenarios {
  score = each("h.svg", "both", "nope/a", "out", "song/a", "new/a", "new/class/a", "new/class/b/a")
  sound = each("h.wav", "./both", "nope/b", "out", "b/", "new/b", "new/class/c", "new/other/b")
  folder = each("", "out", "new/class")
  is_too_long = each(false, true)
  with_old_evening(() => {
    if is_too_long { write_file("new.song", seven_hours) }
    pages = if folder == "" { "" } else { " --pages {folder}" }
    command = "perform new.song --score {score} --sound {sound}{pages}"
    has_places = [score, sound].all(name => match name {
      "h.svg" | "h.wav" | "both" | "./both" => true
      "new/a" | "new/b" | "new/class/a" | "new/class/c" => folder == "new/class"
      else => false
    })

    if has_places and (score, sound) != ("both", "./both") and not is_too_long {
      expect run_command(command).exit_code == 0 and read_file(score)?.ends_with("</svg>\n") == true
      expect read_file(score) != old_page
      expect read_file_bytes(sound.trim_prefix("./"))?.size == one_beat_bytes
      expect folder == "" or read_file("{folder}/page-001.svg")?.contains(">Page 1 of 1<") == true
    } else {
      ended = run_refused(command)
      expect ended.exit_code == if ended.stderr.contains("too long") { 1 } else { 2 }
      expect ended.stdout == ""
    }
  })
}

test "the song that's performed is named, whatever the other output would replace" with scenarios {
  with_tool(() => {
    write_file("draft", draft)
    expect run_refused("perform song --score draft --sound song")
      == refusal("--sound would overwrite the song")
  })
}

test "the other outputs' refusals come first, and leave the folder alone" with scenarios {
  (arguments, expected) = each(
    ("song --sound song", refusal("--sound would overwrite the song")),
    ("song --score long", refusal("--score would overwrite a file that isn't a score")),
    ("song --score both --sound ./both", refusal("--sound would overwrite the score")),
    ("song --score out/both --sound out/both", refusal("--sound would overwrite the score")),
    ("long --sound long.wav", too_long),
    ("long --sound long.wav --score out/both", too_long),
  )
  first_page = each(old_page, draft)
  with_tool(() => {
    write_file("long", seven_hours)
    write_file("out/page-001.svg", first_page)
    write_file("out/page-999.svg", old_page)
    expect run_refused("perform {arguments} --pages out") == expected
  })
}

test "a run with several faults is refused for the one that comes first" with scenarios {
  no_folder = refusal("\"nope/a\": no such file or folder")
  bad_page = refusal("--pages would overwrite a file that isn't a score")
  (arguments, expected) = each(
    ("song --score both --sound both --pages out", refusal("--sound would overwrite the score")),
    ("long --score both --sound both", refusal("--sound would overwrite the score")),
    ("long --sound nope/b", too_long),
    ("song --score nope/a --sound nope/b", no_folder),
    ("song --score new.svg --sound out", refusal("\"out\": it's a folder")),
    ("song --sound nope/b --pages out", bad_page),
    // The sound's length comes before the pages, they come before the score's folder, and that
    // comes before the sound's length. With all three, it's the sound's length.
    ("long --sound b --pages out", too_long),
    ("song --score nope/a --pages out", bad_page),
    ("long --score nope/a --sound b", no_folder),
    ("long --score nope/a --sound b --pages out", too_long),
  )
  with_tool(() => {
    write_file("long", seven_hours)
    write_file("out/page-001.svg", draft)
    expect run_refused("perform {arguments}") == expected
  })
}
