// What a run removes, and what it leaves if it's interrupted or the disk fails. The shared helpers
// are in main.tests.
import sim
import server/scenarios { CommandResult, main_host, read_file, read_file_bytes, run_command }
import server/scenarios { start_command, write_file }

// More than `new_evening` ever makes.
const most_operations = 150

// The old evening's files that have been replaced or removed.
fn changed_files() -> List<Text> {
  old_evening.filter(((name, text)) => read_file(name) != text).map(((name, _)) => copy name)
}

// How much of the new sound is on the disk, or none if it has no file yet, even a hidden one.
fn new_sound_size() -> Int? {
  for name, bytes in whole_disk().0 {
    if name.contains("h.wav") and bytes != old_sound.bytes { return bytes.size }
  }

  none
}

// Runs `new_evening`, and calls `meanwhile` just before this one of its file operations, with its
// process. Returns how it ended and how much of its sound had been written by then, or none if
// it made fewer operations.
fn interrupt(operation: Int, meanwhile: concurrent fn(Int)) -> (CommandResult, Int?)? {
  (ended, written) = sim.pause_at_file_operation(
    operation,
    1m,
    () => {
      run = start_command(new_evening)
      exit_code = run.wait_for_exit(1m) else -1
      CommandResult { exit_code, stdout: run.stdout(), stderr: run.stderr() }
    },
    process => {
      size = new_sound_size()
      meanwhile(process)
      size
    },
  )

  (ended, try written)
}

// Old pages.

test "old pages past the last are removed, and nothing else" with scenarios {
  tune = "[? C D E ] F G -\n"
  huge = "1".repeat(30)
  stale = ["002", "007", "010", "999", "1000", huge].map(digits => "page-{digits}.svg")
  kept = [
    ("page-003.svg", tune),
    ("page-004.svg", ""),
    ("page-005.svg", "<sv"),
    ("page-006.svg/page-006.svg", old_page),
    ("page-8.svg", old_page),
    ("page-0009.svg", old_page),
    ("cover.svg", old_page),
  ]
  with_tool(() => {
    write_file("out/page-001.svg", old_page)
    for name in stale { write_file("out/{name}", old_page) }
    for (name, text) in kept { write_file("out/{name}", text) }
    ended = run_command("perform {each("-", "out/page-003.svg")} --pages out", input: tune)
    expect ended.exit_code == 0
      and ended.stdout.ends_with(
        "3.\n\nPage 1: beats 1 to 6. Cues: 1.\nOld pages removed: 2, 7, 10, 999, 1000, {huge}.\n"
      )
    expect has_page(1, 1)
    for name in stale { expect read_file("out/{name}") is none }
    for (name, text) in kept { expect read_file("out/{name}") == text }
    expect run_command("perform - --pages out", input: tune).stdout.ends_with("6. Cues: 1.\n")
  })
}

test "the report's last line names just the pages that have gone" with scenarios {
  (second, third) = (each(Occupant.all), each(Occupant.all))
  with_tool(() => {
    occupants = [(2, second.contents), (3, third.contents)]
    for (number, contents) in occupants {
      if contents is some(text) { write_file("out/page-00{number}.svg", text) }
    }

    ended = run_command("perform song --pages out")
    gone = occupants
      .filter(((number, had)) => had is not none and read_file("out/page-00{number}.svg") is none)
      .map(((number, _)) => "{number}")
    line = if gone.is_empty() { "" } else { "Old pages removed: {gone.join(", ")}.\n" }
    expect ended == CommandResult { stdout: run_command("perform song --pages new").stdout + line }
  })
}

test "a score and a sound among the pages aren't counted as removed" with scenarios {
  with_tool(() => {
    write_file("long.song", two_pages)
    expect run_command(
      "perform long.song --pages class --score class/strip.svg --sound class/round.wav"
    ).stdout.ends_with("8.\n\nPage 1: beats 1 to 20. Cues: 1.\nPage 2: beats 21 to 32. Cues: 2.\n")
    expect run_command("perform long.song --curtain 2 --pages class").stdout
      .ends_with("Notes sung: 4.\n\nPage 1: beats 1 to 8. Cues: 1.\nOld pages removed: 2.\n")
    for name in ["strip.svg", "round.wav"] { expect read_file_bytes("class/{name}") is not none }
  })
}

// A run that is interrupted.

test "a run that's stopped at any point before its sound is whole changes nothing" with scenarios {
  operation = each(1..=most_operations)
  with_old_evening(() => {
    (_, written) = interrupt(operation, process => sim.kill(process)) else return
    expect operation < most_operations
    expect written == one_beat_bytes or changed_files().is_empty()
  })
}

test "a song that appears before the sound is made is refused as if it had always been there"
    with scenarios {
  set_time_limit(120s)
  (name, song) = (each("h.svg", "h.wav", "out/page-001.svg"), each(one_beat, draft))
  operation = each(1..=most_operations)
  with_old_evening(() => {
    var expected = whole_disk()
    expected.0[name] = copy song.bytes
    (ended, written) = interrupt(operation, _ => write_file(name, song)) else return

    // The last 256 KB of a sound that has been made may still be in a buffer.
    if written is some(size) and size > one_beat_bytes - 262_144 { return }
    expect ended.exit_code == 2 and whole_disk() == expected

    // If the performed song appears in the middle of the first look, it may be taken for another.
    if song == draft or written is not none { expect ended == run_command(new_evening) }
  })
}

// A save that fails.

test "a save that fails names the outputs that were already saved" with scenarios {
  with_old_evening(() => {
    main_host().run_function(() => file_details.chmod("out/page-002.svg", 0o444))
    write_file("new.song", "tempo: 240\n{two_pages}")
    ended = run_command(new_evening)
    expect ended.exit_code == 2 and ended.stdout == ""
    expect ended.stderr.ends_with(
      `access is denied. Already saved: "h.wav", "h.svg", "out/page-001.svg".` + "\n"
    )
    expect changed_files() == ["h.wav", "h.svg", "out/page-001.svg"]
  })
}

test "wherever the disk fails, a run tells of just the files that it changed" with scenarios {
  changes_before = each(0..=most_operations)
  with_old_evening(() => {
    main_host().edit_disk(disk => { disk.failing_changes = [changes_before] })
    ended = run_command(new_evening)
    if ended.exit_code == 0 {
      expect changed_files().size == 5 and ended.stdout.ends_with("Old pages removed: 2, 3.\n")
      return
    }

    // The disk may have made the very change that it says has failed.
    (failure, after) = ended.stderr.cut_text(". Already saved: ")
    done = changed_files().filter(name => not failure.contains(name))
    saved = done.filter(name => read_file_bytes(name) is not none)
    gone = [2, 3].filter(number => done.has("out/page-00{number}.svg")).map(number => "{number}")
    removals = if gone.is_empty() { "" } else { " Old pages removed: {gone.join(", ")}." }
    expect ended.exit_code == 2 and ended.stdout == "" and changes_before < most_operations
    expect after == if done.is_empty() { none } else { "\"{saved.join("\", \"")}\".{removals}\n" }
  })
}

test "on a failing disk, songs survive and old pages stay until the new ones are saved"
    with scenarios {
  at = each(2, 4)
  with_tool(() => {
    write_file("out/page-003.svg", old_page)
    write_file("out/page-00{at}.svg", draft)
    var has_succeeded = false
    simulate(() => {
      has_succeeded = run_command("perform - --pages out", input: two_pages).exit_code == 0
    })

    is_removed = read_file("out/page-003.svg") is none
    expect read_file("out/page-00{at}.svg") == draft
    expect not is_removed or (has_page(1, 2) and has_page(2, 2))
    expect is_removed or not has_succeeded
  })
}
