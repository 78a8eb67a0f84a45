// The command line. With its parts, this is the only module that reads or writes anything.
part file_rules, link_out, places, saving

import cli
import file_details
import io
import printf
import ./booklet { Booklet }
import ./curtain { Bar, Misplaced }
import ./example
import ./notation { Mistake }
import ./page_names
import ./performance { Performance }
import ./report
import ./score
import ./signs
import ./song
import ./sound { Recording, TooLong }

// Turns a school play's song, and the reasons the broccoli is late, into a round.
type Command =
  // perform a song (- for standard input), and report on it
  | perform(song: cli.FileOrDash, Options)
  | example(Example)  // print an example song
  | signs             // list what can detain him, and for how long

data Options {
  score: cli.File?,  // save the score, as SVG
  sound: cli.File?,  // save the sound, as WAV
  pages: cli.File?,  // save the score as A4 pages, each an SVG
  curtain: Bar?,     // bring the curtain down at the end of this bar
}

data Example {
  seed: Int = 1,  // each seed gives its own tune
}

Command is cli.Cli

Options is cli.Cli {
  score as "--score FILE",
  sound as "--sound FILE",
  pages as "--pages FOLDER",
  curtain as "--curtain BAR"
}

Example is cli.Cli { seed as "--seed N" }

// Only `perform` changes any file, and only by saving its outputs and removing old pages.
claim never uses files except [files.read, perform]

fn perform(
  song_path: Path?,
  last_bar: Bar?,
  score_path: Path?,
  sound_path: Path?,
  pages_path: Path?,
  edit changes: Changes,
) {
  claim never uses files except [
    files.read,
    io.save_or_print,
    io.make_folders,
    io.remove_folder_if_empty,
    save_pages,
    remove_pages_past,
  ]

  // Nothing is saved to a path until it has been checked against the song that was read.
  claim before io.save_or_print(path, _) {
    any protect_song(checked, song, _) returned _ {
      checked == path and any io.Reader.read_all(_, _) returned source { song == source }
    }
  }

  // Nothing is saved until each output's file, if it has one with anything in it, has been seen to
  // begin as that kind of output does.
  claim before io.save_or_print(path, _) {
    (path == score_path or path == sound_path)
      and every (output, signature) in [(score_path, "<svg"), (sound_path, "RIFF")] {
        output is none or any io.stat(seen) returned found {
          seen == output
            and if found is some(existing) and existing.kind is :file and existing.size > 0 {
              any io.File.read_exact(file, at, _) returned head {
                file.name == seen.display()
                  and at == 0
                  and head is some(bytes)
                  and bytes == signature.bytes
              }
            } else {
              true
            }
        }
      }
  }

  // Nothing is saved until the pages' folder has passed its checks, and no old page is removed
  // until the new ones are saved.
  claim before io.save_or_print(_, _) { pages_path is none or check_folder returned _ }
  claim before save_pages(folder, _) { check_folder(folder) returned _ }
  claim before remove_pages_past(folder, last) {
    any save_pages(saved_in, booklet) returned _ {
      saved_in == folder and booklet.pages.size == last
    }
  }

  // Every output is made from a Performance, and there's only one. It's of the whole song, or of
  // what's left by the curtain that was asked for.
  claim performance.perform.calls.size <= 1
  claim before performance.perform(performed) {
    any notation.read_song(_) returned whole {
      if last_bar is some(bar) {
        any curtain.after_bar(written, number) returned short {
          written == whole and number == bar.number and performed == short
        }
      } else {
        performed == whole
      }
    }
  }

  // So nothing is touched if the curtain is refused. Old pages are removed later still.
  claim before io.save_or_print(_, _) { performance.perform returned _ }
  claim before io.make_folders(_, _) { performance.perform returned _ }
  claim before save_pages(_, _) { performance.perform returned _ }

  input = io.reader_or_stdin(song_path)
  source = input.read_all()
  var tune = notation.read_song(source)
  proof song.whole_song_is_performable(tune)
  if last_bar is some(bar) { tune = curtain.after_bar(tune, bar.number) }
  night = performance.perform(tune)
  pages = pages_path.map(folder => (folder, Booklet(night)))
  plan = Plan { night, source, score: score_path, sound: sound_path, pages }
  take_first_look(plan)

  // This is asked before saving, which would give the name to a new file.
  is_printed = is_standard_output(score_path) or is_standard_output(sound_path)
  save_outputs(plan, edit changes)

  var text = report.write(night)
  if plan.pages is some((_, booklet)) { text.add(report.list_pages(night, booklet.pages)) }
  if not changes.removed.is_empty() { text.add("{report.list_removed(changes.removed)}\n") }

  // An output would be spoiled by a report on the end of it.
  if is_printed { io.print_error(text.trim_suffix("\n")) } else { io.write_stdout(text) }
}

fn run(command: Command, edit changes: Changes) {
  match command {
    :perform(file, options) => perform(
      file.path(),
      options.curtain,
      options.score?.path(),
      options.sound?.path(),
      options.pages?.path(),
      edit changes,
    )
    :example(options) => io.write_stdout(example.compose(options.seed))
    :signs => io.write_stdout(signs.legend())
  }
}

fn complain(exit_code: u8, message: Str) -> u8 {
  io.print_error("broccoli: {printf.replace_control_chars(message)}")
  exit_code
}

fn main() -> u8 {
  command = cli.read<Command>("broccoli") catch e { return cli.report(e) }
  var changes = Changes {}
  run(command, edit changes) catch e {
    return match e {
      Mistake(mistake) => complain(1, "line {mistake.line_number}: {mistake.message}")
      TooLong(_) => complain(1, "the song is too long for a WAV file, which holds under 7 hours")
      Misplaced(misplaced) => complain(2, misplaced.message)
      NameClash(clash) => complain(2, clash.message + changes.describe())
      io.Error(problem) => complain(2, explain(problem, command) + changes.describe())
    }
  }

  0
}
