// The rules for the user's files: what refuses a run, and which old pages may be removed.
// `check_outputs` gives the order of the refusals.
part of main

// An output was given a name that's needed for something else.
data NameClash { message: Text }

// A file that begins with an output's signature is taken for its kind. No song begins with one.
table Output | signature: Str | kind: Str {
  score      | "<svg"         | "score"
  sound      | "RIFF"         | "sound"
  pages      | "<svg"         | "score"
}

fn Output.would_overwrite(self, what: Str) -> NameClash {
  NameClash { message: "--{@name} would overwrite {what}" }
}

fn Output.would_overwrite_other_kind(self) -> NameClash {
  @would_overwrite("a file that isn't a {@kind}")
}

fn begins_as(output: Output, file: Path) -> Bool {
  io.open(file).read_exact(0, output.signature.size) == output.signature.bytes
}

// Fails if an output is refused, and changes nothing. A run with several faults is refused for the
// one that's reached first.
fn check_outputs(plan: Plan) {
  claim never uses files except [files.read, rehearse_save]

  protect_song(plan.score, plan.source, :score)
  protect_song(plan.sound, plan.source, :sound)
  protect_other_files(plan.score, :score)
  protect_other_files(plan.sound, :sound)

  // The last three go in a circle: the pages come before the score's rehearsal, that comes before
  // the sound, and the sound comes before the pages. So the pages' refusal is held back.
  pages_refusal = refusal_of_pages(plan)
  if pages_refusal is none { rehearse_save(plan, plan.score) }
  check_sound(plan)
  match pages_refusal {
    some(:clash(clash)) => fail clash
    some(:trouble(problem)) => fail problem
    none => {}
  }
}

// The look that's taken before anything is saved. The sound's rehearsal isn't in `check_outputs`,
// since the last look comes in the middle of the sound's own save, and a descriptor such as
// /dev/fd/3 can't be saved to twice.
fn take_first_look(plan: Plan) {
  check_outputs(plan)
  rehearse_save(plan, plan.sound)
}

// Refuses whatever has come in an output's way since the first look. `sound_file` is where the
// sound's name led when its save began, and is replaced even if a link has changed since.
fn take_last_look(plan: Plan, sound_file: Path?) {
  check_outputs(plan)
  protect_other_files(sound_file, :sound)

  // The sound is only rehearsed again over what might refuse it: a folder or a read-only file.
  existing = file_details.metadata(plan.sound else return, follow: true) else return
  if existing.kind is :folder or existing.mode & 0o200 == 0 { rehearse_save(plan, plan.sound) }
}

// Goes by what the file holds, which also protects a song that came in through standard input.
fn protect_song(target: Path?, source: [u8], output: Output) {
  claim never uses files except [files.read]

  // It only passes a path that has no file, or one of another size, or one with other contents.
  claim if succeeds and target is some(path) {
    any io.stat(seen) returned found {
      seen == path
        and if found is some(existing) and existing.kind is :file and existing.size == source.size {
          any io.read(opened, _) returned contents { opened == path and contents != source }
        } else {
          true
        }
    }
  }

  path = target else return
  existing = io.stat(path) else return
  if existing.kind is :file and existing.size == source.size and io.read(path) == source {
    fail output.would_overwrite("the song")
  }
}

// An output only replaces a file that's empty or of its own kind. This protects a draft too, which
// reading it as a song would not.
fn protect_other_files(target: Path?, output: Output) {
  path = target else return
  existing = io.stat(path) else return
  if existing.kind is :file and existing.size > 0 and not begins_as(output, path) {
    fail output.would_overwrite_other_kind()
  }
}

// Fails if the sound has the score's name, or is too long.
fn check_sound(plan: Plan) {
  path = plan.sound else return
  if plan.score is some(other) and is_same_output(path, other) {
    fail Output.sound.would_overwrite("the score")
  }

  if sound.frame_count(plan.night) is none { fail TooLong {} }
}

type PagesRefusal = clash(NameClash) | trouble(io.Error)

fn refusal_of_pages(plan: Plan) -> PagesRefusal? {
  (folder, booklet) = try plan.pages
  others = [plan.score, plan.sound].filter_map(output => output)
  check_folder(folder, booklet.pages.size, plan.source, others) catch e {
    return match e {
      NameClash(clash) => :clash(clash)
      io.Error(problem) => :trouble(problem)
    }
  }

  none
}

// Fails if anything stands in the way of `count` pages.
fn check_folder(folder: Path, count: Int, source: [u8], outputs: [Path]) {
  entries = io.list(folder) catch io.Error { reason: :missing, .. } { [] }
  for entry in entries {
    is_wanted = page_names.is_page(entry.name) and not page_names.is_past(entry.name, count)
    if is_wanted and entry.stat.kind is :file {
      protect_song(path_in(folder, entry.name), source, :pages)
    }
  }

  if outputs.any(output => is_in_the_way(output, folder, entries)) {
    fail Output.pages.would_overwrite("another output")
  }

  for number in 1..count + 1 { protect_from_page(page_path(folder, number)) }
}

fn has_page_name(path: Path, folder: Path) -> Bool {
  name = path.name()?.bytes.utf8() else return false
  page_names.is_page(name) and io.is_within(path, path_in(folder, name))
}

// The output would be saved under a page's name, or where the folder has to go.
fn is_in_the_way(output: Path, folder: Path, entries: [io.Entry]) -> Bool {
  // This also finds a stream that leads there.
  if io.stat(output) is some(existing)
      and entries.any(
        entry => page_names.is_page(entry.name) and entry.stat.is_same_file(existing)
      ) {
    return true
  }

  path = comparable_place(output) else return false
  has_page_name(path, folder) or io.is_within(folder, path)
}

// The file's first bytes have been read, and were `<svg`.
spec fn was_seen_as_score(path: Path) -> Bool {
  any io.File.read_exact(file, at, _) returned head {
    file.name == path.display() and at == 0 and head is some(bytes) and bytes == "<svg".bytes
  }
}

// A page replaces what --score would, except that it never follows a link.
fn protect_from_page(path: Path) {
  claim if succeeds {
    any file_details.metadata(seen, follows) returned found {
      seen == path
        and not follows
        and if found is some(existing) {
          existing.kind is :file and (existing.size <= 0 or was_seen_as_score(path))
        } else {
          true
        }
    }
  }

  existing = file_details.metadata(path, follow: false) else return
  if existing.kind is not :file or (existing.size > 0 and not begins_as(:pages, path)) {
    fail Output.pages.would_overwrite_other_kind()
  }
}

// A file that can't be read hasn't been seen to be a page, and nor has a link.
fn is_old_page(path: Path) -> Bool {
  existing = file_details.metadata(path, follow: false) else return false
  existing.kind is :file
    and (begins_as(:pages, path) catch io.Error { reason: :denied, .. } { false })
}

// Abandons a save that has begun.
data Rehearsed {}

// Fails as saving the output would, by beginning a save and abandoning it. A pipe isn't tried,
// since its reader would take that for the end.
fn rehearse_save(plan: Plan, output: Path?) {
  path = output else return
  if is_pipe_or_device(path) { return }
  io.save_or_print(path, _ => fail Rehearsed {}) catch e {
    io.Error(problem) = e else return
    is_coming = problem.reason is :missing
      and plan.pages is some((folder, _))
      and comes_with_folder(path, folder)
    if not is_coming { fail problem }
  }
}
