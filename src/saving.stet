// Checks a run's outputs together, and saves them in an order that keeps to one evening.
part of main

// What a run has to save, and where. `source` is the song as it was read.
type Plan {
  night: read Performance,
  source: [u8],
  score: Path?,
  sound: Path?,
  pages: (Path, Booklet)?,
}

// What a run has done so far: the files that it saved, and the names of the pages that it removed.
type Changes { saved: List<Path> = [], removed: List<Text> = [] }

// What's added to the message of a run that fails.
fn Changes.describe(self) -> Text {
  if @saved.is_empty() { return "" }
  text = ". Already saved: {@saved.map(path => "\"{path.display()}\"").join(", ")}."
  if @removed.is_empty() { text } else { "{text} {report.list_removed(@removed)}" }
}

// Abandons a save that has begun.
data Rehearsed {}

const not_a_sound = "--sound would overwrite a file that isn't a sound"

fn is_pipe_or_device(path: Path) -> Bool {
  io.stat(path) is some(existing) and existing.kind is not :file | :folder
}

// The file that saving to `path` would write, or none if it's a pipe or a device.
fn file_behind(path: Path) -> Path? {
  if is_pipe_or_device(path) { return none }

  // A link to a standard stream can't be resolved.
  file_details.resolve_link(path) catch io.Error { reason: :denied, .. } { path }
}

// Fails as saving the output would, by beginning a save and abandoning it. A pipe isn't tried,
// since its reader would take that for the end.
fn rehearse_save(plan: Plan, output: Path?) {
  path = output else return
  if is_pipe_or_device(path) { return }
  io.save_or_print(path, _ => fail Rehearsed {}) catch e {
    io.Error(problem) = e else return
    is_coming = problem.reason is :missing
      and plan.pages is some((folder, _))
      and comes_with_folder(path, folder)
    if not is_coming { fail problem }
  }
}

fn is_same_output(one: Path, other: Path) -> Bool {
  {
    match (destination(one), destination(other)) {
      (some(first), some(second)) => is_same_place(first, second)
      else => io.is_same_file(one, other)
    }
  } catch io.Error { reason: :denied | :invalid, .. } {
    false  // A name that can't be followed is left for its rehearsal, which says why.
  }
}

// Fails if the sound has the score's name, or is too long.
fn check_sound(plan: Plan) {
  path = plan.sound else return
  if plan.score is some(other) and is_same_output(path, other) {
    fail NameClash { message: "--sound would overwrite the score" }
  }

  _ = Recording(plan.night)
}

// Fails if an output is refused, and changes nothing.
fn check_outputs(plan: Plan) {
  claim never uses files except [files.read, rehearse_save]

  protect_song(plan.score, plan.source, "--score")
  protect_song(plan.sound, plan.source, "--sound")
  protect_other_files(plan.score, "<svg", "--score would overwrite a file that isn't a score")
  protect_other_files(plan.sound, "RIFF", not_a_sound)
  if plan.pages is some((folder, booklet)) {
    others = [plan.score, plan.sound].filter_map(output => output)
    check_folder(folder, booklet.pages.size, plan.source, others) catch e {
      check_sound(plan)  // The sound's refusals come before the pages'.
      fail e
    }
  }

  rehearse_save(plan, plan.score)
  check_sound(plan)
}

// Refuses whatever has come in an output's way since the run began. `sound_file` is where the
// sound's name led when its save began, and is replaced even if a link has changed since.
fn look_again(plan: Plan, sound_file: Path?) {
  check_outputs(plan)
  protect_other_files(sound_file, "RIFF", not_a_sound)

  // The sound's save has begun, and a descriptor such as /dev/fd/3 can't be saved to twice. So it's
  // only rehearsed again over what might refuse it.
  existing = file_details.metadata(plan.sound else return, follow: true) else return
  if existing.kind is :folder or existing.mode & 0o200 == 0 { rehearse_save(plan, plan.sound) }
}

fn save_score(path: Path, svg: Str) { io.save_or_print(path, add => add(svg)) }

// Any sound has been wholly made, and every output has passed its checks since.
spec fn has_had_last_look(sound_path: Path?) -> Bool {
  (sound_path is none or Recording.write returned _)
    and check_outputs returned _
    and after Recording.write returned _ { check_outputs returned _ }
}

// The sound can take minutes, so no file is replaced until it's made.
fn save_score_and_sound(plan: Plan, edit saved: List<Path>) {
  // A pipe's reader may want all of the score before it takes any of the sound.
  var unsaved_score = plan.score.map(path => (path, score.draw(plan.night)))
  if unsaved_score is some((path, svg)) and is_pipe_or_device(path) {
    save_score(path, svg)
    unsaved_score = none
  }

  if plan.sound is some(path) {
    file = file_behind(path)
    io.save_or_print(path, add => {
      // The sound only takes its name if this block succeeds.
      claim if succeeds { has_had_last_look(plan.sound) }

      Recording(plan.night).write(add)
      look_again(plan, file)
    })

    if file is not none { saved.push(path) }
  } else {
    check_outputs(plan)
  }

  if unsaved_score is some((path, svg)) {
    save_score(path, svg)
    saved.push(path)
  }
}

fn save_outputs(plan: Plan, edit changes: Changes) {
  claim before save_score(path, _) {
    is_pipe_or_device(path) returned true or has_had_last_look(plan.sound)
  }

  claim before save_pages(_, _) { has_had_last_look(plan.sound) }

  (folder, booklet) = plan.pages else return save_score_and_sound(plan, edit changes.saved)
  is_new = not io.exists(folder)
  io.make_folders(folder)
  save_score_and_sound(plan, edit changes.saved) catch e {
    // It's the first failure that has to be told, even if the folder won't go.
    if is_new {
      _ = io.remove_folder_if_empty(folder) catch _ { false }
    }

    fail e
  }

  save_pages(folder, booklet, edit changes.saved)
  remove_pages_past(folder, booklet.pages.size, edit changes.removed)
}
