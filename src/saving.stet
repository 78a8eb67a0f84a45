// Checks a run's outputs together, and saves them in an order that keeps to one evening.
part of main

// What a run has to save, and where. `source` is the song as it was read.
type Plan {
  night: read Performance,
  source: [u8],
  score: Path?,
  sound: Path?,
  pages: (Path, Booklet)?,
}

// What a run has done so far: the files that it saved, and the names of the pages that it removed.
type Changes { saved: List<Path> = [], removed: List<Text> = [] }

// What's added to the message of a run that fails.
fn Changes.describe(self) -> Text {
  if @saved.is_empty() { return "" }
  text = ". Already saved: {@saved.map(path => "\"{path.display()}\"").join(", ")}."
  if @removed.is_empty() { text } else { "{text} {report.list_removed(@removed)}" }
}

// Abandons a save that has begun.
data Rehearsed {}

fn is_pipe_or_device(path: Path) -> Bool {
  io.stat(path) is some(existing) and existing.kind is not :file | :folder
}

// Fails as saving the output would, by beginning a save and abandoning it. A pipe isn't tried,
// since its reader would take that for the end.
fn rehearse_save(plan: Plan, output: Path?) {
  path = output else return
  if is_pipe_or_device(path) { return }
  io.save_or_print(path, _ => fail Rehearsed {}) catch e {
    io.Error(problem) = e else return
    is_coming = problem.reason is :missing
      and plan.pages is some((folder, _))
      and comes_with_folder(path, folder)
    if not is_coming { fail problem }
  }
}

fn is_same_output(one: Path, other: Path) -> Bool {
  match (destination(one), destination(other)) {
    (some(first), some(second)) => is_same_place(first, second)
    else => io.is_same_file(one, other)
  }
}

// Fails if the sound has the score's name, or is too long.
fn check_sound(plan: Plan) {
  path = plan.sound else return
  if plan.score is some(other) and is_same_output(path, other) {
    fail NameClash { message: "--sound would overwrite the score" }
  }

  _ = Recording(plan.night)
}

// Fails if an output is refused, and changes nothing.
fn check_outputs(plan: Plan) {
  protect_song(plan.score, plan.source, "--score")
  protect_song(plan.sound, plan.source, "--sound")
  protect_other_files(plan.score, "<svg", "--score would overwrite a file that isn't a score")
  protect_other_files(plan.sound, "RIFF", "--sound would overwrite a file that isn't a sound")
  if plan.pages is some((folder, booklet)) {
    others = [plan.score, plan.sound].filter_map(output => output)
    check_folder(folder, booklet.pages.size, plan.source, others) catch e {
      check_sound(plan)  // The sound's refusals come before the pages'.
      fail e
    }
  }

  rehearse_save(plan, plan.score)
  check_sound(plan)
}

// The sound can take minutes, so no file is replaced until it's made.
fn save_score_and_sound(plan: Plan, edit saved: List<Path>) {
  // A pipe's reader may want all of the score before it takes any of the sound.
  var unsaved_score = plan.score.map(path => (path, score.draw(plan.night)))
  if unsaved_score is some((path, svg)) and is_pipe_or_device(path) {
    io.save_or_print(path, add => add(svg))
    unsaved_score = none
  }

  if plan.sound is some(path) {
    is_file = not is_pipe_or_device(path)
    io.save_or_print(path, add => Recording(plan.night).write(add))
    if is_file { saved.push(path) }
  }

  if unsaved_score is some((path, svg)) {
    io.save_or_print(path, add => add(svg))
    saved.push(path)
  }
}

fn save_outputs(plan: Plan, edit changes: Changes) {
  (folder, booklet) = plan.pages else return save_score_and_sound(plan, edit changes.saved)
  is_new = not io.exists(folder)
  io.make_folders(folder)
  save_score_and_sound(plan, edit changes.saved) catch e {
    // It's the first failure that has to be told, even if the folder won't go.
    if is_new {
      _ = io.remove_folder_if_empty(folder) catch _ { false }
    }

    fail e
  }

  save_pages(folder, booklet, edit changes.saved)
  remove_pages_past(folder, booklet.pages.size, edit changes.removed)
}
