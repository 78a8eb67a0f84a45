// Saves a run's outputs and removes old pages, in an order that keeps to one evening. What may be
// replaced or removed is up to file_rules.stet.
part of main

// What a run has to save, and where. `source` is the song as it was read.
type Plan {
  night: read Performance,
  source: [u8],
  score: Path?,
  sound: Path?,
  pages: (Path, Booklet)?,
}

// What a run has done so far: the files that it saved, and the names of the pages that it removed.
type Changes { saved: List<Path> = [], removed: List<Text> = [] }

// What's added to the message of a run that fails.
fn Changes.describe(self) -> Text {
  if @saved.is_empty() { return "" }
  text = ". Already saved: {@saved.map(path => "\"{path.display()}\"").join(", ")}."
  if @removed.is_empty() { text } else { "{text} {report.list_removed(@removed)}" }
}

fn save_score(path: Path, svg: Str) { io.save_or_print(path, add => add(svg)) }

// Any sound has been wholly made, and every output has passed its checks since.
spec fn has_had_last_look(sound_path: Path?) -> Bool {
  (sound_path is none or Recording.write returned _)
    and check_outputs returned _
    and after Recording.write returned _ { check_outputs returned _ }
}

// The sound can take minutes, so no file is replaced until it's made.
fn save_score_and_sound(plan: Plan, edit saved: List<Path>) {
  // A pipe's reader may want all of the score before it takes any of the sound.
  var unsaved_score = plan.score.map(path => (path, score.draw(plan.night)))
  if unsaved_score is some((path, svg)) and is_pipe_or_device(path) {
    save_score(path, svg)
    unsaved_score = none
  }

  if plan.sound is some(path) {
    file = pinned_file(path)
    io.save_or_print(path, add => {
      // The sound only takes its name if this block succeeds.
      claim if succeeds { has_had_last_look(plan.sound) }

      Recording(plan.night).write(add)
      take_last_look(plan, file)
    })

    if file is not none { saved.push(path) }
  } else {
    take_last_look(plan, none)
  }

  if unsaved_score is some((path, svg)) {
    save_score(path, svg)
    saved.push(path)
  }
}

fn save_pages(folder: Path, booklet: Booklet, edit saved: List<Path>) {
  claim never uses files except [files.read, io.make_folders, io.save]
  claim before io.save(path, _, _) { protect_from_page(path) returned _ }

  io.make_folders(folder)
  for number in 1..booklet.pages.size + 1 {
    path = page_path(folder, number)

    // A long song's pages take seconds to save.
    protect_from_page(path)
    io.save(path, booklet.draw(number))
    saved.push(path)
  }
}

fn remove_pages_past(folder: Path, last: Int, edit removed: List<Text>) {
  claim never uses files except [files.read, io.remove]
  claim before io.remove(path, _) { was_seen_as_score(path) }

  // Even if it fails, it adds the name of every file that it removed, and no other.
  claim every io.remove(path, _) returned _ {
    any name in removed { path == path_in(folder, name) }
  }

  claim every name in removed {
    (old removed).has(name) or any io.remove(path, _) returned _ { path == path_in(folder, name) }
  }

  for name in io.list_names(folder) {
    if not page_names.is_past(name, last) { continue }
    path = path_in(folder, name)
    if is_old_page(path) {
      io.remove(path)
      removed.push(name)
    }
  }
}

fn save_outputs(plan: Plan, edit changes: Changes) {
  claim before save_score(path, _) {
    is_pipe_or_device(path) returned true or has_had_last_look(plan.sound)
  }

  claim before save_pages(_, _) { has_had_last_look(plan.sound) }

  (folder, booklet) = plan.pages else return save_score_and_sound(plan, edit changes.saved)
  is_new = not io.exists(folder)
  io.make_folders(folder)
  save_score_and_sound(plan, edit changes.saved) catch e {
    // It's the first failure that has to be told, even if the folder won't go.
    if is_new {
      _ = io.remove_folder_if_empty(folder) catch _ { false }
    }

    fail e
  }

  save_pages(folder, booklet, edit changes.saved)
  remove_pages_past(folder, booklet.pages.size, edit changes.removed)
}
