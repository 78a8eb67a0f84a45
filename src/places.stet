// Finds where a path leads, and whether two paths lead to the same place. Nothing is refused here.
part of main

fn path_in(folder: Path, name: Str) -> Path { "{folder}/{name}" }

fn page_path(folder: Path, number: Int) -> Path { path_in(folder, page_names.of(number)) }

fn is_pipe_or_device(path: Path) -> Bool {
  io.stat(path) is some(existing) and existing.kind is not :file | :folder
}

fn is_standard_output(output: Path?) -> Bool {
  output is some(path) and io.is_same_file(path, "/dev/stdout")
}

// The file that a save to `output` would replace, or none if it's a pipe or a device. Its link is
// followed now, so the answer names the same file even if that link is changed later.
fn pinned_file(output: Path) -> Path? {
  if is_pipe_or_device(output) { return none }

  // A link to a standard stream can't be resolved.
  file_details.resolve_link(output) catch io.Error { reason: :denied, .. } { output }
}

// A path for comparing `output` with others at once, or none if it's a pipe, a device or a folder.
// Unlike `pinned_file`, it leaves links for the comparison to follow. It only follows one whose
// file isn't there yet, as a comparison wouldn't, and fails if it can't.
fn comparable_place(output: Path) -> Path? {
  existing = io.stat(output) else return file_details.resolve_link(output)
  if existing.kind is :file { output } else { none }
}

fn is_same_place(one: Path, other: Path) -> Bool {
  io.is_within(one, other) and io.is_within(other, one)
}

fn is_same_output(one: Path, other: Path) -> Bool {
  {
    match (comparable_place(one), comparable_place(other)) {
      (some(first), some(second)) => is_same_place(first, second)
      else => io.is_same_file(one, other)
    }
  } catch io.Error { reason: :denied | :invalid, .. } {
    false  // A name that can't be followed is left for its rehearsal, which says why.
  }
}

// The names that a path is spelled with. The root's is empty.
fn names_in(path: Path) -> List<Text> {
  var names = List<Text>()
  for at, name in path.display().split('/').list() {
    if name != "." and (name != "" or at == 0) { names.push(name) }
  }

  names
}

// Making the pages' folder would make the output's too. The program may not look at the folders
// above the pages', so for those it goes by their spelling.
fn comes_with_folder(output: Path, folder: Path) -> Bool {
  path = comparable_place(output) else return false
  var above = names_in(path)
  name = above.pop() else return false
  names_in(folder).first_items(above.size) == above or is_same_place(path, path_in(folder, name))
}
