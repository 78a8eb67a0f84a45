// Finds where a path leads, and whether two paths lead to the same place. Nothing is refused here.
part of main

fn path_in(folder: Path, name: Str) -> Path { "{folder}/{name}" }

fn page_path(folder: Path, number: Int) -> Path { "{folder}/{page_names.of(number)}" }

fn is_pipe_or_device(path: Path) -> Bool {
  io.stat(path) is some(existing) and existing.kind is not :file | :folder
}

fn is_standard_output(output: Path?) -> Bool {
  output is some(path) and io.is_same_file(path, "/dev/stdout")
}

// Where an output would be saved, or none if it's a pipe or a device. Comparing two paths follows
// their links, except for one that leads to a file which isn't there yet.
fn destination(output: Path?) -> Path? {
  path = try output
  existing = io.stat(path) else return file_details.resolve_link(path)
  if existing.kind is :file { path } else { none }
}

// The file that saving to `path` would write, or none if it's a pipe or a device.
fn file_behind(path: Path) -> Path? {
  if is_pipe_or_device(path) { return none }

  // A link to a standard stream can't be resolved.
  file_details.resolve_link(path) catch io.Error { reason: :denied, .. } { path }
}

fn is_same_place(one: Path, other: Path) -> Bool {
  io.is_within(one, other) and io.is_within(other, one)
}

fn is_same_output(one: Path, other: Path) -> Bool {
  {
    match (destination(one), destination(other)) {
      (some(first), some(second)) => is_same_place(first, second)
      else => io.is_same_file(one, other)
    }
  } catch io.Error { reason: :denied | :invalid, .. } {
    false  // A name that can't be followed is left for its rehearsal, which says why.
  }
}

// The names that a path is spelled with. The root's is empty.
fn names_in(path: Path) -> List<Text> {
  var names = List<Text>()
  for at, name in path.display().split('/').list() {
    if name != "." and (name != "" or at == 0) { names.push(name) }
  }

  names
}

// Making the pages' folder would make the output's too. The program may not look at the folders
// above the pages', so for those it goes by their spelling.
fn comes_with_folder(output: Path, folder: Path) -> Bool {
  path = destination(output) else return false
  var above = names_in(path)
  name = above.pop() else return false
  names_in(folder).first_items(above.size) == above or is_same_place(path, "{folder}/{name}")
}
