// Saves the pages in their folder, which may hold other things too.
part of main

fn path_in(folder: Path, name: Str) -> Path { "{folder}/{name}" }

fn page_path(folder: Path, number: Int) -> Path { "{folder}/{page_names.of(number)}" }

// The file's first bytes have been read, and were `<svg`.
spec fn was_seen_as_score(path: Path) -> Bool {
  any io.File.read_exact(file, at, _) returned head {
    file.name == path.display() and at == 0 and head is some(bytes) and bytes == "<svg".bytes
  }
}

fn begins_as_score(path: Path) -> Bool { io.open(path).read_exact(0, 4) == "<svg".bytes }

// A page replaces what --score would, except that it never follows a link.
fn protect_from_page(path: Path) {
  claim if succeeds {
    any file_details.metadata(seen, follows) returned found {
      seen == path
        and not follows
        and if found is some(existing) {
          existing.kind is :file and (existing.size <= 0 or was_seen_as_score(path))
        } else {
          true
        }
    }
  }

  existing = file_details.metadata(path, follow: false) else return
  if existing.kind is not :file or (existing.size > 0 and not begins_as_score(path)) {
    fail NameClash { message: "--pages would overwrite a file that isn't a score" }
  }
}

// Where an output would be saved, or none if it's a pipe or a device. Comparing two paths follows
// their links, except for one that leads to a file which isn't there yet.
fn destination(output: Path?) -> Path? {
  path = try output
  existing = io.stat(path) else return file_details.resolve_link(path)
  if existing.kind is :file { path } else { none }
}

fn is_same_place(one: Path, other: Path) -> Bool {
  io.is_within(one, other) and io.is_within(other, one)
}

fn has_page_name(path: Path, folder: Path) -> Bool {
  name = path.name()?.bytes.utf8() else return false
  page_names.is_page(name) and io.is_within(path, "{folder}/{name}")
}

// The output would be saved under a page's name, or where the folder has to go.
fn is_in_the_way(output: Path, folder: Path, entries: [io.Entry]) -> Bool {
  // This also finds a stream that leads there.
  if io.stat(output) is some(existing)
      and entries.any(
        entry => page_names.is_page(entry.name) and entry.stat.is_same_file(existing)
      ) {
    return true
  }

  path = destination(output) else return false
  has_page_name(path, folder) or io.is_within(folder, path)
}

// Fails if anything stands in the way of `count` pages.
fn check_folder(folder: Path, count: Int, source: [u8], outputs: [Path]) {
  entries = io.list(folder) catch io.Error { reason: :missing, .. } { [] }
  for entry in entries {
    is_wanted = page_names.is_page(entry.name) and not page_names.is_past(entry.name, count)
    if is_wanted and entry.stat.kind is :file {
      protect_song("{folder}/{entry.name}", source, "--pages")
    }
  }

  if outputs.any(output => is_in_the_way(output, folder, entries)) {
    fail NameClash { message: "--pages would overwrite another output" }
  }

  for number in 1..count + 1 { protect_from_page(page_path(folder, number)) }
}

// The names that a path is spelled with. The root's is empty.
fn names_in(path: Path) -> List<Text> {
  var names = List<Text>()
  for at, name in path.display().split('/').list() {
    if name != "." and (name != "" or at == 0) { names.push(name) }
  }

  names
}

// Making the pages' folder would make the output's too. The program may not look at the folders
// above the pages', so for those it goes by their spelling.
fn comes_with_folder(output: Path, folder: Path) -> Bool {
  path = destination(output) else return false
  var above = names_in(path)
  name = above.pop() else return false
  names_in(folder).first_items(above.size) == above or is_same_place(path, "{folder}/{name}")
}

fn is_denied(path: Path) -> Bool {
  _ = io.stat(path) catch e { return e.reason is :denied }
  false
}

// The program's limits let no link lead out of the pages' folder, but only say that it's denied. So
// this looks for a link that can't be followed: the path itself, or one of its names in the folder.
fn leads_out(path: Path, folder: Path) -> Bool {
  if not is_denied(path) or not io.exists(folder) { return false }
  found = io.stat_no_follow(path) catch io.Error { reason: :denied, .. } {
    names = names_in(path)
    return io.walk(folder, _ => true, (_, _) => {}).any(entry => {
      link = folder.inside(entry.name) else return false
      entry.stat.kind is :link
        and names_in(link).last() is some(name)
        and names.has(name)
        and is_denied(link)
    })
  }

  found?.kind is :link
}

fn save_pages(folder: Path, booklet: Booklet, edit saved: List<Path>) {
  claim never uses files except [files.read, io.make_folders, io.save]
  claim before io.save(path, _, _) { protect_from_page(path) returned _ }

  io.make_folders(folder)
  for number in 1..booklet.pages.size + 1 {
    path = page_path(folder, number)

    // A long song's pages take seconds to save.
    protect_from_page(path)
    io.save(path, booklet.draw(number))
    saved.push(path)
  }
}

// A file that can't be read hasn't been seen to be a page, and nor has a link.
fn is_old_page(path: Path) -> Bool {
  existing = file_details.metadata(path, follow: false) else return false
  existing.kind is :file
    and (begins_as_score(path) catch io.Error { reason: :denied, .. } { false })
}

fn remove_pages_past(folder: Path, last: Int, edit removed: List<Text>) {
  claim never uses files except [files.read, io.remove]
  claim before io.remove(path, _) { was_seen_as_score(path) }

  // Even if it fails, it adds the name of every file that it removed, and no other.
  claim every io.remove(path, _) returned _ {
    any name in removed { path == path_in(folder, name) }
  }

  claim every name in removed {
    (old removed).has(name) or any io.remove(path, _) returned _ { path == path_in(folder, name) }
  }

  for name in io.list_names(folder) {
    if not page_names.is_past(name, last) { continue }
    path = path_in(folder, name)
    if is_old_page(path) {
      io.remove(path)
      removed.push(name)
    }
  }
}
