// Saves the pages in their folder, which may hold other things too.
part of main

fn page_path(folder: Path, number: Int) -> Path { "{folder}/{page_names.of(number)}" }

fn begins_as_score(path: Path) -> Bool { io.open(path).read_exact(0, 4) == "<svg".bytes }

// A page replaces what --score would, except that it never follows a link.
fn protect_from_page(path: Path) {
  existing = file_details.metadata(path, follow: false) else return
  if existing.kind is not :file or (existing.size > 0 and not begins_as_score(path)) {
    fail NameClash { message: "--pages would overwrite a file that isn't a score" }
  }
}

// Fails if anything stands in the way of `count` pages.
fn check_folder(folder: Path, count: Int, source: [u8]) {
  entries = io.list(folder) catch io.Error { reason: :missing, .. } { [] }
  for entry in entries {
    is_wanted = page_names.is_page(entry.name) and not page_names.is_past(entry.name, count)
    if is_wanted and entry.stat.kind is :file {
      protect_song("{folder}/{entry.name}", source, "--pages")
    }
  }

  for number in 1..count + 1 { protect_from_page(page_path(folder, number)) }
}

fn save_pages(folder: Path, booklet: Booklet) {
  io.make_folders(folder)
  for number in 1..booklet.pages.size + 1 {
    path = page_path(folder, number)

    // The sound may have taken minutes since the folder was checked.
    protect_from_page(path)
    io.save(path, booklet.draw(number))
  }
}

// A file that can't be read hasn't been seen to be a page, and nor has a link.
fn is_old_page(path: Path) -> Bool {
  existing = file_details.metadata(path, follow: false) else return false
  existing.kind is :file
    and (begins_as_score(path) catch io.Error { reason: :denied, .. } { false })
}

fn remove_pages_past(folder: Path, last: Int) {
  for name in io.list_names(folder) {
    if not page_names.is_past(name, last) { continue }
    path: Path = "{folder}/{name}"
    if is_old_page(path) { io.remove(path) }
  }
}
