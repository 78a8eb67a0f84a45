// Words the failure for a file that leads out of the pages' folder by a link.
part of main

fn is_denied(path: Path) -> Bool {
  _ = io.stat(path) catch e { return e.reason is :denied }
  false
}

// The program's limits let no link lead out of the pages' folder, but only say that it's denied. So
// this looks for a link that can't be followed: the path itself, or one of its names in the folder.
fn leads_out(path: Path, folder: Path) -> Bool {
  if not is_denied(path) or not io.exists(folder) { return false }
  found = io.stat_no_follow(path) catch io.Error { reason: :denied, .. } {
    names = names_in(path)
    return io.walk(folder, _ => true, (_, _) => {}).any(entry => {
      link = folder.inside(entry.name) else return false
      entry.stat.kind is :link
        and names_in(link).last() is some(name)
        and names.has(name)
        and is_denied(link)
    })
  }

  found?.kind is :link
}

fn is_about_link_out(problem: io.Error, command: Command) -> Bool {
  :perform(file, options) = command else return false
  folder = options.pages else return false
  paths = [file.file(), options.score, options.sound].filter_map(named => named?.path())
  path = paths.first_where(each => each.display() == problem.path) else return false
  problem.reason is :denied and (leads_out(path, folder.path()) catch _ { false })
}

fn explain(problem: io.Error, command: Command) -> Text {
  if not is_about_link_out(problem, command) { return "{problem}" }
  "\"{problem.path}\" leads out of the pages' folder by a link, so name the file itself"
}
