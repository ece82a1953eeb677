// Reads the settings of the plan in service.
import io
import ./output { radios_name }
import ./plan { Settings }

// Why a folder can't be planned from.
pub type Refusal = no_settings | not_settings(name: Text) | replaced

// The folder is named as the user gave it.
pub fn Refusal.message(self, folder: Str) -> Text {
  match self {
    :no_settings => "{folder} has no settings"
    :not_settings(name) => "{folder.trim_suffix("/")}/{radios_name}/{name} isn't the settings of the radio that it's named for"
    :replaced => "{folder} was replaced while it was being read"
  }
}

pub fn read(folder: Path) -> List<Settings> {
  path: Path = "{folder}/{radios_name}"
  radios = io.Folder.open_to_read(path) catch io.Error { reason: :missing | :not_folder, .. } {
    fail Refusal.no_settings
  }

  // Another run that replaces the folder removes its files one by one, so some could be missed.
  all = read_each(radios) catch io.Error { reason: :missing, .. } { fail Refusal.replaced }
  opened = radios.stat() else fail Refusal.replaced
  if not (io.stat(path) is some(now) and now.is_same_file(opened)) { fail Refusal.replaced }
  if all.is_empty() { fail Refusal.no_settings }
  all
}

fn read_each(radios: io.Folder) -> List<Settings> {
  radios.list().map(entry => {
    if entry.stat.kind is not :file { fail Refusal.not_settings(entry.name) }
    output.settings_in(entry.name, radios.read(entry.name))
      else fail Refusal.not_settings(entry.name)
  })
}

// Whether replacing `target` would change the plan in `folder`.
pub fn would_change(target: Path, folder: Path) -> Bool {
  {
    io.is_same_file(target, folder) or io.is_within(target, folder) or io.is_within(folder, target)
  } catch e {
    // The disk can't follow a path such as missing/../old, so that's judged by its spelling.
    if is_spelled_within(target.display(), folder.display()) { true } else { fail e }
  }
}

fn is_spelled_within(path: Str, folder: Str) -> Bool {
  (inner, outer) = (names_along(path), names_along(folder))
  path.starts_with("/") == folder.starts_with("/")
    and inner.first_items(outer.size) == outer
    and not inner[outer.size..].has("..")
}

// Leaves out each `.`, and each name that a `..` undoes.
fn names_along(path: Str) -> List<Text> {
  var names = List<Text>()
  for name in path.split('/') {
    if name == ".." and names.last() is some(last) and last != ".." {
      _ = names.pop()
    } else if name != "" and name != "." {
      names.push(name)
    }
  }

  names
}

expect is_spelled_within("x/../y", ".") and is_spelled_within("/a/x/../b//c", "/a/./b/")
expect not is_spelled_within("x/../../y", ".") and not is_spelled_within("x/../older", "old")
expect not is_spelled_within("/x/../old", "old")
