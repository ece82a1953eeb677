// Saves a plan as a folder. The folder is replaced whole, so that a radio's settings from an
// earlier plan can never be left among those of a later one.
import file_trees
import io
import json
import system
import ./coverage_map
import ./factory { Factory }
import ./handover_sheet
import ./plan { Plan, Settings }
import ./problems { Problem }
import ./report

const report_name = "report.txt"
const map_name = "coverage.svg"
const handovers_name = "handovers.csv"
pub const radios_name = "radios"

pub data File { name: Text, contents: Text }

// Why a folder that has something in it isn't taken for an earlier plan.
pub type Refusal = foreign_file(name: Text) | no_report

pub fn Refusal.reason(self) -> Text {
  match self {
    :foreign_file(name) => "{name} in it isn't part of a plan"
    :no_report => "it has no {report_name}"
  }
}

// The files are the report, the map, the handovers and each radio's settings, if the plan has any.
pub spec fn hold_plan(files: [File], factory: Factory, made: Plan, found: [Problem]) -> Bool {
  all = made.settings else []
  files.size == 3 + all.size
    and files[0].name == "report.txt"
    and files[0].contents == report.full_report(factory, made, found)
    and files[1].name == "coverage.svg"
    and files[1].contents == coverage_map.draw(factory, made)
    and files[2].name == "handovers.csv"
    and files[2].contents == handover_sheet.write(factory, made.trips)
    and every cell, settings in all {
      files[3 + cell].name == "radios/{settings.radio}.json"
        and files[3 + cell].contents == "{json.pretty(json.encode(settings))}\n"
    }
}

pub fn files_of(factory: Factory, made: Plan, found: [Problem]) -> List<File> {
  claim hold_plan(result, factory, made, found)

  var files: List<File> = [
    File { name: report_name, contents: report.full_report(factory, made, found) },
    File { name: map_name, contents: coverage_map.draw(factory, made) },
    File { name: handovers_name, contents: handover_sheet.write(factory, made.trips) },
  ]
  if made.settings is some(all) {
    for settings in all {
      contents = "{json.pretty(json.encode(settings))}\n"
      files.push(File { name: "{radios_name}/{settings.radio}.json", contents })
    }
  }

  files
}

pub fn save(folder: Path, files: [File]) {
  // Nothing is replaced unless the folder was found to be missing, empty or an earlier plan.
  claim before file_trees.save_tree_with(replaced, _, _) {
    last find_refusal(replaced) returned none
  }

  // Nor is anything changed in any other way.
  claim never uses files except [
    files.read,
    file_trees.save_tree_with,
    file_trees.TreeWriter.add_file,
  ]

  claim if succeeds { file_trees.TreeWriter.add_file.calls.size == files.size }
  claim before file_trees.TreeWriter.add_file(_, name) {
    any file in files { file.name == name }
  }

  if find_refusal(folder) is some(refusal) { fail refusal }
  options = system.TreeOptions {
    max_total_bytes: Size.largest(),
    mode: 0o666,
    replace_target: true,
  }

  file_trees.save_tree_with(folder, options, tree => {
    for file in files { tree.add_file(file.name, fill: add => add(file.contents)) }
  })
}

fn find_refusal(folder: Path) -> Refusal? {
  entries = io.list(folder) catch io.Error { reason: :missing, .. } { return none }
  for entry in entries {
    if entry.name == radios_name and entry.stat.kind is :folder {
      if find_foreign_settings("{folder}/{radios_name}") is some(name) {
        return :foreign_file("{radios_name}/{name}")
      }
    } else if entry.stat.kind is not :file or not is_from_a_plan(folder, entry.name) {
      return :foreign_file(entry.name)
    }
  }

  has_report = entries.any(entry => entry.name == report_name)
  if entries.is_empty() or has_report { none } else { :no_report }
}

// Anyone's files might have a plan's names, so this goes by what's in them too.
fn is_from_a_plan(folder: Path, name: Str) -> Bool {
  path: Path = "{folder}/{name}"
  (name == report_name and report.is_report(io.read(path)))
    or (name == map_name and coverage_map.is_map(io.read(path)))
    or (name == handovers_name and handover_sheet.is_sheet(io.read(path)))
}

fn find_foreign_settings(folder: Path) -> Text? {
  for entry in io.list(folder) {
    if entry.stat.kind is not :file { return entry.name }
    if settings_in(entry.name, io.read("{folder}/{entry.name}")) is none { return entry.name }
  }

  none
}

// Returns none unless a file holds the settings of the radio that it's named for.
pub fn settings_in(name: Str, contents: [u8]) -> Settings? {
  settings = json.decode_strict<Settings>(contents) catch _ { return none }
  if name == "{settings.radio}.json" { settings } else { none }
}
