// Reads back what a run left on the simulated machine. A plan is expected in "out".
import json
import server/scenarios { CommandResult, main_host, read_file, run_command }
import ../factory { Identity }
import ../plan { Settings }

pub fn settings_of(name: Str) -> Text? {
  read_file("out/radios/{name}.json").map(text => text.replace(" ", "").replace("\n", ""))
}

// The identities in the files of the radios with these one-letter names.
pub fn identities_of(names: Str) -> List<Identity?> {
  names.char_list().map(name => {
    contents = try read_file("out/radios/{name}.json")
    json.decode<Settings>(contents).identity
  })
}

// The names on the list in a radio's file, one after another.
pub fn listed_by(name: Str) -> Text {
  contents = read_file("out/radios/{name}.json") else panic("the plan has settings")
  json.decode<Settings>(contents).neighbors.map(listed => listed.radio).join("")
}

pub fn sheet_rows() -> List<Text> {
  sheet = read_file("out/handovers.csv") else panic("the plan has a spreadsheet")
  sheet.lines()[1..].map(row => "{row}")
}

pub fn expect_row(name: Str, end: Str) {
  text = read_file("out/report.txt") else panic("the plan has a report")
  expect text.lines().any(line => line.starts_with("{name}  ") and line.ends_with("  {end}"))
}

pub fn all_files() -> Map<Text, List<u8>> { main_host().edit_disk(disk => disk.files) }

// The command ends with 2 and this message, and writes nothing.
pub fn expect_refusal(command: Str, message: Str) {
  earlier = all_files()
  expect run_command(command) == CommandResult { exit_code: 2, stderr: "cellplan: {message}\n" }
  expect all_files() == earlier
}
