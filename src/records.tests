// Makes up a researcher's files, and runs the real main on them, on a simulated machine.
import server/scenarios { CommandResult, run_command }
import ./main { with_files }

// Each file is its rows without the header, with spaces or line breaks between them.
pub data Records {
  balloon: Text,
  ground: Text,
  weights: Text,
  prior: Text? = none,
  site: Text = "--latitude 50 --longitude 8 --altitude 0",
}

// Returns the contents of each file, by the name that `arguments` gives it.
pub fn Records.files(self) -> Map<Text, List<u8>> {
  var files = Map<Text, List<u8>>()
  files["b"] = csv_file("ascent,time,altitude_m,latitude,longitude,temperature_c", @balloon)
  files["g"] = csv_file("time,height_m,temperature_c", @ground)
  files["w"] = csv_file("height_m,source_height_m,weight", @weights)
  if @prior is some(rows) { files["p"] = csv_file("time,height_m,temperature_c", rows) }
  files
}

fn csv_file(header: Str, rows: Str) -> List<u8> {
  concat([header, "\n", rows.words().list().join("\n")])
}

pub fn Records.arguments(self) -> Text {
  "b g w {@site}" + if @prior is none { "" } else { " --prior p" }
}

pub fn run_on(files: Map<Text, List<u8>>, arguments: Str) -> CommandResult {
  var outcome = CommandResult {}
  with_files(files, () => outcome = run_command(arguments))
  outcome
}

pub fn Records.run(self, options: Str = "") -> CommandResult {
  run_on(@files(), "{@arguments()} {options}")
}

// Returns the rows of `--csv layers`, without the header.
pub fn Records.layer_rows(self, options: Str = "") -> List<Text> {
  @run("--csv layers {options}").stdout.lines()[1..].map(line => "{line}")
}

// A drifting balloon with one layer, which bursts below the instrument's highest height.
pub const sample = Records {
  balloon: """
    a,2026-01-15T12:00:00Z,50,-34,151,10
    a,2026-01-15T12:00:20Z,150,-34,151,8
    a,2026-01-15T12:00:40Z,250,-34.001,151,14
    a,2026-01-15T12:01:00Z,350,-34.002,151,12
    """,
  ground: """
    2026-01-15T12:00:30Z,0,10.5
    2026-01-15T12:00:30Z,100,10
    2026-01-15T12:00:30Z,200,11.75
    2026-01-15T12:00:30Z,300,11
    2026-01-15T12:00:30Z,400,10
    """,
  weights: "0,0,1 100,0,1 100,100,2 100,200,1 200,100,1 200,200,2 200,300,1 300,300,1 300,400,1 400,400,1",
  site: "--latitude -34 --longitude 151 --altitude 50",
}

// The rest makes rows for the default site. Times are in seconds from a midnight.
pub const day = 86_400

fn after_midnight(seconds: Int) -> Moment { Moment.from_seconds(1_767_225_600 + seconds) }

// Returns the rows of a balloon that goes straight up. Each point has its seconds from the start,
// its altitude and its temperature, as in "0,5,4 10,50,6".
pub fn ascent_rows(name: Str, start: Int, points: Str) -> Text {
  var rows = ""
  for point in points.words() {
    cells = point.split(',').list()
    seconds = cells[0].to_int() else panic("that's a number")
    rows += "{name},{after_midnight(start + seconds)},{cells[1]},50,8,{cells[2]}\n"
  }

  rows
}

// Returns an ascent's points for temperatures that are 100 m and 20 s apart, as in "10,9.5,9".
pub fn every_100_m(temperatures: Str) -> Text {
  cells = temperatures.split(',').list()
  List.filled_by(cells.size, i => "{20 * i},{100 * i},{cells[i]}").join(" ")
}

// Returns the rows of a scan or a prior. Each point has its height and its temperature, as in
// "0,8 400,4".
pub fn profile_rows(seconds: Int, points: Str) -> Text {
  points.words().map(point => "{after_midnight(seconds)},{point}\n").join("")
}

// The same, for temperatures that are 100 m apart.
pub fn scan_rows(seconds: Int, temperatures: Str) -> Text {
  cells = temperatures.split(',').list()
  profile_rows(seconds, List.filled_by(cells.size, i => "{100 * i},{cells[i]}").join(" "))
}

// Returns the weights of so many heights, 100 m apart, that each weigh only themselves.
pub fn own_weights(count: Int, weight: Str = "1") -> Text {
  List.filled_by(count, i => "{100 * i},{100 * i},{weight}").join(" ")
}

// One ascent through air with these temperatures, and an instrument that doesn't blur it.
pub fn unblurred(air: Str, ground: Str, weight: Str = "1") -> Records {
  Records {
    balloon: ascent_rows("a", 0, every_100_m(air)),
    ground,
    weights: own_weights(air.split(',').count(), weight),
  }
}

// Air that warms by 0.8 degrees from 200 to 400 m.
pub const gentle_layer = "10,9,8,8.4,8.8,8,7"

// Each of these is a verdict with its reason, as a row has them.
pub const hidden = "not_assessed,hidden by --min-ground-rise"
pub const confused = "not_assessed,confused with a layer in the prior"
pub const near_excluded = "not_assessed,nearby heights were excluded"
