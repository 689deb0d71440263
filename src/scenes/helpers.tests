// What the tests in this folder share. They run the real main on a simulated machine, and each file
// has one subject.
import server/scenarios { CommandResult, main_host, read_file_bytes, run_command }
import ../geometry { Direction, Frame }
import ../main
import ../photo
import ../placing { Rectangle }
import ../png_reading
import ../samples
import ../treasure_map
import ../view { View }

pub const three_of_four = "--shadows 4 --need 3"
pub const small = "--width 24 --height 32 --shadows 4 --need 3"

pub fn with_tool(scene: fn()) { scenarios.run(main.main, autostart: false, scene) }

// Any three of hunt/01.shadow to hunt/04.shadow are enough.
pub fn with_puzzle(scene: fn()) {
  with_tool(() => {
    expect run_command("make hunt {small} --seed 7").exit_code == 0
    scene()
  })
}

// The whole of `with_puzzle`'s picture, without going through its shadows.
pub fn true_view() -> View {
  samples.whole_view(treasure_map.draw(Frame { width: 24, height: 32 }, 7))
}

pub fn failure(exit_code: Int, message: Str) -> CommandResult {
  CommandResult { exit_code, stderr: "shadows: {message}\n" }
}

// `make` refuses these options with this in its message, and creates nothing.
pub fn expect_refusal(options: Str, message: Str) {
  refused = run_command("make hunt {options}")
  expect refused.exit_code == 2 and refused.stdout == "" and refused.stderr.contains(message)
  expect not main_host().edit_disk(disk => disk.folders.has("hunt"))
}

pub fn contents(path: Str) -> List<u8> { read_file_bytes(path) else panic("{path} is missing") }

// Every file and folder below this one, by its path.
pub fn entries_of(folder: Str) -> List<Text> {
  paths = main_host().edit_disk(disk => disk.files.keys() + disk.folders.keys())
  paths.filter(path => path.starts_with("{folder}/")).sorted()
}

// The frame of the puzzle in hunt/, and the directions of its first `count` files.
pub fn read_puzzle(count: Int) -> (Frame, List<Direction>) {
  labels = List.filled_by(
    count,
    at => samples.decode(contents("hunt/{(at + 1).zero_pad(2)}.shadow")).label,
  )
  (labels[0].puzzle.frame, labels.map(label => label.direction))
}

// The pixels of the PNG that these files peel to.
pub fn peeled(files: [Text]) -> photo.Photo {
  expect run_command("peel {files.join(" ")} --out peeled.png").exit_code == 0
  png_reading.decode(contents("peeled.png"))
}

// Where make said that the picture is.
pub fn place_in(made: CommandResult) -> (Int, Int) {
  [_, _, left, top] =
    made.stdout.lines()[2].words().filter_map(word => word.to_int()) else panic("no place")
  (left, top)
}

pub fn covers(area: Rectangle, x: Int, y: Int) -> Bool {
  area.left <= x < area.left + area.width and area.top <= y < area.top + area.height
}

// Calls `attempt` with 1, 2, 3 and so on, for it to pause a command before that file operation.
// Returns what each attempt gave, up to the none that says that the command ended first.
pub fn at_each_file_operation<T>(attempt: fn(Int) -> T?) -> List<T> {
  var outcomes = List<T>()
  while attempt(outcomes.size + 1) is some(outcome) { outcomes.push(outcome) }
  outcomes
}
