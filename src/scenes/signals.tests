// Stopping `make` or `peel --out` with a signal, before each of its file operations in turn.
import sim
import unix
import server/scenarios { read_file_bytes, run_command, start_command, write_file }
import ../geometry { Frame }
import ../png_reading
import ./helpers { at_each_file_operation, contents, entries_of, small, with_puzzle, with_tool }

// Runs a command. Just before the given file operation, this calls `meanwhile` and sends a signal.
// Returns what that call did, or none if the command had ended by then.
fn interrupt<R: Owned>(
  command: Str,
  operation: Int,
  kind: unix.SignalKind,
  meanwhile: concurrent fn() -> R,
) -> R? {
  process = start_command(command)
  (exit_code, done) = sim.pause_at_file_operation(
    operation,
    1m,
    () => process.wait_for_exit(3s),
    _ => {
      outcome = meanwhile()
      process.signal(kind)
      outcome
    },
  )

  expect exit_code == if done is none { 0 } else { Int(kind.exit_code()) }
  expect process.stderr() == ""
  done
}

test "whenever make is stopped, it leaves no shadows or all of them, and no drafts" with scenarios {
  kind: unix.SignalKind = each(:int, :term, :hup)
  with_puzzle(() => {
    stops = at_each_file_operation(operation => {
      folder = "try{operation}"
      try interrupt("make {folder} {small} --seed 7", operation, kind, () => {})
      if entries_of(folder).is_empty() {
        expect run_command("make {folder} {small} --seed 7").exit_code == 0
      }

      expect entries_of(folder) == List.filled_by(4, at => "{folder}/0{at + 1}.shadow")
      for number in 1..=4 {
        expect contents("{folder}/0{number}.shadow") == contents("hunt/0{number}.shadow")
      }

      some(operation)
    })

    expect stops.size >= 20
  })
}

// Once there's a folder of drafts, puts a file in it and beside it, where the name is free.
fn plant(folder: Str, name: Str) -> List<Text> {
  drafts = entries_of(folder).first_where(path => path.contains("/.drafts-")) else return []
  paths: List<Text> = ["{drafts}/{name}", "{folder}/{name}"]
  free = paths.filter(path => read_file_bytes(path) is none)
  for path in free { write_file(path, "mine") }
  free
}

test "whenever make is stopped, it keeps whatever else has come, even among its drafts"
    with scenarios {
  name = each("note", "01.shadow", "04.shadow")
  with_tool(() => {
    among_drafts = at_each_file_operation(operation => {
      folder = "try{operation}"
      command = "make {folder} {small} --seed 7"
      planted = try interrupt(command, operation, :int, () => plant(folder, name))
      for path in planted { expect contents(path) == "mine".bytes }
      some(planted.count(path => path.contains("/.drafts-")))
    })

    expect among_drafts.sum() > 0
  })
}

test "whenever peel is stopped, it leaves the old PNG or the new one, and no other change"
    with scenarios {
  kind: unix.SignalKind = each(:int, :term, :hup)
  earlier: List<u8>? = each(none, copy "old".bytes)
  with_puzzle(() => {
    expect run_command("peel hunt/01.shadow --out new.png").exit_code == 0
    stops = at_each_file_operation(operation => {
      folder = "try{operation}"
      (out, others) = ("{folder}/x.png", ["{folder}/.x.png", "{folder}/.x.png.saving"])
      for path in others { write_file(path, "mine") }
      if earlier is some(bytes) { write_file(out, bytes) }

      try interrupt("peel hunt/01.shadow --out {out}", operation, kind, () => {})
      expect read_file_bytes(out) == earlier or read_file_bytes(out) == contents("new.png")
      expect entries_of(folder).filter(path => path != out) == others
      for path in others { expect contents(path) == "mine".bytes }
      some(operation)
    })

    expect stops.size >= 15
  })
}

test "stopping one peel doesn't spoil another's save to the same name" with scenarios {
  with_puzzle(() => {
    stops = at_each_file_operation(operation => {
      write_file("out/x.png", "old")
      going = start_command("peel hunt/02.shadow --out out/x.png")
      stopped = start_command("peel hunt/01.shadow --out out/x.png")
      ((exit_code, _), signaled) = sim.pause_at_file_operation(
        operation,
        1m,
        () => (going.wait_for_exit(3s), stopped.wait_for_exit(3s)),
        _ => stopped.signal(:int),
      )

      try signaled
      expect exit_code == 0 and entries_of("out") == ["out/x.png"]
      expect png_reading.decode(contents("out/x.png")).frame == Frame { width: 24, height: 32 }
      some(operation)
    })

    expect stops.size >= 30
  })
}
