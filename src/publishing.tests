import sockets { FakeSignals }
import system { FakeDisk }
import ./directions
import ./samples { noise }

with Fs, Disk, FileInfo, FileControl = FakeDisk.new(), Signals = FakeSignals.new()

test "a shadow that arrives after the folder was found empty is kept, and the drafts aren't" {
  picture = noise(24, 32, 1)
  index = each(0..4)
  io.make_folders("hunt")
  io.save(shadow_path("hunt", index), "hard won")
  expect publish("hunt", picture, directions.choose(picture.frame, 4, 3)) fails io.Error {
    reason: :exists,
    ..,
  }

  expect io.read_text(shadow_path("hunt", index)) == "hard won"
  expect io.list_names("hunt") == List.filled_by(index + 1, at => name_of(at))
}
