// Saves shadows as files, and peels those just as the command does.
import system { FakeDisk }
import ./gathering { Proposal }
import ./geometry { Frame }
import ./models/plain_casting { Shadow }
import ./plan { Plan }
import ./samples
import ./sources { Given }
import ./view { View }

// The shadows aren't all of one picture.
pub data Contradiction {}

// The files' checksums are good, whatever the sums are.
pub fn restore(frame: Frame, shadows: [Shadow]) -> View {
  // The command needs a file, so only the plan can say what no shadows reveal.
  if shadows.is_empty() {
    plan = Plan(frame, [])
    return View.blank(plan.grid, plan.known)
  }

  var disk = FakeDisk.new(), files = List<Given>()
  for index, file in samples.files_for(frame, shadows) {
    disk.files["{index}"] = file
    files.push(Given { name: "{index}", path: "./{index}" })
  }

  with Fs, Disk, FileInfo, FileControl = take disk {
    proposal = Proposal(files)
    proposal.verify() catch gathering.Refusal(refusal) {
      expect refusal.message == "these files are damaged: no picture casts all of their shadows"
      fail Contradiction {}
    }

    proposal.view
  }
}
