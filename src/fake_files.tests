// Sets up files and links on a test's fake disk.
import file_details
import system { FakeDisk }

with Fs, Disk, FileInfo, FileControl = FakeDisk.new()

pub fn add_files(paths: [Str]) {
  for path in paths { Fs.files[path] = [] }
}

pub fn link(at: Str, target: Str) {
  file_details.make_symlink(system.any_path(target), system.any_path(at))
}

// Gives each input's path along with its name, as if the user had typed that.
pub fn named(inputs: [Str]) -> List<(Path, Text)> {
  inputs.map(input => (system.any_path(input), Text(input)))
}
