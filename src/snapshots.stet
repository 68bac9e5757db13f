// The snapshots that readers still need. The latest state is always one of them.
must not panic

import ./entries { Version, latest }

pub type Snapshots { versions: List<Version> }
  claim @versions.is_sorted()

pub fn Snapshots.new(versions: [Version]) -> Snapshots {
  claim every version: Version {
    result.retains(version) == (versions.has(version) or version == latest)
  }

  Snapshots { versions: versions.sorted() }
}

pub fn Snapshots.retains(self, version: Version) -> Bool {
  version == latest or @versions.has(version)
}

// Returns the oldest snapshot that's new enough to read this version.
pub fn Snapshots.first_reader(self, version: Version) -> Version {
  claim @retains(result) and result >= version
  claim every other: Version {
    if @retains(other) and other >= version { other >= result }
  }

  at = @versions.partition_point(snapshot => snapshot < version)
  if at < @versions.size { @versions[at] } else { latest }
}

test "a snapshot reads its own version, whatever order they're given in" {
  snapshots = Snapshots([9, 4, 4])
  expect [0, 4, 5, 9].map(version => snapshots.first_reader(u64(version))) == [4, 4, 9, 9]
  expect snapshots.first_reader(each(10, latest)) == latest
  expect Snapshots([]).first_reader(0) == latest
}
