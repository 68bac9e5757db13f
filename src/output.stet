// Where a merge's folder goes. OldFolder watches what's there, and Draft what will take its place.
pub data Output {
  path: Path,
  above: Path,        // The folder that it's in.
  may_replace: Bool,  // Whether the user gave --replace.
}
