// The folders above a path in the tree.

// The top of the tree is "", and is its own parent.
pub fn parent_of(folder: Str) -> Str {
  if folder.cut_last('/') is (parent, some(_)) { parent } else { "" }
}

// Turns a/b/c into a, a/b and a/b/c.
pub fn with_parents(folder: Str) -> List<Text> {
  parts = folder.split('/').list()
  List.filled_by(parts.size, i => parts[..i + 1].join("/"))
}
