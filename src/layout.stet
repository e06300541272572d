// What a name in the typists' tree, or in its copy, stands for.
//
// A name is a path from the top of the tree, which is itself ".". The case folders are all at one
// depth. A folder above them, such as one for each year, is a *branch*. A file or a link that's
// outside any case folder is a case of its own.

// How far below the top of a tree its case folders are.
pub type Depth = Int where it >= 1

pub type Level = above_cases | at_cases | inside_case

// This isn't for ".", which is at no level.
pub fn level_of(name: Str, depth: Depth) -> Level {
  level = name.count("/") + 1
  if level < depth { :above_cases } else if level == depth { :at_cases } else { :inside_case }
}

pub fn is_branch(name: Str, depth: Depth, is_folder: Bool) -> Bool {
  is_folder and level_of(name, depth) is :above_cases
}

// Everything counts as below ".".
pub fn is_below(name: Str, folder: Str) -> Bool {
  claim result == (folder == "." or name.starts_with("{folder}/"))

  folder == "." or (name.starts_with(folder) and name.get(folder.size) == '/')
}

pub fn is_within(name: Str, top: Str) -> Bool { name == top or is_below(name, top) }

// The name that someone means by a path such as A/ or ./A.
pub fn parse_name(typed: Str) -> Text? {
  parts = typed.split('/').filter(part => part != "" and part != ".")
  if typed == "" or typed.starts_with("/") or parts.has("..") { return none }
  if parts.is_empty() { "." } else { parts.join("/") }
}
