// Finds the cases in a tree.
import cores
import io
import tasks
import ./survey

// A folder whose names take longer than this to read is taken to have hung.
const time_for_folder = 1m

pub const empty_source = "SOURCE is empty, so its disk may not be mounted"

// What listings have shown a name to be. One that couldn't be opened may be a branch or a loose
// file.
pub type Role = case | branch | unknown

pub data Listing {
  // Everything at the cases' depth, and each loose file or link above it.
  cases: List<Text> = [],

  // The folders above the cases, such as one for each year. Each comes before those inside it.
  branches: List<Text> = [],

  // The branches that had no names in them at all.
  empty_branches: List<Text> = [],

  // The branches whose cases couldn't be listed.
  unreadable: Map<Text, io.Error> = Map(),

  // Whether the top of the tree had no names in it at all.
  is_empty: Bool = false,
}

// Fails only if the top of the tree can't be listed.
pub fn of(tree: io.Folder, depth: Int) -> Listing {
  // Every call on the tree has a time limit.
  claim never uses files except [names_in]

  var names = names_in(tree, ""), level = 1
  var listing = Listing { is_empty: names.is_empty() }
  while level < depth and not names.is_empty() {
    var below = List<Text>()
    for name in names {
      below.append(listing.enter(tree, name)) catch e { listing.unreadable[name] = e }
    }

    names = below
    level += 1
  }

  // These aren't looked up, so that a case on a disk that has hung doesn't stop the listing.
  listing.cases.append(names)
  listing
}

// Adds something that's above the cases' depth, and returns the paths of what it holds.
fn Listing.enter(edit self, tree: io.Folder, name: Str) -> List<Text> {
  // No name is passed over, whatever has become of it.
  claim if succeeds { @cases.has(name) or @branches.has(name) }

  children = names_in(tree, name) catch e {
    if not survey.is_dead_end(e) { fail e }

    // It's a loose file or link, or it has just moved away. That's visited too, so that another
    // listing follows and finds where it went.
    @cases.push(name)
    return []
  }

  @branches.push(name)
  if children.is_empty() { @empty_branches.push(name) }
  children.map(child => "{name}/{child}")
}

// Fails with :busy if the folder has hung.
fn names_in(tree: io.Folder, folder: Str) -> List<Text> {
  tasks.limit_waits(
    time_for_folder,
    () => cores.without_blocking(() => tree.list_names(folder)),
  ) catch cores.Interrupted(_) {
    fail tree.error(folder, if tasks.is_canceled() { :canceled } else { :busy })
  }
}
