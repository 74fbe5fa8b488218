// What a release holds, and what has to be remembered from the releases before it.
import json { Json }
import ./names { Digest, is_asset }
import ./problems { stopped }

// - `stamped`: an asset under its checksum name.
// - `plain_copy`: an asset under its own name.
// - `fixed`: a page, or any other file that isn't an asset.
pub type Role = stamped | plain_copy | fixed

pub data Entry { role: Role, digest: Digest }

// The files in a tree, by their paths.
pub type Files = Map<Text, Entry>

// - `own`: the files that were made from the site.
// - `served`: those, and the assets that are carried along from before the assets last changed.
// - `published`: every checksum name that any release has had.
pub type Release {
  pub readonly own: Files,
  pub readonly served: Files,
  pub readonly published: Map<Text, Digest>,
}
  // Whatever is served under a published name has the bytes that it was published with.
  claim every name, entry in @served {
    if @published.get(name) is some(digest) {
      digest == entry.digest
    } else {
      entry.role != :stamped
    }
  }
  claim every name, entry in @own { @served.get(name) == entry }

pub Release is Json { is_saved = true }

// What comes before the first release.
pub fn Release.empty() -> Release { Release { own: Map(), served: Map(), published: Map() } }

// Returns the release that follows this one, for a site that comes out as `own`.
pub fn Release.next(self, own: Files) -> Release {
  // No published name is forgotten, or given other bytes.
  claim if succeeds {
    every name, digest in @published { result.published.get(name) == digest }
  }

  claim if succeeds { result.own == own }

  // A visitor who has one of this release's pages can still get each asset that it names.
  claim if succeeds {
    every name, entry in @own {
      if entry.role == :stamped { result.served.get(name)?.digest == entry.digest }
    }
  }

  // Running it again with the same site doesn't push the carried assets out.
  claim if own == @own { succeeds and result.served == @served }

  // If no asset changes, none is taken from visitors, unless a file or a folder needs its place.
  spec is_same = has_assets_of(own, @own) and has_assets_of(@own, own)
  claim if succeeds and is_same {
    every name, entry in @served {
      if entry.role != :fixed or is_asset(name) {
        result.served.get(name)?.digest == entry.digest or any path, _ in own {
          path == name or is_inside(path, name) or is_inside(name, path)
        }
      }
    }
  }

  // Otherwise nothing older than this release is carried.
  claim if succeeds and not is_same {
    every name, _ in result.served { own.has(name) or @own.has(name) }
  }

  // It's refused only for reusing a name.
  claim fails == any name, entry in own {
    @published.get(name) is some(digest) and digest != entry.digest
  }

  if own == @own { return self }

  earlier = if has_same_assets(own, @own) { giving_way(@served, own) } else { @own }
  Release { own, served: with_carried(own, earlier), published: with_names_of(own, @published) }
}

spec fn has_assets_of(files: Files, other: Files) -> Bool {
  every name, entry in other {
    if holds_asset(name, entry) {
      files.get(name) is some(same) and holds_asset(name, same) and same.digest == entry.digest
    }
  }
}

spec fn is_inside(path: Str, folder: Str) -> Bool {
  path.starts_with(folder) and path.get(folder.size) == '/'
}

// An older version may have recorded a kind of asset that it didn't know as fixed.
fn holds_asset(name: Str, entry: Entry) -> Bool { entry.role != :fixed or is_asset(name) }

fn has_same_assets(a: Files, b: Files) -> Bool {
  claim result == (has_assets_of(a, b) and has_assets_of(b, a))

  assets_in(a) == assets_in(b)
}

fn assets_in(files: Files) -> Map<Text, Digest> {
  claim every name, entry in files {
    if holds_asset(name, entry) { result.get(name) == entry.digest }
  }

  claim every name, _ in result { files.get(name) is some(entry) and holds_asset(name, entry) }

  var assets = Map<Text, Digest>()
  for name, entry in files {
    if holds_asset(name, entry) { assets[name] = entry.digest }
  }

  assets
}

// Leaves out each file that's where `own` has a folder, or is in a folder where `own` has a file.
fn giving_way(take files: Files, own: Files) -> Files {
  claim every name, entry in result { (old files).get(name) == entry }
  claim every name, _ in old files {
    result.has(name) or any path, _ in own { is_inside(path, name) or is_inside(name, path) }
  }

  var folders = Set<Text>()
  for path, _ in own {
    invariant every folder in folders {
      any inner, _ in own { is_inside(inner, folder) }
    }

    folders.extend(folders_above(path))
  }

  files.retain((name, _) => {
    not folders.has(name) and not folders_above(name).any(folder => own.has(folder))
  })

  files
}

fn folders_above(path: Str) -> List<Text> {
  claim every folder in result { is_inside(path, folder) }

  var folders = List<Text>()
  for at, byte in path.bytes {
    if byte == '/' { folders.push(path[..at]) }
  }

  folders
}

fn with_names_of(own: Files, earlier: Map<Text, Digest>) -> Map<Text, Digest> {
  claim fails
    == any name, entry in own { earlier.get(name) is some(digest) and digest != entry.digest }
  claim if succeeds {
    every name, digest in earlier { result.get(name) == digest }
  }

  claim if succeeds {
    every name, entry in own {
      if entry.role == :stamped { result.has(name) }
    }
  }

  claim if succeeds {
    every name, digest in result {
      earlier.get(name) == digest or own.get(name)?.digest == digest
    }
  }

  var published = copy earlier
  for name, entry in own {
    if earlier.get(name) is some(digest) and digest != entry.digest {
      fail stopped(name, :name_reused)
    }

    if entry.role == :stamped { published[name] = entry.digest }
  }

  published
}

fn with_carried(own: Files, previous: Files) -> Files {
  claim every name, entry in own { result.get(name) == entry }
  claim every name, entry in previous {
    if entry.role != :fixed or is_asset(name) { result.has(name) }
  }

  claim every name, entry in result {
    own.has(name) or (previous.get(name) == entry and (entry.role != :fixed or is_asset(name)))
  }

  var served = copy own
  for name, entry in previous {
    if holds_asset(name, entry) and not own.has(name) { served[name] = entry }
  }

  served
}
