// Decides the names under which the site's files are published, plain copies included.
import ./history { Entry, Files }
import ./names
import ./naming { Named }
import ./patterns { matches_any }
import ./problems { stopped }
import ./site { Site }

pub fn own_files(files: [Named], site: Site, kept: [Text]) -> Files {
  claim if succeeds { lists_just(files, result) }

  var own: Files = Map()
  for done, file in files {
    invariant every k in 0..done { is_listed(files[k], own) }
    invariant every name, entry in own {
      entry.role != :plain_copy and has_source(files, name, entry.role)
    }

    role: history.Role = if names.is_asset(file.path) { :stamped } else { :fixed }
    if own.has(file.name) { panic("files with different paths get different names") }
    own[file.name] = Entry { role, digest: file.digest }
  }

  for done, file in files {
    invariant every name, entry in own {
      entry.role != :plain_copy or needs_plain_copy(name, site, kept)
    }

    invariant every seen in files[..done] {
      if needs_plain_copy(seen.path, site, kept) { own.get(seen.path)?.digest == seen.digest }
    }

    invariant every listed in files { is_listed(listed, own) }
    invariant every name, entry in own { has_source(files, name, entry.role) }

    if not needs_plain_copy(file.path, site, kept) { continue }

    // The site may have a file whose own name is another's checksum name.
    entry = own.get_or_insert(file.path, Entry { role: :plain_copy, digest: file.digest })
    if entry.digest != file.digest { fail stopped(file.path, :name_reused) }
  }

  own
}

// Browsers and other sites ask for these without being referred to them.
const well_known: List<Text> = ["favicon.ico", "apple-touch-icon*.png", ".well-known/*"]

fn needs_plain_copy(path: Str, site: Site, kept: [Text]) -> Bool {
  if not names.is_asset(path) { return false }
  site.mentioned_by.has(names.file_name(path))
    or matches_any(well_known, path)
    or matches_any(kept, path)
}

// What names.json holds.
pub fn name_map(files: [Named]) -> Map<Text, Text> {
  claim every file in files { result.has(file.path) == names.is_asset(file.path) }
  claim every path, name in result {
    any file in files { file.path == path and file.name == name }
  }

  var map = Map<Text, Text>()
  for file in files {
    if names.is_asset(file.path) { map[file.path] = file.name }
  }

  map
}

// Whether `own` lists each of the files, and nothing else but plain copies of them.
pub spec fn lists_just(files: [Named], own: Files) -> Bool {
  opaque

  (every file in files { is_listed(file, own) })
    and (every file in files {
      if own.get(file.path) is some(entry) and entry.role == :plain_copy {
        entry.digest == file.digest
      }
    })
    and every name, entry in own { has_source(files, name, entry.role) }
}

spec fn is_listed(file: Named, own: Files) -> Bool {
  own.get(file.name) is some(entry)
    and entry.digest == file.digest
    and entry.role == if names.is_asset(file.path) { :stamped } else { :fixed }
}

spec fn has_source(files: [Named], name: Text, role: history.Role) -> Bool {
  opaque

  any file in files {
    name == if role == :plain_copy { file.path } else { file.name }
  }
}
