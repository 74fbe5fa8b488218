// The output folder. A release is drafted in a spare folder there, and then changes places with
// `current` in one system call, so its tree, its name map and its record all appear together.
import file_details
import io
import json
import sha256 { Sha256 }
import ./history { Release }
import ./names { Digest }
import ./problems { stopped }
import ./site { digest_file }

const current = "current"

// After a swap this holds the release before, which stays until the next draft, since a request
// may be on its way into it.
const spare = ".sitestamp-spare"

// What a release's folder holds. Only the tree is for the web server.
const tree = "site"
const map_file = "names.json"
const record_file = "release.json"

// Other runs wait until this is dropped.
pub type Output { folder: io.Folder, lock: io.Lock }

pub fn Output.open(path: Path) -> Output {
  claim if succeeds { io.Folder.lock(shared: false) returned _ }
  claim if succeeds {
    after io.Folder.lock(_, _, _) returned _ { io.Folder.sync returned _ }
  }

  folder = io.Folder.open_or_create(path)
  lock = folder.lock()

  // A run may have been killed just after its swap. If a power cut could still undo that, emptying
  // the spare folder would empty the live one.
  folder.sync()
  Output { folder, lock }
}

// Returns none if nothing has been published here.
pub fn Output.live_release(self) -> Release? {
  // A record that's missing or damaged is never taken for a fresh start.
  claim if succeeds and result is none { io.Folder.exists(path: current) returned false }
  claim if succeeds and result is some(release) {
    any io.Folder.read(_, path, _) returned saved {
      path == "{current}/{record_file}"
        and json.decode_saved<Release>(saved) returns decoded
        and decoded == release
    }
  }

  if not @folder.exists(current) { return none }

  path = "{current}/{record_file}"
  json.decode_saved<Release>(@folder.read(path)) catch json.Error(e) {
    fail stopped(@folder.name_of(path), :bad_record("{e}"))
  }
}

// Reads the file itself, since someone may have edited it. Returns none if no file has that name.
pub fn Output.live_digest(self, name: Str) -> Digest? {
  file = @folder.open(live(name)) catch io.Error {
    reason: :missing | :is_folder | :not_folder,
    ..,
  } {
    return none
  }

  digest_file(file)
}

fn live(name: Str) -> Text { "{current}/{tree}/{name}" }
fn drafted(name: Str) -> Text { "{spare}/{tree}/{name}" }

pub spec fn is_in_draft(path: Str) -> Bool { path == spare or path.starts_with("{spare}/") }

// Starts a draft that has everything but the tree's files.
pub fn Output.begin_draft(self, release: Release, name_map: Map<Text, Text>) {
  claim if succeeds {
    any Output.create(_, path, bytes) returned _ {
      path == "{spare}/{record_file}" and bytes == "{json.encode(release)}\n".bytes
    }
  }

  @folder.remove_tree(spare, durable: false)
  @folder.make_folders("{spare}/{tree}", durable: false)

  var made = Set<Text>()
  for name, _ in release.served {
    if names.folder_of(name) is some(parent) and not made.has(parent) {
      @folder.make_folders(drafted(parent), durable: false)
      made.add(parent)
    }
  }

  @create("{spare}/{map_file}", "{json.pretty(json.encode(name_map))}\n")
  @create("{spare}/{record_file}", "{json.encode(release)}\n")
}

pub fn Output.add_bytes(self, name: Str, bytes: [u8]) {
  claim if succeeds {
    any Output.create(_, path, written) returned _ { path == drafted(name) and written == bytes }
  }

  @create(drafted(name), bytes)
}

// What's copied is hashed again, so a file that has changed can't go out under its old checksum.
pub fn Output.add_copy(self, name: Str, source: io.File, digest: Digest) {
  claim if succeeds { last names.digest_of returned copied and copied == digest }
  claim if succeeds { io.Folder.create_new(path: drafted(name)) returned _ }

  file = @folder.create_new(drafted(name), replacing: none)
  var hash = Sha256.new()
  source.read_with(chunk => {
    hash.add(chunk)
    file.add(chunk)
  })

  file.close()
  if names.digest_of(hash.digest()) != digest { fail stopped(source.name, :changed) }
}

// A hard link takes no space and keeps the file's time, from which servers make their ETags. Some
// disks have no links, and Linux may refuse one to a colleague's file.
pub fn Output.add_live_file(self, name: Str, digest: Digest) {
  claim if succeeds {
    file_details.make_hard_link_in(from: live(name), at: drafted(name)) returned _
      or Output.add_copy(name: name, digest: digest) returned _
  }

  file_details.make_hard_link_in(@folder, live(name), drafted(name)) catch e {
    if e.reason is not :unsupported | :denied { fail e }
    @add_copy(name, @folder.open(live(name)), digest)
  }
}

fn Output.create(self, path: Str, bytes: [u8]) {
  claim if succeeds {
    io.Folder.create_new(path: path) returned _ and io.File.close returned _
  }

  claim if succeeds {
    io.File.add(data: bytes) returned _ and io.File.add.calls.size == 1
  }

  file = @folder.create_new(path, replacing: none)
  file.add(bytes)
  file.close()
}

pub fn Output.sync_draft(self) {
  claim if succeeds {
    io.Folder.sync_tree(path: spare) returned _ and io.Folder.sync returned _
  }

  @folder.sync_tree(spare)
  @folder.sync()
}

// The new release is live, but a power cut could bring the old one back.
pub data NotDurable { cause: io.Error }

pub fn Output.go_live(self) {
  // It returns only once the draft is live, and that has been synced too.
  claim if succeeds {
    io.Folder.swap(from: spare, to: current) returned true
      or io.Folder.rename_new(from: spare, to: current) returned _
  }

  claim if succeeds {
    after io.Folder.swap(_, _, _, _) returned _ { io.Folder.sync returned _ }
  }

  claim if succeeds {
    after io.Folder.rename_new(_, _, _, _, _) returned _ { io.Folder.sync returned _ }
  }

  if not @folder.exists(current) {
    @folder.rename_new(spare, current, durable: false)
  } else if not @folder.swap(spare, current, durable: false) {
    fail stopped(@folder.name, :cannot_swap)
  }

  @folder.sync() catch cause { fail NotDurable { cause } }
}
