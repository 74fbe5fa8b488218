// Lists the files in the author's folder, and tells which of them are secrets.
import file_details
import io
import ./names { is_version_control }
import ./problems { Problem, stopped }
import ./skipping { is_skipped, skips_entry, skips_folder }

// `private_top` is the topmost private folder that the file is in, or else its own path if it's
// private itself.
pub data Listed { entry: io.Entry, private_top: Text? }

// Version control's files, what's skipped and empty folders are left out. A private folder that we
// can't look into is listed in place of its files.
pub fn list_files(site: io.Folder, skipped: [Text]) -> List<Listed> {
  claim if succeeds {
    every file in result { not is_skipped(skipped, file.entry.name) }
  }

  var unread = Map<Text, io.Error>()
  entries = site.walk(
    enter: path => not is_version_control(path) and not skips_folder(skipped, path),
    on_failure: (path, error) => unread[path] = error,
  )

  is_private_by_habit = is_closed(site)
  var files = List<Listed>(), private_tops = Map<Text, Text>()
  for entry in entries {
    path = entry.name
    if is_version_control(path) or skips_entry(skipped, entry) { continue }

    // The entries are sorted, so a folder comes before what's in it.
    if names.folder_of(path) is some(parent) and private_tops.get(parent) is some(top) {
      private_tops[path] = top
    } else if not is_private_by_habit and is_private(site, path) {
      private_tops[path] = path
    }

    if unread.get(path) is some(error) and not private_tops.has(path) { fail error }
    if entry.stat.kind != :folder or unread.has(path) {
      files.push(Listed { entry, private_top: private_tops.get(path) })
    }
  }

  files
}

const group_or_others_may_read = 0o044
const group_or_others_may_enter = 0o011

fn is_private(site: io.Folder, path: Str) -> Bool {
  (mode_of(site, path) & group_or_others_may_read) == 0
}

// Whoever may enter a folder can open its files by name, even if they can't list it.
fn is_closed(site: io.Folder) -> Bool {
  (mode_of(site, "") & (group_or_others_may_read | group_or_others_may_enter)) == 0
}

fn mode_of(site: io.Folder, path: Str) -> Int {
  details = file_details.metadata_in(site, path) else fail stopped(site.name, :changed)
  details.mode
}

fn is_env_file(path: Str) -> Bool {
  name = names.file_name(path)
  name == ".env" or name.starts_with(".env.")
}

pub fn Listed.is_secret(self) -> Bool { @private_top is not none or is_env_file(@entry.name) }

// Names each .env, and the topmost of what's private, once.
pub fn secrets_in(files: [Listed]) -> List<Problem> {
  claim result.is_empty() == every file in files { not file.is_secret() }

  var reasons = Map<Text, problems.Reason>()
  for done, file in files {
    invariant reasons.is_empty() == every seen in files[..done] { not seen.is_secret() }

    if file.private_top is some(top) { reasons[top] = :private }
    if is_env_file(file.entry.name) { reasons[file.entry.name] = :env_file }
  }

  reasons.map((path, reason) => Problem { path, reason })
}
