// What the author is told about a release that has gone live.
import ./history { Release }
import ./names
import ./patterns { Patterns }
import ./site { Site }
import ./skipping { skips_file }

// `notes` are what the author should know, though it didn't stop the release.
pub data Summary { line: Text, notes: List<Text> }

// `lost` has the assets that were to be carried along, but had been deleted from the live tree.
pub fn Summary.of(
  site: Site,
  previous: Release,
  release: Release,
  lost: [Text],
  patterns: Patterns,
) -> Summary {
  Summary {
    line: counts_line(previous, release, lost),
    notes: plain_copy_notes(site, previous, release)
      + still_carried_notes(release, Set.of(lost), patterns.skipped)
      + lost.map(name => "{name}: isn't carried along, as it was deleted from the live tree"),
  }
}

fn counts_line(previous: Release, release: Release, lost: [Text]) -> Text {
  assets = release.own.count((_, entry) => entry.role == :stamped)
  others = release.own.count((_, entry) => entry.role == :fixed)
  carried = release.served.size - release.own.size - lost.size
  verb = if release.own != previous.own { "released" } else { "unchanged" }
  "{verb}: {assets.with_noun("asset", "assets")}, {others.with_noun("other file", "other files")}, "
    + "{carried} carried along"
}

// A browser may remember an old plain copy, so the author hears of each that's new or has changed.
fn plain_copy_notes(site: Site, previous: Release, release: Release) -> List<Text> {
  release.own.filter_map((path, entry) => {
    if entry.role != :plain_copy or previous.own.get(path) == entry { return none }
    user = try site.mentioned_by.get(names.file_name(path))
    "{path}: is also published without a checksum, as {user} mentions it"
  })
}

// Visitors may still need a released asset, so skipping it can't take it off the live site at once.
// The author hears of that for as long as it's there.
fn still_carried_notes(release: Release, lost: Set<Text>, skipped: [Text]) -> List<Text> {
  release.served.filter_map((name, entry) => {
    if release.own.has(name) or lost.has(name) { return none }
    path = if entry.role == :stamped { try names.unstamped(name) } else { name }
    if not skips_file(skipped, path) { return none }
    "{name}: is skipped, but is still carried along for visitors who have an earlier page. "
      + "To withdraw it now, delete it from the live tree"
  })
}
