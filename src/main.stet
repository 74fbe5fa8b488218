// sitestamp SITE OUT
import cli
import file_details
import io
import system
import ./history { Release }
import ./integrity
import ./naming
import ./output { NotDurable, Output, is_in_draft }
import ./patterns { Patterns }
import ./problems { Stopped }
import ./publishing
import ./site { Origin, Site }
import ./skipping { is_skipped }

// Copies the website in SITE to OUT/current/site, with a checksum in each asset's name.
data Options {
  site: cli.File,       // the folder that you edit
  out: cli.File,        // the folder for releases: use the same one each time
  routes: List<Text>,   // paths that the server answers without a file, such as 'api/*'
  kept: List<Text>,     // assets to publish under their own names too, such as 'email/*'
  skipped: List<Text>,  // files or folders to leave out, such as drafts or '*.md'
}

Options is cli.Cli {
  site as "SITE",
  out as "OUT",
  routes as "--route PATTERN",
  kept as "--keep PATTERN",
  skipped as "--skip PATTERN"
}

// Nothing goes live unless its references, its hashes and its names have passed their checks, and
// it has been drafted and synced. Syncing a large draft takes a while, so the site is looked at
// again once that's done.
claim before Output.go_live(_) {
  Site.read returned _
    and integrity.fail_if_blocked returned _
    and Release.next returned _
    and last Output.begin_draft returned _
    and Output.sync_draft returned _
    and after Output.sync_draft(_) returned _ { Site.fail_if_changed returned _ }
}

// The record that goes live is the one that follows the live record, for the site that was read.
claim before naming.name_all(sources) { were_read(sources) }
claim before Release.next(previous, _) { publishing.is_live_record(previous) }

claim before Output.begin_draft(_, drafted, _) {
  last Release.next returned release and identical(release, drafted)
}

spec fn were_read(sources: [naming.Source]) -> Bool {
  any Site.read(_, _) returned site { identical(site.sources, sources) }
}

// So no run makes the output folder forget a published name, or list it with other bytes.
claim before Output.begin_draft(_, drafted, _) {
  every Output.live_release(_) returned found {
    if found is some(live) {
      every name, digest in live.published { drafted.published.get(name) == digest }
    }
  }
}

// Only the swap changes the live release. All else is written to the draft, before that's synced.
spec fn may_write(path: Str) -> Bool { is_in_draft(path) and not Output.sync_draft called }

claim before io.Folder.remove_tree(path: path) { may_write(path) }
claim before io.Folder.make_folders(path: path) { may_write(path) }
claim before io.Folder.create_new(path: path) { may_write(path) }
claim before file_details.make_hard_link_in(at: path) { may_write(path) }

claim never uses files except [
  files.read,
  io.Folder.open_or_create,
  io.Folder.lock,
  io.Folder.sync,
  io.Folder.sync_tree,
  io.Folder.remove_tree,
  io.Folder.make_folders,
  io.Folder.create_new,
  io.File.add,
  io.File.close,
  file_details.make_hard_link_in,
  io.Folder.swap,
  io.Folder.rename_new,
]

claim never uses io.Folder.swap except [Output.go_live]
claim never uses io.Folder.rename_new except [Output.go_live]

fn main() -> u8 {
  options = cli.read<Options>("sitestamp") catch e { return cli.report(e) }
  run(options) catch failure {
    return match failure {
      cli.Error(e) => cli.report(e)
      Stopped(e) => report_stop(e.problems.map(problem => problem.message()))
      io.Error(e) => report_stop([e.unquoted()])
      NotDurable(e) => {
        say("the release is live, but may not survive a power cut: {e.cause.unquoted()}")
        3
      }
    }
  }

  0
}

fn run(options: Options) {
  claim if succeeds { Output.go_live returned _ }

  // A release is made only from files that the command line doesn't skip.
  claim before naming.name_all(sources) {
    every source in sources { not is_skipped(options.skipped, source.path) }
  }

  // This repeats the program's claim, for its proof. Since `run` has the rule above, a caller knows
  // only what `run`'s rules say about `name_all`.
  claim before naming.name_all(sources) { were_read(sources) }

  site = options.site.path()
  out = options.out.path()
  origin = Origin {
    folder: io.Folder.open_to_read(site),
    path: site,
    as_written: options.site.text(),
  }

  if io.is_within(out, site) or io.is_within(site, out) {
    fail cli.invalid("sitestamp", "neither SITE nor OUT may be inside the other")
  }

  output = Output.open(out)  // This may wait a long time for other runs.
  patterns = Patterns { routes: options.routes, kept: options.kept, skipped: options.skipped }
  summary = publishing.publish(origin, output, patterns)
  for note in summary.notes { say(note) }
  io.write_stdout("{summary.line}\n") catch e {
    say("the release is live, but its summary was lost: {e.unquoted()}")
  }
}

fn report_stop(messages: [Text]) -> u8 {
  for message in messages { say(message) }
  say("nothing was released")
  1
}

fn say(message: Str) { Log.line("sitestamp: {system.unquoted_line(message)}") }
