# sitestamp

Copies a website, puts a checksum in each asset's name, and rewrites the references in its pages, stylesheets and SVG, so that a browser never pairs a new page with a stylesheet that it remembers. It runs on Linux.

Build it with `stet release -o out/sitestamp`. Then:

    $ mkdir site
    $ echo '<link rel="stylesheet" href="main.css">' > site/index.html
    $ echo 'body { color: teal }' > site/main.css
    $ out/sitestamp site www
    released: 1 asset, 1 other file, 0 carried along
    $ cat www/current/site/index.html
    <link rel="stylesheet" href="main.092ab3cfe83805bf.css">
    $ echo 'body { color: navy }' > site/main.css
    $ out/sitestamp site www
    released: 1 asset, 1 other file, 1 carried along

Use the same output folder each time. A release is drafted beside the live one, and swapped in by one system call.

| In the output folder | What it is |
|-|-|
| `current/site/` | The tree to serve, including the previous release's assets |
| `current/names.json` | The name map, from each asset's path to its published one |
| `current/release.json` | The program's record, with every name that it has ever published |

The exit code is 0 if the release is live, 1 if it was stopped and the live one is unchanged, 2 for a wrong command line, and 3 if it's live but the disk failed to sync it.

## What gets renamed
Stylesheets, scripts, pictures, fonts, sound and video are assets. Pages and all other files, such as robots.txt and PDFs, keep their names. The checksum is the first 16 hex digits of the published file's SHA-256. Assets that refer to one another in a loop share one checksum, which covers them all.

Scripts, JSON, PHP and full URLs aren't rewritten. If an asset's file name appears in such a place, the asset is published under its own name as well, and you're told so. Don't let browsers cache those copies for long.

- `--keep 'email/*'` does the same for assets whose names a script computes, or that are linked to from elsewhere.
- `--route 'api/*'` allows references to paths that your server answers without a file. Any other reference to a missing local file stops the release, with its file and line.

Both may be repeated. A pattern is a whole path from the top of the site, and its `*` matches slashes too.

## What's proved and what's tested
Proved:
- The record never forgets a published name, and never lists it with another SHA-256. A release that would do so is refused.
- The record lists all of the previous release's checksum names to be served, and repeating a release drops none of them.
- Nothing goes live if a reference that was found leads to nothing, and each one that leads to an asset is marked for that asset's checksum. Finding references, and working out which file answers each, are only tested.
- Rewriting a file inserts the checksums at those marks, and changes no other byte.
- The draft is synced to the disk before it's swapped in.

Checked on every run: each file that's copied or reused has the SHA-256 that the record gives it, and the site's files kept their sizes and times during the run. The program has no permission to write outside the output folder.

Only tested: that a change renames exactly the assets that depend on it, loops included; that each run starts from the last one's record, and writes the tree that its own lists; finding names in scripts; and that a kill, a power cut, a failing disk or a second run leaves one whole release.
