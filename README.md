# sitestamp

Copies a website, puts a checksum in each asset's name, and rewrites the references in its pages, stylesheets, scripts and SVG, so that a browser never pairs a new page with an old asset that it remembers. It runs on Linux.

Build it with `stet release -o out/sitestamp`. Then:

    $ mkdir site
    $ echo '<link rel="stylesheet" href="main.css">' > site/index.html
    $ echo 'body { color: teal }' > site/main.css
    $ out/sitestamp site www
    released: 1 asset, 1 other file, 0 carried along
    $ cat www/current/site/index.html
    <link rel="stylesheet" href="main.092ab3cfe83805bf.css">
    $ echo 'body { color: navy }' > site/main.css
    $ out/sitestamp site www
    released: 1 asset, 1 other file, 1 carried along

Use the same output folder each time. A release is drafted beside the live one, and swapped in by one system call. It stops if the site has changed by then, or if SITE leads to another folder, as when a build replaces it or moves a link.

| In the output folder | What it is |
|-|-|
| `current/site/` | The tree to serve, including the assets that are carried along |
| `current/names.json` | The name map, from each asset's path to its published one |
| `current/release.json` | The program's record, with every name that it has ever published |

The exit code is 0 if the release is live, 1 if it was stopped and the live one is unchanged, 2 for a wrong command line, and 3 if it's live but the disk failed to sync it.

## What gets renamed
Stylesheets, scripts, pictures, fonts, sound and video are assets, going by their extensions, which src/names.stet lists. Pages and all other files, such as robots.txt, JSON and PDFs, keep their names. They're never carried along, and a change to one renames nothing. The checksum is the first 16 hex digits of the published file's SHA-256. Assets that refer to one another in a loop share one checksum, which covers them all.

Full URLs aren't rewritten, and nor are `@supports` conditions, most strings in scripts, JSON, PHP or other text files. If an asset's file name appears in such a place, the asset is published under its own name as well, and you're told so. Don't let browsers cache those copies for long.

- `--keep 'email/*'` does the same for assets whose names a script computes, or that are linked to from elsewhere.
- `--route 'api/*'` allows references to paths that your server answers without a file. Any other reference to a missing local file stops the release, with its file and line.

Both may be repeated. A pattern is a whole path from the top of the site, with or without a leading `/` or `./`, and its `*` matches slashes too.

## Leaving files out
    $ out/sitestamp site www --skip drafts --skip .env --skip '*.md' --skip 'vendor/*/src'

`--skip` takes the same patterns, and may be repeated. One that matches a folder's path, with or without a final `/`, skips everything in that folder. So `.env` skips just the one at the top, and `'*/.env'` those below it. Patterns aren't remembered, so give them on every run.

A pattern that matches nothing is no error, unless it would match something with SITE's path and a slash taken off its front. So `--skip site/drafts/`, as a shell completes it, stops the release, and you're told to use `drafts/`. That goes by SITE as you wrote it, ignoring a leading `./` on either, and a final `/` on SITE.

A skipped file is treated as if it weren't in the site:
- It isn't published, mapped or counted, even if it's `favicon.ico` or `--keep` matches it.
- It isn't read, so its references aren't checked, and its mentions cause no copies. It may be a `.env`, private, unreadable or a symbolic link, and may change during the run. So may a skipped folder.
- A reference to it from a file that isn't skipped stops the release, as for any missing file. So does skipping every file.

**If it's already live,** a page or any other file that isn't an asset goes with that release. **An asset doesn't go at once:** it's carried along for visitors who have an earlier page, until a later release changes an asset. Each run that skips it names it meanwhile. To withdraw it now, delete it from `current/site/`.

## Scripts
These are references in `.js` and `.mjs` files, and in inline JavaScript:
- `import "x"`, `import … from "x"`, `export … from "x"` and `import("x")`, where x begins `/`, `./` or `../`. No extension is guessed.
- `new URL("x", import.meta.url)`, where x has an asset's extension.

The x has to be one whole string, in quotes, or in backticks without `${`. It's followed from the script's own place, or from an inline script's page and its `<base>`. Bad syntax stops nothing.

**What isn't followed** is only a mention: bare names such as `"lit"` or `"lib/x.js"`, computed names, `fetch("x")`, `new Worker("x")`, a method called `import`, event attributes, scripts of other types, `.cjs` files, scripts in UTF-16, and whatever is in a comment, another string, a template's text or a regular expression. A module that's loaded both by a mention and by a reference has two URLs, and runs twice.

**Regular expressions** are told from divisions by one rule: a `/` divides if it follows a value, and otherwise begins a regular expression, if that's closed on its line. A value ends with a name, a literal, `]`, a postfix `++` or `--`, or a `)` other than that of an `if`, `for`, `while` or `with`. It never ends with `}`, or with a keyword such as `return`. So write `({}) / 2`, and end an import with `;` if a regular expression comes next. A misread `/` can hide a reference, or make one of a mention.

**In an import map,** each address under `imports` or `scopes` that begins `/`, `./` or `../` is a reference, unless it ends in `/`. A key that's a local URL, such as `"./a.js"` or `"/lib/"`, stops the release, since renaming would defeat it. Only a scope that ends in `/` may be one.

**Source maps aren't adjusted,** so columns after a checksum on the same line are off.

## What's carried along
When any asset is added, removed or changed, the previous release's own assets stay for visitors who still have its pages, and older ones go. Copies under an asset's own name count too. So two quick releases that both change assets can still break a page that was loaded before them.

Any number of releases that change no asset go on carrying whatever the live one carried, except for an asset whose place is needed by one of your files or folders.

## Hashes in pages
These are never rewritten, but rewriting a stylesheet or a script changes its hash. If a `<link>` or a `<script>` for it has an `integrity`, that has to be the SHA-256 of the published bytes. Otherwise the release stops, and tells you the hash to use.

The same goes for a `<style>`, an inline script or an import map that's rewritten, if a `<meta http-equiv="Content-Security-Policy">` in its page does either of these:
- It lists the element's SHA-256 as written, but not as published.
- Its governing directive lists any SHA-256 but not the published one, and the element has no `nonce`. For a script, that's the first present of `script-src-elem`, `script-src` and `default-src`, and likewise for a style.

Other kinds of hash, `style` attributes and policies sent as headers aren't checked.

## Private files
Unless they're skipped, these stop the release, and are reported together with any missing files:
- A file named `.env`, or whose name begins `.env.`, in any folder and with any permissions.
- A file or folder in the site that neither its group nor others may read. Just the topmost is named. If its group and others may neither read nor enter the site's own folder, as with mode 700 but not 711, everything is taken to be private by habit, and permissions stop nothing.

Other hidden files are published, apart from `.git`, `.hg` and `.svn`. An asset that's already live is carried along like any other once you skip it or take it out of the site. To withdraw it at once, delete it from `current/site/` too.

## Other limits
- Published files take their permissions from the umask, so CGI scripts aren't supported.
- The site has to be served at the top of its host. A URL with a host, even your own, isn't checked or rewritten, and nor is one under a `<base>` that has a host.
- Put `<base>` first. A reference that comes before it stops the release if the base changes where it leads, unless the base has a host.
- `data-src` and `og:image` are only mentions: the asset is published under its own name too, and a missing one stops nothing.
- A `url()` in a custom property is followed from the file that it's written in, even if another file uses it, and so may be refused as missing. Begin it with `/`.
- A page's character set and an SVG's own entities aren't applied to its URLs, so a URL in Latin-1, or with such an entity, may be refused as missing. Write it out, with `%` escapes for UTF-8.
- A loop's checksum is worked out with sixteen `?` in place of its own. An edit whose only effect is to exchange such text with a real reference is refused as a reused name.

## What's proved and what's tested
The proofs start from the files as they were read, and from the references that were found in them. So these are only tested, for every promise below:
- Listing, reading, hashing and copying files, and telling their kinds apart.
- Finding references and mentions, and working out where each reference leads.
- Whether a `--skip`, `--keep` or `--route` pattern matches a path, and refusing a `--skip` pattern that begins with SITE's path.

**A checksum name never gets other bytes,** as long as you keep `current`. A copy under an asset's own name changes whenever the asset does.
- Proved: each release's record keeps every name that the live record has ever published, with the same SHA-256. A release that would give one other bytes is refused. A rewritten file is recorded with the SHA-256 of the bytes that are written.
- Checked on every run: each file that's copied or reused has the SHA-256 in the record. It's proved that no file misses this check.
- Only tested: that a record is read back as it was written.

**A change renames exactly the assets that depend on it.**
- Proved: an asset keeps its name and its bytes if neither it nor anything that it leads to has changed. The assets in a loop share one checksum, and any other asset's is the start of its published SHA-256. All this supposes that the loops were found and ordered correctly, and that no file was listed twice.
- Proved: when an asset is renamed, each unedited file that refers to it comes out with other bytes. So an asset that refers to it is renamed too, or the release is refused, unless SHA-256 itself collides.
- Only tested: finding and ordering the loops, and that a changed loop is renamed rather than refused. The limit about sixteen `?` is an exception to that.

**A reference to a missing file stops the release.** A mention of one doesn't, and PHP, `.shtml` and `.svgz` files have only mentions.
- Proved: every HTML page, stylesheet, script and SVG is checked against the site's list of files. Nothing goes live if a reference leads to nothing, or was found to come before a `<base>` that changes where it leads, or if a local key was found in an import map. An embedded asset has to be a file of the site, unless a route or an index.php answers for it.
- Only tested: telling an embedded file from a link, which page answers a link, and which references a later `<base>` changes.

**A `.env` or a private file doesn't go live,** unless it's an asset that's live already and is carried along. Other secrets, such as `.env~`, `prod.env` or `.htpasswd`, are published unless they're private or skipped.
- Proved: a release takes no file from the site that's named `.env`, or whose name begins `.env.`.
- Only tested: refusing private files, and what's reported. No file counts as private if nobody else may read or enter the site's own folder, as with mode 700.

**A release takes nothing from a skipped file.** Here too, an asset that's live already is carried along.
- Proved: a release takes no file from the site that a `--skip` pattern matches, or that's in a folder that one matches. No such file is opened to look for references or mentions.
- Only tested: that every other file is still published, that nothing skipped can stop a release by its permissions or by changing, and the notes about skipped assets that are still carried.

**The previous release's assets stay.**
- Proved: a release keeps all of the previous release's checksum names, and repeating it drops none. The exception is an old asset that wasn't found in the live tree.
- Proved: a release that changes no asset also keeps the older ones that were being carried, unless a file or folder needs their place. A release that changes any asset keeps none of those. Gaining or losing a copy under an asset's own name counts as a change.
- Only tested: which assets get such a copy, that the previous release's copies are carried along, and that an old asset does give up its place.

**A page's references load only its own release's scripts, each under one name.** A script that's loaded by a mention, such as `new Worker("w.js")`, comes from whichever release is live.
- Proved: every reference to an asset gets the checksum in that asset's name, and the next release's record still has that name, with the same SHA-256.
- Only tested: that a page's imports load the same files after the next release.

**Visitors see one whole release.**
- Proved: apart from making the output folder and swapping the draft in, files and folders are made and removed only in the draft. The draft is synced to the disk before the swap, and a release succeeds only once the swap is synced too.
- Only tested: that one whole release is left after a kill, a power cut, a failing disk or a second run, and the exit codes.

**An earlier state of the site never goes live over a later one,** as long as you start releases from outside whatever a build replaces. A relative SITE, such as `.`, is followed from the run's working folder, even if that has been moved away.
- Checked on every run: the site's files, apart from skipped ones, kept their sizes and times during the run, and SITE still leads to the folder that was read. It's proved that nothing goes live unless this check has passed since the draft was synced.
- Only tested: what that check notices, and that runs take turns.

**Your files come out as you wrote them.**
- Proved: each reference to an asset has that asset's checksum inserted once, and no other byte changes. Only assets are renamed.
- Only tested: that the checksum goes at the right place in the URL, however that's spelled, what's written to names.json, and which `integrity` hashes and policies are refused.
- The program has no permission to write outside the output folder.
