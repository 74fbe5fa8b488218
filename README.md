# sitestamp

Browsers remember stylesheets, scripts and pictures. So after you update a website, a visitor may get the new page with an old stylesheet, and see it broken.

sitestamp prevents that. It copies your site, puts a checksum of each asset's contents in that asset's name, and rewrites the references in your pages, stylesheets, scripts and SVG. A changed asset gets a new name, so browsers fetch it again. The previous release's assets stay, for visitors who are partway through a visit. It runs on Linux.

## Making a release
Build it with `stet release -o out/sitestamp`. Then give it the folder that you edit (SITE), and a folder for releases (OUT):

    $ mkdir site
    $ echo '<link rel="stylesheet" href="main.css">' > site/index.html
    $ echo 'body { color: teal }' > site/main.css
    $ out/sitestamp site www
    released: 1 asset, 1 other file, 0 carried along
    $ cat www/current/site/index.html
    <link rel="stylesheet" href="main.092ab3cfe83805bf.css">
    $ echo 'body { color: navy }' > site/main.css
    $ out/sitestamp site www
    released: 1 asset, 1 other file, 1 carried along

**Have your web server serve `www/current/site`,** at the top of its host. Run the same command after each edit, with the same output folder. Each release is drafted beside the live one and swapped in all at once, and your own folder is never changed.

| In the output folder | What it is |
|-|-|
| `current/site/` | This is the tree to serve. It includes the assets that are carried along. |
| `current/names.json` | This maps each asset's path to its published one. |
| `current/release.json` | This is the program's record of every name that it has ever published. Deleting `current` forgets them. |

Stylesheets, scripts, pictures, fonts, sound and video are *assets*, and are renamed. Pages and all other files, such as robots.txt, JSON and PDFs, keep their names.

A release stops, and tells you why, if a reference leads to a missing file, if the site has a `.env` or a private file, or if the site changes during the run. The exit code is 0 if the release is live, 1 if it was stopped and the live one is unchanged, 2 for a wrong command line, and 3 if it's live but the disk failed to sync it.

## Options
    $ out/sitestamp site www --skip drafts --skip '*.md' --route 'api/*' --keep 'email/*'

- `--skip` leaves files or folders out of the release.
- `--route` allows references to paths that your server answers without a file.
- `--keep` publishes assets under their own names too. Use it for those whose names a script computes, or that are linked to from elsewhere. Don't let browsers cache those copies for long.

Each takes a pattern, and may be repeated. A pattern is a whole path from the top of the site, with or without a leading `/` or `./`. Its `?` matches any one character, and its `*` matches any run of them. Both match slashes too. Patterns aren't remembered, so give them on every run.

## Check these before you publish
The program warns you of none of them.
- **A rule in `.htaccess` or robots.txt doesn't cover an asset's checksum name.** A password on `talk.mp4` doesn't protect `talk.73cb3858a687a849.mp4`, and `--keep` doesn't help. Write the rule for the asset's folder, which keeps its name, or for `talk.*.mp4`.
- **A file with mode 640, or in a folder with mode 744, goes live,** and usually anyone can then read it. A file counts as private only if neither its group nor others may read it. Leave it out with `--skip`.
- **Most hidden files go live,** including `.env~`, `.envrc`, `.htpasswd`, `.npmrc`, `.git-credentials`, `.jj/` and `.bzr/`. So does `prod.env`. Skip them too.
- **Tools such as RequireJS compute their scripts' names, and need `--keep`.** With `data-main="js/main"`, nothing is published as `js/main.js` unless you add `--keep 'js/*'`.

[Limits](#limits) has the rarer cases.

## What's proved and what's tested
The compiler checks a proof for every possible site, while a test tries only some. The proofs start from the files as they were read, and from the references that were found in them. So for every promise below, these jobs are only tested:
- Listing, reading, hashing and copying files, and telling their kinds apart.
- Finding references and mentions, and working out where each reference leads. A *mention* is an asset's name in a place that isn't rewritten.
- Matching a pattern to a path, and refusing a `--skip` pattern that begins with SITE's path.

**A checksum name never gets other bytes,** as long as you keep `current`. A copy under an asset's own name changes whenever the asset does.
- It's proved that each release's record keeps every name that the live record has ever published, with the same SHA-256, and that a release that would give one other bytes is refused. A rewritten file is proved to be recorded with the SHA-256 of the bytes that are written.
- Every run checks that each file that's copied or reused has the SHA-256 in the record. It's proved that no file misses this check.
- It's only tested that a record is read back as it was written.

**A change renames exactly the assets that depend on it.**
- It's proved that an asset keeps its name and its bytes if neither it nor anything that it leads to has changed, that the assets in a loop share one checksum, and that any other asset's is the start of its published SHA-256. All this supposes that the loops were found and ordered correctly, and that no file was listed twice.
- It's proved that when an asset is renamed, each unedited file that refers to it comes out with other bytes. So an asset that refers to it is renamed too, or the release is refused, unless SHA-256 itself collides.
- It's only tested that the loops are found and ordered correctly, and that a changed loop is renamed rather than refused. The limit about sixteen `?` is an exception to that.

**A reference to a missing file stops the release.** A mention of one doesn't, and PHP, `.shtml` and `.svgz` files have only mentions.
- It's proved that every HTML page, stylesheet, script and SVG is checked against the site's list of files. Nothing goes live if a reference leads to nothing, or was found to come before a `<base>` that changes where it leads, or if a local key was found in an import map. An embedded asset has to be a file of the site, unless a route or an index.php answers for it.
- Telling an embedded file from a link is only tested. So is deciding which page answers a link, and which references a later `<base>` changes.

**A `.env` or a private file doesn't go live,** unless it's an asset that's live already and is carried along.
- It's proved that a release takes no file from the site that's named `.env`, or whose name begins `.env.`.
- Refusing private files is only tested, and so is what's reported. No file counts as private if nobody else may read or enter the site's own folder, as with mode 700.

**A release takes nothing from a skipped file.** Here too, an asset that's live already is carried along.
- It's proved that a release takes no file from the site that a `--skip` pattern matches, or that's in a folder that one matches, and that no such file is opened to look for references or mentions.
- It's only tested that every other file is still published, that nothing skipped can stop a release by its permissions or by changing, and that you're told of skipped assets that are still carried. The limit about a folder that comes and goes is an exception.

**The previous release's assets stay.**
- It's proved that a release keeps all of the previous release's checksum names, and that repeating it drops none. The exception is an old asset that wasn't found in the live tree.
- It's proved that a release that changes no asset also keeps the older ones that were being carried, unless a file or folder needs their place, and that one that changes any asset keeps none of those. Gaining or losing a copy under an asset's own name counts as a change.
- It's only tested that the right assets get such a copy, that the previous release's copies are carried along, and that an old asset does give up its place.

**A page's references load only its own release's scripts, each under one name.** A script that's loaded by a mention, such as `new Worker("w.js")`, comes from whichever release is live.
- It's proved that every reference to an asset gets the checksum in that asset's name, and that the next release's record still has that name, with the same SHA-256.
- It's only tested that a page's imports load the same files after the next release.

**Visitors see one whole release.**
- It's proved that, apart from making the output folder and swapping the draft in, files and folders are made and removed only in the draft. It's also proved that the draft is synced to the disk before the swap, and that a release succeeds only once the swap is synced too.
- It's only tested that one whole release is left after a kill, a power cut, a failing disk or a second run, and that the exit codes are right.

**An earlier state of the site never goes live over a later one,** as long as you start releases from outside whatever a build replaces. A relative SITE, such as `.`, is followed from the run's working folder, even if that has been moved away.
- Every run checks that the site's files, apart from skipped ones, kept their sizes and times, and that SITE still leads to the folder that was read. It's proved that nothing goes live unless this check has passed since the draft was synced.
- It's only tested that this check notices each kind of change, and that runs take turns.

**Your files come out as you wrote them.** The program has no permission to write outside the output folder.
- It's proved that each reference to an asset has that asset's checksum inserted once, that no other byte changes, and that only assets are renamed.
- It's only tested that the checksum goes at the right place in the URL, however that's spelled, that names.json is written correctly, and that the right `integrity` hashes and policies are refused.

## The fine print
NOTES.md has the remaining small rules.

### What gets renamed
An asset is known by its extension, and src/names.stet lists those. Other files are never carried along, and a change to one renames nothing. The checksum is the first 16 hex digits of the published file's SHA-256. Assets that refer to one another in a loop share one checksum, which covers them all.

Full URLs aren't rewritten, and nor are `@supports` conditions, most strings in scripts, JSON, PHP or other text files. If an asset's file name is mentioned in such a place, the asset is published under its own name as well, as with `--keep`, and you're told so.

### What's carried along
When any asset is added, removed or changed, the previous release's own assets stay for visitors who still have its pages, and older ones go. Copies under an asset's own name count too. So two quick releases that both change assets can still break a page that was loaded before them.

Any number of releases that change no asset go on carrying whatever the live one carried, except for an asset whose place is needed by one of your files or folders.

### Leaving files out
A `--skip` pattern that matches a folder's path, with or without a final `/`, skips everything in that folder. So `'v?'` skips `v/` as well as `v1/`. `.env` skips just the one at the top, and `'*/.env'` those below it.

A pattern that matches nothing is no error, unless it would match something with SITE's path and a slash taken off its front. So `--skip site/drafts/`, as a shell completes it, stops the release, and you're told to use `drafts/`. That goes by SITE as you wrote it, ignoring a leading `./` on either, and a final `/` on SITE.

A skipped file is treated as if it weren't in the site:
- It isn't published, mapped or counted, even if it's `favicon.ico` or `--keep` matches it.
- It isn't read, so its references aren't checked, and its mentions cause no copies. It may be a `.env`, private, unreadable or a symbolic link, and may change during the run. So may a skipped folder.
- A reference to it from a file that isn't skipped stops the release, as for any missing file. So does skipping every file.

**If it's already live,** a page or any other file that isn't an asset goes with that release. **An asset doesn't go at once:** it's carried along for visitors who have an earlier page, until a later release changes an asset. Each run that skips it names it meanwhile. To withdraw it now, delete it from `current/site/`. Runs then say that it was deleted, and leave its folder there empty, until an asset changes.

### Private files
Unless they're skipped, these stop the release, and are reported together with any missing files:
- A file named `.env`, or whose name begins `.env.`, in any folder and with any permissions.
- A file or folder in the site that neither its group nor others may read. Just the topmost is named. If its group and others may neither read nor enter the site's own folder, as with mode 700 but not 711, everything is taken to be private by habit, and permissions stop nothing.

Other hidden files are published, apart from `.git`, `.hg` and `.svn`. An asset that's already live is carried along like any other once you skip it or take it out of the site. To withdraw it at once, delete it from `current/site/` too.

### Scripts
These are references in `.js` and `.mjs` files, and in inline JavaScript:
- `import "x"`, `import … from "x"`, `export … from "x"` and `import("x")`, where x begins `/`, `./` or `../`. No extension is guessed.
- `new URL("x", import.meta.url)`, where x has an asset's extension.

The x has to be one whole string, in quotes, or in backticks without `${`. It's followed from the script's own place, or from an inline script's page and its `<base>`. Bad syntax stops nothing.

**What isn't followed** is only a mention: bare names such as `"lit"` or `"lib/x.js"`, computed names, `fetch("x")`, `new Worker("x")`, a method called `import`, event attributes, scripts of other types, `.cjs` files, scripts in UTF-16, and whatever is in a comment, another string, a template's text or a regular expression. A module that's loaded both by a mention and by a reference has two URLs, and runs twice.

**Regular expressions** are told from divisions by one rule: a `/` divides if it follows a value, and otherwise begins a regular expression, if that's closed on its line. A value ends with a name, a literal, `]`, a postfix `++` or `--`, or a `)` other than that of an `if`, `for`, `while` or `with`. It never ends with `}`, or with a keyword such as `return`. So write `({}) / 2`, and end an import with `;` if a regular expression comes next. A misread `/` can hide a reference, or make one of a mention.

**In an import map,** each address under `imports` or `scopes` that begins `/`, `./` or `../` is a reference, unless it ends in `/`. A key that's a local URL, such as `"./a.js"` or `"/lib/"`, stops the release, since renaming would defeat it. Only a scope that ends in `/` may be one.

**Source maps aren't adjusted,** so columns after a checksum on the same line are off.

### Hashes in pages
The hashes in a page are never rewritten, but rewriting a stylesheet or a script changes its hash. If a `<link>` or a `<script>` for it has an `integrity`, that has to be the SHA-256 of the published bytes. Otherwise the release stops, and tells you the hash to use.

The same goes for a `<style>`, an inline script or an import map that's rewritten, if a `<meta http-equiv="Content-Security-Policy">` in its page does either of these:
- It lists the element's SHA-256 as written, but not as published.
- Its governing directive lists any SHA-256 but not the published one, and the element has no `nonce`. For a script, that's the first present of `script-src-elem`, `script-src` and `default-src`, and likewise for a style.

Other kinds of hash, `style` attributes and policies sent as headers aren't checked.

## Limits
### A release can succeed and leave a page broken
- A mention is missed if it's written with an octal escape, as in `fetch("\141.png")`, or with a character that's only in Windows-1252, or in a binary file such as a `.wasm`. Use `--keep`.
- A missing file stops nothing if it's only mentioned, as in `data-src`, `og:image` or `new Worker("x")`.
- A URL with a host, even your own, isn't checked or rewritten, and nor is one under a `<base>` that has a host.
- A selector such as `img[src$="logo.png"]`, or a policy that allows just `https://give.example/a.js`, doesn't match the checksum name. Use a class, or allow the folder.
- A policy's SHA-384 of an inline script goes stale if that's rewritten, and so does an `integrity` in a PHP page. So does a policy's copy of an `integrity` hash that you were told to change. Work these out from the published files.
- With the import map `{"lib/": "./lib/"}`, `import "lib/a.js"` is only a mention, and is a second URL for `./lib/a.js`. Give each module its own entry.
- A compressed asset such as `w.js.zst` goes live with its old references. Skip it, and let the server compress.
- JSON that an old script imports isn't carried along. And a new mention of an asset counts as a change of assets, which ends the carrying of older ones.

### A release can stop though nothing is wrong
These are taken for references, and refused if no such file exists. Remove them, or give `--route` the path that's reported:
- The content of a refresh that has no delay, as in `<meta http-equiv="refresh" content="no-cache">`.
- The URLs in a `<style>` that isn't CSS, such as `text/tailwindcss` or `text/less`.
- In an SVG, a URL in an XML comment inside a `<style>`, or in an entity that's never used. In a style that's partly CDATA, entities aren't decoded, so make all of it CDATA.
- In XHTML, another namespace's attribute, such as `th:src`.
- The ignored text of a `<script src>` inside a `<foreignObject>`.

These stop a release too:
- A folder that's empty, or holds only skipped files, can count as a change to the site if it comes and goes during the run. Skip the folder itself, as with `--skip cache/`.
- A reference that comes before a `<base>` is refused if the base changes where it leads, unless the base has a host. Put `<base>` first.
- A `url()` in a custom property is followed from the file that it's written in, even if another file uses it, and so may be refused as missing. Begin it with `/`.
- A page's character set and an SVG's own entities aren't applied to its URLs, so a URL in Latin-1, or with such an entity, may be refused as missing. Write it out, with `%` escapes for UTF-8.
- `blog/vue.js.html` doesn't answer a link to `/blog/vue.js`, which looks like an asset. Link to its whole name.
- A file that replaces a folder of the previous release's assets stops it with just "it already exists". Release once without either.
- A loop's checksum is worked out with sixteen `?` in place of its own. An edit whose only effect is to exchange such text with a real reference is refused as a reused name.

### The output folder
- Published files take their permissions from the umask, so CGI scripts aren't supported. A file keeps them until it changes, so after a run under `umask 077`, mend them with `chmod`. A mode that you set on `current/site` is lost at the next release.
- Don't make `current` read-only, or later runs can't clear `.sitestamp-spare`. `chmod -R u+w` on the output folder mends that.
- Whatever holds `current/site` open, such as a container's bind mount, goes on seeing the old release, and then an empty folder. Mount the whole output folder instead.

## Working on the code
Start at `publish` in src/publishing.stet, which lists the steps of a release. The claims about the whole program are in src/main.stet. Each module's tests are beside it, those that run the whole command are in src/scenes/ by subject, and the scripts in test/ try the built program. A change has to pass `stet prove --thorough` and `stet test --thorough --scripts`.
