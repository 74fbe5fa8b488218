#!/usr/bin/env python3
"""Runs the built program on a real disk, and reads its output with Python's own parsers."""
import fcntl
import html.parser
import json
import os
import pathlib
import random
import re
import shutil
import subprocess
import time
import urllib.parse

PROGRAM = os.environ["PROGRAM"]
SITE = pathlib.Path("site")
LIVE = pathlib.Path("www/current/site")


def write(path, text):
    (SITE / path).parent.mkdir(parents=True, exist_ok=True)
    (SITE / path).write_bytes(text.encode())


def start(*options):
    return subprocess.Popen([PROGRAM, "site", "www", *options], stdout=subprocess.DEVNULL)


def release():
    assert start().wait() == 0
    return json.loads((LIVE.parent / "names.json").read_bytes())


def urls_in(name, text):
    if name.endswith(".css"):
        return re.findall(r"url\((.*?)\)", text)
    if name.endswith(".js"):
        return re.findall(r'import\("(.*?)"\)', text)
    found = []
    parser = html.parser.HTMLParser()
    parser.handle_starttag = lambda _, pairs: found.extend(v for k, v in pairs if k == "href")
    parser.feed(text)
    return found


def browse(page):
    """Returns all that a visitor with this page gets from the live tree. Nothing may be missing."""
    fetched, waiting = {}, [("index.html", page)]
    while waiting:
        name, contents = waiting.pop()
        for url in urls_in(name, contents.decode()):
            full = urllib.parse.urljoin("http://site.example/" + urllib.parse.quote(name), url)
            target = urllib.parse.unquote(urllib.parse.urlsplit(full).path[1:])
            if target not in fetched:
                fetched[target] = (LIVE / target).read_bytes()
                waiting.append((target, fetched[target]))
    return fetched


def live_page():
    return (LIVE / "index.html").read_bytes()


def random_edits(ending, rule, here=""):
    """Edits a tangle of stylesheets or scripts, and checks the rules after each release."""
    shutil.rmtree(SITE, ignore_errors=True)
    rng = random.Random(1)
    sheets = [f"{rng.choice(['', 'a/', 'a/b c/', 'd#/'])}{n} %.{ending}" for n in range(16)]
    imports = {}

    def edit(sheet, version):
        imports[sheet] = rng.sample(sheets, rng.randrange(4))
        folder = os.path.dirname(sheet) or "."
        urls = [rng.choice(["/" + to, here + os.path.relpath(to, folder)]) for to in imports[sheet]]
        rules = "".join(rule.format(f"{urllib.parse.quote(url)}?v=1.0") for url in urls)
        write(sheet, f"/* {version} */{rules}")

    for sheet in sheets:
        edit(sheet, "first")
    write("index.html", "".join(f"<link href='{urllib.parse.quote(s)}'>" for s in sheets))
    names, published = release(), {}
    for version in range(30):
        old_names, old_page = names, live_page()
        old_files = browse(old_page)
        changed = rng.choice(sheets)
        edit(changed, version)
        names = release()

        affected = {changed}
        for _ in sheets:
            affected |= {sheet for sheet in sheets if affected & set(imports[sheet])}
        assert {sheet for sheet in sheets if names[sheet] != old_names[sheet]} == affected
        assert browse(old_page) == old_files

        files = browse(live_page())
        assert set(files) == set(names.values())
        for sheet, name in names.items():
            assert published.setdefault(name, files[name]) == files[name]
            assert re.sub(rb"\.[0-9a-f]{16}", b"", files[name]) == (SITE / sheet).read_bytes()


def rival_runs():
    """Browses while three runs compete, one of which is killed."""
    for version in range(10):
        old_page = live_page()
        write("index.html", "<link href=main.css>")
        write("main.css", f"/* {version} */")
        victim, *others = start(), start(), start()
        time.sleep(version / 1000)
        victim.kill()
        victim.wait()
        while any(run.poll() is None for run in others):
            browse(live_page())
        assert [run.wait() for run in others] == [0, 0]
        assert list(browse(live_page()).values()) == [f"/* {version} */".encode()]
        browse(old_page)


def busy_skipped_files():
    """Skipped files, folders and links come and go while releases list the site."""
    before = release()
    for other in [[], ["--skip", "site/none"]] * 20:
        run = start("--skip", "*.tmp", "--skip", "cache*/", *other)
        while run.poll() is None:
            for n in range(10):
                write(f"{n}.tmp", "")
                write(f"cache{n}/a.css", "url(gone.png)")
            for n in range(10):
                (SITE / f"{n}.tmp").unlink()
                shutil.rmtree(SITE / f"cache{n}")
                (SITE / f"cache{n}").symlink_to("..")
            for n in range(10):
                (SITE / f"cache{n}").unlink()
        assert run.returncode == 0
        assert json.loads((LIVE.parent / "names.json").read_bytes()) == before


def replaced_site():
    """The site is replaced while a run that has opened it waits its turn."""
    for kind in ["folder", "link", "parent", "parent-link"]:
        top = pathlib.Path(kind)
        for version in "12":
            (top / version / "site").mkdir(parents=True)
            (top / version / "site/index.html").write_text(version)

        def install(version):
            below = "site" if kind in ["folder", "link"] else ""
            new, place = top / version / below, top / "build" / below
            place.parent.mkdir(exist_ok=True)
            if place.exists():
                place.rename(top / "old")
            if kind.endswith("link"):
                place.symlink_to(new.resolve())
            else:
                new.rename(place)

        command = [PROGRAM, top / "build/site", top / "www"]
        install("1")
        (top / "www").mkdir()
        lock = os.open(top / "www", os.O_RDONLY)
        fcntl.flock(lock, fcntl.LOCK_EX)
        run = subprocess.Popen(command, stdout=subprocess.DEVNULL, stderr=subprocess.PIPE)
        while not has_open(run, top / "www"):
            assert run.poll() is None
        time.sleep(0.1)  # It also opens that for a moment before it waits.
        install("2")
        os.close(lock)
        assert b"changed while the release was being made" in run.communicate()[1], kind
        assert run.returncode == 1 and not (top / "www/current").exists()

        subprocess.run(command, stdout=subprocess.DEVNULL, check=True)
        assert (top / "www/current/site/index.html").read_text() == "2"


def has_open(run, path):
    try:
        return any(file.samefile(path) for file in pathlib.Path(f"/proc/{run.pid}/fd").iterdir())
    except FileNotFoundError:  # It closed one meanwhile.
        return False


def long_chain_and_loop():
    """A chain of 5,000 stylesheets leads into a loop of 5,000 more."""
    write("index.html", "<link href=big/0.css>")
    for n in range(10_000):
        write(f"big/{n}.css", f"@import url({n + 1 if n < 9_999 else 5_000}.css);")
    names = release()
    assert len(browse(live_page())) == 10_000
    assert len({names[f"big/{n}.css"].split(".")[1] for n in range(10_000)}) == 5_001


def many_names_on_a_line():
    """One long name in the site mustn't slow the search for all the others."""
    write("x" * 200 + ".png", "")
    write("é.png", "")
    write("gallery.js", "é.png|" * 100_000)
    subprocess.run([PROGRAM, "site", "www"], capture_output=True, check=True, timeout=50)
    assert (LIVE / "é.png").exists()


def large_scripts():
    """A bundle of 10 MB on one line is rewritten, and so is what follows deep or broken syntax."""
    write("fee.js", "abc")
    call = 'import("./fee.js");'
    scripts = {
        "bundle.js": ("if(a)/[/'\"]/.test(`${b/2}'`);" * 6 + call) * 50_000,
        "deep.js": "`${(" * 200_000 + call,
        "unclosed.js": "a=/[" * 500_000 + "\n" + call,
    }
    for name, text in scripts.items():
        write(name, text)
    names = release()
    for name, text in scripts.items():
        assert (LIVE / names[name]).read_text() == text.replace("fee.js", names["fee.js"])


random_edits("js", 'import("{}");', here="./")
random_edits("css", "@import url({});")
rival_runs()
busy_skipped_files()
replaced_site()
many_names_on_a_line()
long_chain_and_loop()
large_scripts()
