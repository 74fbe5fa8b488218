// Other runs, and changes to the site, while a release is being made.
import file_details
import io
import server/scenarios { CommandResult, run_command, write_file }
import /src/main {
  live_page, logo_seen_from, most_operations, most_operations_for_page, release, run_paused_at_each,
  served, tree_at, with_files, with_site,
}

test "a release that starts during another waits, and carries its assets" with scenarios {
  set_time_limit(120s)
  with_site(() => {
    (first, second) = run_paused_at_each("site out", most_operations, () => {
      write_file("other/index.html", "other")
      run_command("other out")
    })

    expect first.exit_code == 0 and (second?.exit_code else 0) == 0
    expect live_page() == "other" or logo_seen_from(live_page()) == "abc"
    expect served("logo.ba7816bf8f01cfea.png") == "abc"
  })
}

test "an asset that's edited during a release never goes out under the wrong name" with scenarios {
  set_time_limit(120s)
  with_site(() => {
    (result, _) =
      run_paused_at_each("site out", most_operations, () => write_file("site/logo.png", "second"))

    if result.exit_code == 0 {
      expect (served("logo.ba7816bf8f01cfea.png"), served("logo.16367aacb67a4a01.png")) is (
        some("abc"),
        none,
      ) | (none, some("second"))
    } else {
      expect result.stderr.contains("changed while") and not io.exists("out/current")
    }
  })
}

// As `cp -p` may, this leaves nothing but the bytes to show that the file has changed.
fn edit_unseen(path: Path, text: Str) {
  before = io.stat(path) else panic("there's no such file")
  io.open_to_write(path).write_at(0, text)
  file_details.set_times(path, before.modified, before.modified)
  expect io.stat(path) == before
}

test "an edit that keeps an asset's size and time can't give it the wrong name" with scenarios {
  set_time_limit(120s)
  with_site(() => {
    (result, _) =
      run_paused_at_each("site out", most_operations, () => edit_unseen("site/logo.png", "def"))

    if result.exit_code == 0 {
      logos = (served("logo.ba7816bf8f01cfea.png"), served("logo.cb8379ac2098aa16.png"))
      expect logos is (some("abc"), none) | (none, some("def"))
    } else {
      expect result.stderr.contains("logo.png: changed while") and not io.exists("out/current")
    }
  })
}

fn has_drafted_page() -> Bool { io.exists("out/.sitestamp-spare/site/index.html") }

test "a run whose site is replaced by another folder is stopped" with scenarios {
  set_time_limit(120s)
  with_files([("index.html", "1")], () => {
    write_file("next/index.html", "2")
    (result, was_replaced) = run_paused_at_each("site out", most_operations_for_page, () => {
      // A run opens the site before it makes the output folder, and checks it after drafting.
      is_under_way = io.exists("out") and not io.exists("out/current") and not has_drafted_page()
      if is_under_way {
        io.rename("site", "old")
        io.rename("next", "site")
      }

      is_under_way
    })

    stderr = """
      sitestamp: site: changed while the release was being made
      sitestamp: nothing was released

      """

    if was_replaced == true {
      expect result == CommandResult { exit_code: 1, stderr }
      expect not io.exists("out/current")
    }
  })
}

type Update = in_place | new_folder | new_parent | new_link

// The site is build/site, and its page says 1, until an update makes that 2.
fn Update.prepare(self) {
  write_file("next/site/index.html", "2")
  if self is not :new_link { return write_file("build/site/index.html", "1") }

  write_file("build/first/index.html", "1")
  file_details.make_symlink("first", "build/site")
}

fn Update.apply(self) {
  match self {
    :in_place => write_file("build/site/index.html", "2")
    :new_folder => {
      io.rename("build/site", "old")
      io.rename("next/site", "build/site")
    }
    :new_parent => {
      io.rename("build", "old")
      io.rename("next", "build")
    }
    :new_link => {
      io.remove("build/site")
      file_details.make_symlink("../next/site", "build/site")
    }
  }
}

test "however and whenever the site is updated, the newer one ends up live" with scenarios {
  set_time_limit(120s)
  with_files([], () => {
    update = each(Update.all)
    update.prepare()
    (_, second) = run_paused_at_each("build/site out", most_operations_for_page, () => {
      update.apply()
      run_command("build/site out")
    })

    expect (second?.exit_code else 0) == 0
    expect live_page() == if second is none { "1" } else { "2" }
  })
}

test "a run that was still drafting releases the updated site, or changes nothing" with scenarios {
  set_time_limit(120s)
  with_files([("index.html", "0")], () => {
    update = each(Update.all)
    update.prepare()
    _ = release()
    before = tree_at("out/current")
    (result, was_drafting) = run_paused_at_each("build/site out", most_operations_for_page, () => {
      update.apply()
      not has_drafted_page()
    })

    if result.exit_code != 0 {
      expect result.exit_code == 1 and result.stderr.contains("changed while")
      expect tree_at("out/current") == before
    } else if was_drafting == true {
      expect live_page() == "2"
    }
  })
}
