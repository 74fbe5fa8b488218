// Kills, power cuts and a failing disk.
import server/scenarios { power_loss, run_command, write_file }
import /src/main { live_page, logo_seen_from, release, with_site }

test "whatever fails, visitors have a whole release, and a second run finishes" with scenarios {
  set_time_limit(120s)
  with_site(() => {
    _ = release()
    write_file("site/logo.png", "old")
    _ = release()
    old_page = live_page()
    write_file("site/logo.png", "new")

    var exit_code = 1
    simulate(() => exit_code = run_command("site out").exit_code)
    if each(false, true) { power_loss() }

    logo = logo_seen_from(live_page())
    expect logo == "new" or (logo == "old" and exit_code != 0)
    if exit_code == 1 { expect logo == "old" }
    expect logo_seen_from(old_page) == "old"

    _ = release()
    power_loss()
    expect logo_seen_from(live_page()) == "new"
    expect logo_seen_from(old_page) == "old"
  })
}

test "a first release that's cut short can be run again" with scenarios {
  set_time_limit(120s)
  with_site(() => {
    simulate(() => _ = run_command("site out"))
    _ = release()
    power_loss()
    expect logo_seen_from(live_page()) == "abc"
  })
}
