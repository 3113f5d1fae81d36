// Rejecting and restoring samples, whatever happens to the monitors or to rejected.txt.
import server/scenarios { becomes_true, main_host, read_file, write_file }
import ../fixtures { log_text, setup_text, short_run }
import ../main { on_machine }
import ./logs { counted, rejected }
import ./monitor {
  comes_to_list, comes_to_show, delete_file, down, listed, screen, start_example, start_monitor,
  write_short_run,
}

const lost_rejections = "rejected.txt is missing"

test "a rejected sample leaves its trend, even after a kill, until it's restored" with scenarios {
  on_machine(() => {
    write_short_run()
    first = start_monitor()
    first.type_text("1x")
    expect comes_to_show(first, "× rejected")
    first.signal(:kill)

    second = start_monitor()
    expect comes_to_show(second, "78.00%") and comes_to_show(second, "2/4")
    second.type_text("1ub")
    expect comes_to_show(second, "76.00%") and comes_to_show(second, "3/4")
    expect read_file("run/rig.log") == log_text(short_run)
      and read_file("run/setup.txt") == setup_text
  })
}

test "monitors that reject at the same time keep and show each other's decisions" with scenarios {
  on_machine(() => {
    write_short_run()
    monitors = [start_monitor(), start_monitor(), start_monitor()]
    for i, monitor in monitors { monitor.type_text("1{down.repeat(i)}xb") }
    for monitor in monitors { expect comes_to_show(monitor, "1/4") }
    expect read_file("run/rejected.txt").map(text => text.lines().sorted().join(" ")) == "n2 n3 n4"
  })
}

test "a rejection that can't be saved isn't shown as made" with scenarios {
  on_machine(() => {
    write_short_run()
    monitor = start_monitor()
    main_host().edit_disk(disk => disk.free_bytes = 0)
    monitor.type_text("1x")
    expect comes_to_show(monitor, "Couldn't reject sample n4")
    expect not screen(monitor).contains("× rejected")

    main_host().edit_disk(disk => disk.free_bytes = 1 << 20)
    monitor.type_text("x")
    expect comes_to_show(monitor, "× rejected") and not screen(monitor).contains("Couldn't")
  })
}

test "rejections that become unreadable are kept in force, and it says so" with scenarios {
  on_machine(() => {
    write_short_run()
    write_file("run/rejected.txt", "n4\n")
    monitor = start_monitor()
    write_file("run/rejected.txt", [0xff])
    expect comes_to_show(monitor, "Can't read the rejections") and screen(monitor).contains("2/4")

    write_file("run/rejected.txt", "")
    expect comes_to_show(monitor, "3/4") and not screen(monitor).contains("Can't")
  })
}

test "when the whole folder goes missing, rejections are kept in force, and it says so"
    with scenarios {
  on_machine(() => {
    write_short_run()
    write_file("run/rejected.txt", "n4\n")
    monitor = start_monitor()
    main_host().edit_disk(disk => disk.files.retain((path, _) => not path.contains("run/")))
    expect comes_to_show(monitor, "Can't follow the log") and screen(monitor).contains("2/4")
    expect screen(monitor).contains("Can't read the rejections")
  })
}

test "rejections outlast their file, and the next one saves them all again" with scenarios {
  on_machine(() => {
    first = start_example()
    first.type_text("x")
    expect comes_to_list(first, ["2: {rejected}", "1: {counted}"])

    delete_file("run/rejected.txt")
    expect comes_to_show(first, lost_rejections)
    expect listed(first) == ["2: {rejected}", "1: {counted}"]
    expect not becomes_true(5s, () => read_file("run/rejected.txt") is not none)

    first.type_text("{down}x")
    expect comes_to_list(first, ["2: {rejected}", "1: {rejected}"])
    expect read_file("run/rejected.txt") == "2\n1\n" and not screen(first).contains("missing")

    first.signal(:kill)
    expect comes_to_list(start_example(), ["2: {rejected}", "1: {rejected}"])
  })
}

test "a restoration saves the other rejections again, and an empty file restores all"
    with scenarios {
  on_machine(() => {
    monitor = start_example()
    monitor.type_text("x{down}x")
    expect comes_to_list(monitor, ["2: {rejected}", "1: {rejected}"])

    delete_file("run/rejected.txt")
    monitor.type_text("u")
    expect comes_to_list(monitor, ["2: {rejected}", "1: {counted}"])
    expect read_file("run/rejected.txt") == "2\n"

    write_file("run/rejected.txt", "")
    expect comes_to_list(monitor, ["2: {counted}", "1: {counted}"])
    expect not screen(monitor).contains("missing")
  })
}

test "monitors that decide at the same time after the file is lost keep every rejection"
    with scenarios {
  on_machine(() => {
    write_short_run()
    write_file("run/rejected.txt", "n1\n")
    monitors = [start_monitor(), start_monitor(), start_monitor()]
    delete_file("run/rejected.txt")
    for i, monitor in monitors { monitor.type_text("1{down.repeat(i)}xb") }
    for monitor in monitors { expect comes_to_show(monitor, "0/4") }
    expect read_file("run/rejected.txt").map(text => text.lines().sorted().join(" "))
      == "n1 n2 n3 n4"
  })
}
