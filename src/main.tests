// These tests run the real main on a simulated machine, where waiting takes no time.
import time
import extra/tui
import server/scenarios {
  CommandResult, HostProcess, becomes_true, read_file, run_command, start_command, write_file,
}
import ./cook { down, form_keys, left, right }
import ./first_dishes
import ./samples { named, plan_of }

// Ticks the first dish, and plans it from 3 pm for 7 pm.
const plan_chicken = " " + form_keys(mealtime: "7", start: "3")

// Returns the keys that tick these first dishes, which are in the first page's order, and plan them
// from 1 pm.
fn plan_keys(names: [Str]) -> Text {
  var keys = "", row = 0
  for name in names {
    next = first_dishes.all.find_where(dish => dish.name == name) else panic("no {name}")
    keys.add("{down.repeat(next - row)} ")
    row = next
  }

  keys + form_keys(start: "1")
}

// The screen is drawn with escape codes between these words, so only a printed list has them so.
const printed_ending = "  EAT   Dinner is ready."

fn screen(form: HostProcess) -> Text {
  var pane = tui.Pane.new(80, 24, 0)
  _ = pane.push(form.terminal_output().bytes)
  pane.frame(0).text()
}

// Types the keys, and waits for the screen to show the text.
fn press(form: HostProcess, keys: Str, expected: Str) {
  form.type_text(keys)
  expect becomes_true(2s, () => screen(form).contains(expected))
}

fn open_form() -> HostProcess {
  form = start_command("--folder home", has_terminal: true)
  press(form, "", "What's for dinner?")
  form
}

fn set_clock(since_midnight: Duration) {
  now = time.time_of_day(Clock.now())
  scenarios.move_clock(since_midnight - (1h * now.hour + 1m * now.minute + 1s * now.second))
}

fn printed_heading() -> Text { run_command("--folder home --print").stdout.cut('\n').0 }

test "the list is printed when he quits from it, and is there the next time" with scenarios {
  scenarios.run(main, autostart: false, () => {
    expect run_command("--folder home --print")
      == CommandResult { exit_code: 1, stderr: "dinner: no dinner has been planned yet\n" }

    form = open_form()
    form.type_text("{plan_chicken}q")
    expect form.wait_for_exit(2s) == 0 and form.stdout().contains(" 6:17 pm  DO    Roast chicken")
    expect form.stdout().contains(printed_ending)
    expect printed_heading() == "Dinner at 7:00 pm: Roast chicken thighs"
    press(open_form(), " \r", "7:00 pm")
  })
}

test "the example in README.md prints its list" with scenarios {
  scenarios.run(main, autostart: false, () => {
    form = open_form()
    form.type_text(plan_keys(["Baked salmon", "Peas"]) + "q")
    expect form.wait_for_exit(2s) == 0
    expected = timed_list.to_text(plan_of(named(["Baked salmon", "Peas"])))
    expect run_command("--folder home --print") == CommandResult { exit_code: 0, stdout: expected }
  })
}

test "no list is printed when he quits from the question about later jobs" with scenarios {
  scenarios.run(main, autostart: false, () => {
    set_clock(17h + 40m)
    form = open_form()
    press(
      form,
      plan_keys(["Roast chicken thighs", "Mashed potatoes"]),
      "chicken thighs and Mashed potatoes",
    )
    press(form, "l", "Have you begun any job below this one?")
    form.type_text("q")
    expect form.wait_for_exit(2s) == 0 and not form.stdout().contains(printed_ending)
  })
}

test "no list is printed after Ctrl-C" with scenarios {
  scenarios.run(main, autostart: false, () => {
    form = open_form()
    press(form, plan_keys(["Peas"]), "Dinner at 6:00 pm: Peas")
    form.type_text("\x03")
    expect form.wait_for_exit(2s) == 130 and not form.stdout().contains(printed_ending)
  })
}

test "with no key pressed, the time changes and the terminal's bell rings once" with scenarios {
  scenarios.run(main, autostart: false, () => {
    form = open_form()
    press(form, plan_chicken, "Dinner at 7:00 pm")
    set_clock(18h + 16m)
    scenarios.wait(58s)
    expect screen(form).contains("It's 6:16 pm.") and not form.terminal_output().contains(bell)
    scenarios.wait(4s)
    expect screen(form).contains("It's 6:17 pm.") and form.terminal_output().count(bell) == 1
    scenarios.wait(2m)
    expect screen(form).contains("It's 6:19 pm.") and form.terminal_output().count(bell) == 1
  })
}

test "a list made by catching up is printed, and is there the next time" with scenarios {
  scenarios.run(main, autostart: false, () => {
    form = open_form()
    press(form, "{plan_keys(["Peas"])}l3\ryl2\ry", "Dinner at 6:05 pm")
    form.type_text("q")
    expect form.wait_for_exit(2s) == 0 and form.stdout().contains("water (1 min, 5 late)")
    expect run_command("--folder home --print").stdout.contains("water (1 min, 5 late)")
    again = open_form()
    press(again, "l", "Dinner at 6:05 pm")
    press(again, "l1\ry", "6\u{a0}late")
  })
}

test "Ctrl-C and signals keep his work, and put the terminal back" with scenarios {
  scenarios.run(main, autostart: false, () => {
    form = open_form()
    press(form, plan_chicken, "Dinner at 7:00 pm")
    status = each(130, 143, 129)
    match status {
      130 => form.type_text("\x03")
      143 => form.signal(:term)
      else => form.signal(:hup)
    }

    leave_full_screen = "\x1b[?1049l"
    expect form.wait_for_exit(6s) == status and form.terminal_output().contains(leave_full_screen)
    expect printed_heading() == "Dinner at 7:00 pm: Roast chicken thighs"
  })
}

test "his work is there after a power cut" with scenarios {
  scenarios.run(main, autostart: false, () => {
    press(open_form(), plan_chicken, "Dinner at 7:00 pm")
    scenarios.wait(1s)
    scenarios.power_loss()
    expect printed_heading() == "Dinner at 7:00 pm: Roast chicken thighs"
  })
}

test "a second copy of the form is turned away, but the list can still be printed" with scenarios {
  scenarios.run(main, autostart: false, () => {
    first = open_form()
    second = start_command("--folder home", has_terminal: true)
    press(first, plan_chicken, "Dinner at 7:00 pm")
    expect second.wait_for_exit(2s) == 1 and screen(second).contains("already open")
    scenarios.wait(1s)
    expect printed_heading() == "Dinner at 7:00 pm: Roast chicken thighs"
  })
}

test "a full disk is reported, and the save is tried again" with scenarios {
  scenarios.run(main, autostart: false, () => {
    form = open_form()
    scenarios.set_disk_fault(:full)
    press(form, plan_chicken, "Not saved yet")
    scenarios.set_disk_fault(:ok)
    expect becomes_true(2s, () => not screen(form).contains("Not saved yet"))
    expect printed_heading() == "Dinner at 7:00 pm: Roast chicken thighs"

    scenarios.set_disk_fault(:full)
    form.type_text("\x1b\r8q")
    expect form.wait_for_exit(2s) == 1 and form.terminal_output().contains("couldn't be saved")
    scenarios.set_disk_fault(:ok)
    expect printed_heading() == "Dinner at 7:00 pm: Roast chicken thighs"
  })
}

// Leaves the form on the page for recording, with 9 minutes saved for a job that was planned as 6.
fn record_nine() -> HostProcess {
  form = open_form()
  press(form, "{plan_chicken}r9", "took 9")
  scenarios.wait(1s)
  form
}

test "a quicker time is there after he quits and comes back" with scenarios {
  scenarios.run(main, autostart: false, () => {
    plan_potatoes = plan_keys(["Mashed potatoes"])
    form = open_form()
    press(form, "{plan_potatoes}r{left.repeat(3)}", "took 5")
    form.type_text("q")
    expect form.wait_for_exit(2s) == 0
    expect run_command("--folder home --print").stdout
      .contains("5:23 pm  DO    Mashed potatoes: Peel")
    press(open_form(), plan_potatoes, "5:26 pm  DO    Mashed potatoes: Peel")
  })
}

test "a change that he undoes after its save failed isn't left in the file" with scenarios {
  scenarios.run(main, autostart: false, () => {
    form = record_nine()

    // After one sync the new file is already in place, though the save still fails.
    scenarios.set_disk_fault(:error_after(each(0, 1)))
    press(form, left, "Not saved yet")
    press(form, right, "took 9")
    scenarios.set_disk_fault(:ok)
    form.type_text("q")
    expect form.wait_for_exit(2s) == 0
    press(open_form(), "r", "took 9")
  })
}

test "whatever fails as a time is saved, he has his dishes and the old time or the new"
    with scenarios {
  scenarios.run(main, autostart: false, () => {
    form = record_nine()
    var status: Int? = none
    simulate(() => {
      form.type_text("{right}q")
      status = form.wait_for_exit(30s)
    })

    scenarios.power_loss()
    saved = storage.decode(read_file("home/notebook.json") else panic("the notebook is gone"))
    extra = saved.dishes[0].jobs[0].usual.extra
    expect extra == 4 or (extra == 3 and status != 0)

    var expected = first_dishes.all
    expected[0].jobs[0].usual.extra = extra
    expect saved.dishes == expected
  })
}

test "a file that isn't a notebook is left alone" with scenarios {
  scenarios.run(main, autostart: false, () => {
    write_file("home/notebook.json", "shopping list")
    form = start_command("--folder home", has_terminal: true)
    expect form.wait_for_exit(2s) == 1 and form.terminal_output().contains("left as it is")
    expect read_file("home/notebook.json") == "shopping list"
  })
}

test "it says so if there's no terminal" with scenarios {
  scenarios.run(main, autostart: false, () => {
    result = run_command("--folder home")
    expect result.exit_code == 1 and result.stderr.contains("can't use the terminal")
  })
}
