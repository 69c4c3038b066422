#!/usr/bin/env python3
"""Ticks every dish of a far larger collection than one cook would have, in the built program."""
import fcntl, json, os, pty, select, struct, subprocess, sys, tempfile, termios, time

PROGRAM = os.environ["PROGRAM"]
DISHES = int(sys.argv[1]) if len(sys.argv) > 1 else 40
DOWN = "\x1b[B"
UP = "\x1b[A"
RIGHT = "\x1b[C"
END = "\x1b[F"
REDRAW = "\x0c"  # Otherwise only the cells that have changed are sent.


def job(minutes, effort, place, may_wait):
    usual = {"title": "Job", "minutes": minutes}
    return {"usual": usual, "effort": effort, "place": place, "may_wait": may_wait}


def dish(number, last_wait):
    place = "oven" if number % 4 == 0 else "burner"
    jobs = [
        job(2 + number % 5, "hands_on", "counter", 30) | {"quicker": {"title": "Hurry", "minutes": 1}},
        job(1, "hands_on", place, 0),
        job(5 + number % 11, "waiting", place, 3),
        job(1, "hands_on", place, 5),
        job(1, "hands_on", "counter", last_wait),
    ]
    return {"name": f"Dish {number}", "jobs": jobs, "degrees": 350 + number % 3 * 25, "keeps_warm": 10}


def zone_at_dinner():
    """Returns a time zone in which it's now between 6:00 and 7:00 pm, since L goes by the clock."""
    return f"ZONE{time.gmtime().tm_hour - 18}"


def plan_everything(last_wait, start, expected, afterward=()):
    """Returns what --print gives once the screen has shown the expected text.

    `afterward` has more keys to press, each with the text that they should lead to.
    """
    with tempfile.TemporaryDirectory() as folder:
        with open(f"{folder}/notebook.json", "w") as file:
            dishes = [dish(number, last_wait) for number in range(DISHES)]
            json.dump({"dishes": dishes, "kitchen": {"pans": 3}, "mealtime": 18 * 60}, file)

        terminal, child_end = pty.openpty()
        fcntl.ioctl(terminal, termios.TIOCSWINSZ, struct.pack("HHHH", 24, 80, 0, 0))
        command = [PROGRAM, "--folder", folder]
        settings = os.environ | {"TZ": zone_at_dinner()}
        form = subprocess.Popen(
            command, stdin=child_end, stdout=child_end, env=settings, start_new_session=True
        )
        try:
            wait_for(terminal, "What's for dinner?")
            planning = f" {DOWN}" * DISHES + f"\r\r{start}\r\r\r\r"
            for keys, text in [(planning, expected), *afterward]:
                began = time.monotonic()
                os.write(terminal, (keys + REDRAW).encode())
                wait_for(terminal, text)
                print(f"{text}: {time.monotonic() - began:.1f} s")
            os.write(terminal, b"\x03")
            wait_for(terminal, "\x1b[?1049l")
            assert form.wait(30) == 130
        finally:
            form.kill()
        return subprocess.run(command + ["--print"], capture_output=True, text=True).stdout


def wait_for(terminal, text):
    seen, deadline = b"", time.monotonic() + 120
    while text.encode() not in seen:
        ready, _, _ = select.select([terminal], [], [], max(deadline - time.monotonic(), 0))
        assert ready, f"it didn't show {text!r}, but {seen[-2000:]!r}"
        seen += os.read(terminal, 65536)


assert plan_everything(1000, "0001", "Dinner at 6:00 pm").count(": Job (") == DISHES * 5
assert plan_everything(1000, "5", "couldn't find a plan") == ""
assert plan_everything(10, "0001", "couldn't find a plan") == ""

# He's a little late with the first job, and then as late as he can be with the last.
running_late = [
    ("l", "Have you begun any job below this one?"),
    ("n2\r", "2\u00a0late"),
    (f"{END}{UP}l60\r", "a way to catch up by 6:00 pm"),
    ("y", "Dinner at 7:00 pm"),
]
caught_up = " ".join(plan_everything(1000, "0001", "Dinner at 6:00 pm", running_late).split())
assert caught_up.count(": Job (") == DISHES * 5 and caught_up.count(" late)") == 2

# He records a minute for the last job, which takes two at his new pace, and plans again.
going_quicker = [
    (f"r{END}\r", "What's for dinner?"),  # Esc would run together with the next key.
    (f"\r\r\r\r\r{RIGHT}\r", "Dinner at 6:00 pm"),
    (f"r{END}", "How long did the jobs take?"),
    ("1", "took 1"),
    ("\r", "What's for dinner?"),
    ("\r" * 6, "Dinner at 6:00 pm"),
]
quicker = plan_everything(1000, "0001", "Dinner at 6:00 pm", going_quicker)
assert quicker.count("Job (1 min)") == DISHES * 2 + 1
