#!/usr/bin/env python3
# Pastes replies into a real terminal, and stops the built program, $PROGRAM, while it's busy or idle.
import fcntl, functools, json, os, pathlib, pty, random, re, signal, subprocess, tempfile
import termios, time

EXAMPLE = pathlib.Path(__file__).parent / "../example"


# A run that has a terminal as its input. `typed_ahead` is typed as it starts.
class Sitting:
    def __init__(self, weekend, folder, shell=(), typed_ahead=""):
        self.folder = pathlib.Path(folder)
        self.keyboard, self.terminal = pty.openpty()
        self.modes = termios.tcgetattr(self.terminal)
        self.program = subprocess.Popen(
            [*shell, os.environ["PROGRAM"], weekend, folder],
            stdin=self.terminal, stdout=subprocess.PIPE, stderr=subprocess.PIPE, text=True,
            start_new_session=True, preexec_fn=lambda: fcntl.ioctl(0, termios.TIOCSCTTY, 0),
        )
        self.type(typed_ahead)
        self.wait_for_log('"number"')

    def wait_for_log(self, text):
        log, deadline = self.folder / "offers.json", time.monotonic() + 60
        while not (log.exists() and text in log.read_text()):
            assert time.monotonic() < deadline, f"{text} was never saved"
            time.sleep(0.02)

    def type(self, text):
        assert os.write(self.keyboard, text.encode()) == len(text)

    def stop(self, how):
        if how == "Ctrl-C":
            self.type("\x03")
        elif how == "hang-up":
            os.close(self.keyboard)
        else:
            self.program.send_signal(signal.SIGINT)

    # Returns the exit code, the report and standard error.
    def finish(self):
        out, err = self.program.communicate(timeout=60)
        return self.program.returncode, out, err

    # The shell has to find the terminal as it was, with none of our input in it.
    def expect_a_clean_terminal(self):
        assert termios.tcgetattr(self.terminal) == self.modes and os.get_blocking(self.terminal)
        self.type("ls\n")
        assert os.read(self.terminal, 4096) == b"ls\n"


def offers(folder):
    return json.loads(pathlib.Path(folder, "offers.json").read_text())["history"]["offers"]


def accepted(folder):
    return {it["number"] for it in offers(folder) if it["ending"]["outcome"] == "accepted"}


# With so few kickoffs, each decline takes a long rematch.
def write_slow_weekend(path, match_count):
    day = "2027-01-09"
    pathlib.Path(path).write_text(json.dumps({
        "rest_minutes": 20, "travel_kmh": 40, "regions": ["north"],
        "venues": [{"name": f"V{n}", "location": {"lat": 53.7 + n / 10, "lon": -1.5}} for n in (0, 1)],
        "clubs": [{"name": "Town", "teams": ["Red", "Blue"]}],
        "matches": [{
            "name": f"M{i}", "start": f"{day} {9 + i % 3 * 3:02}:00", "end": f"{day} {10 + i % 3 * 3}:00",
            "venue": f"V{i % 2}", "home": "Red", "away": "Blue",
            "referee_grade": 1 + i // 3 % 3, "assistant_grades": [1, 1],
        } for i in range(match_count)],
        "officials": [{
            "name": f"O{i}", "region": "north", "grade": 1 + i % 4, "home": {"lat": 53.7, "lon": -1.5},
            "available": [{"from": f"{day} 08:00", "to": f"{day} 18:00"}], "conflicts": [],
        } for i in range(match_count * 7 // 12)],
    }))


# Every tenth is a decline.
def replies(folder, rng, count):
    return [
        f"{'decline' if at % 10 == 9 else 'accept'} {it['number']} {it['official']}\n"
        for at, it in enumerate(rng.sample(offers(folder), count))
    ]


# Returns the acceptances that these lines give when they come through a pipe.
@functools.cache
def accepted_from_pipe(weekend, text):
    folder = tempfile.mkdtemp(dir=".")
    subprocess.run(
        [os.environ["PROGRAM"], weekend, folder],
        input=text, text=True, capture_output=True, check=True,
    )
    return accepted(folder)


def dropped(number):
    return f"slate: line {number} and any after it: the terminal may have dropped them\n"


def without_notes(err):
    return re.sub(r"slate: (line \d+: ignored, as|can't send to north).*\n", "", err)


# If it was still busy at a hang-up, it can't know that no more lines had been entered.
def expect_all_heard(how, line_count, code, err):
    endings = [(0, "")] + ([(1, dropped(line_count + 1))] if how == "hang-up" else [])
    assert (code, without_notes(err)) in endings, (how, code, err)


def test_a_large_weekend(how):
    write_slow_weekend("large.json", 600)
    sitting = Sitting("large.json", f"large {how}")
    lines = replies(sitting.folder, random.Random(1), 100)
    sitting.type("".join(lines))
    time.sleep(1)
    sitting.stop(how)
    code, _, err = sitting.finish()

    # On a slow machine the five seconds run out, as they do after any signal.
    late = re.search(r"slate: line (\d+) and any after it: skipped, as there was no time left\n", err)
    heard = lines[:int(late[1]) - 1] if late else lines
    expected = accepted_from_pipe("large.json", "".join(heard))
    assert accepted(sitting.folder) == expected, (how, len(accepted(sitting.folder)), len(expected))
    if late:
        assert (code, without_notes(err)) == (1, late[0]), (how, code, err)
    else:
        expect_all_heard(how, 100, code, err)


def test_a_region_that_is_down(how):
    blocker = pathlib.Path(f"down {how}/outbox/north")
    blocker.parent.mkdir(parents=True)
    blocker.touch()
    sitting = Sitting(EXAMPLE / "weekend.json", f"down {how}")
    time.sleep(2)
    sitting.type((EXAMPLE / "replies.txt").read_text())
    time.sleep(0.5)
    sitting.stop(how)
    blocker.unlink()
    code, out, err = sitting.finish()
    assert out.startswith("SLATE (3 of 4 matches)"), (how, out.splitlines()[0])
    expect_all_heard(how, 7, code, err)


# However the lines are timed, and however it's stopped, they count as they do from a pipe.
def test_a_drawn_sitting(how, count):
    rng = random.Random(count)
    write_slow_weekend("small.json", 150)
    sitting = Sitting("small.json", f"drawn {count} {how}")
    lines = replies(sitting.folder, rng, count)
    cuts = sorted(rng.randint(0, len(lines)) for _ in range(2))
    for paste in lines[:cuts[0]], lines[cuts[0]:cuts[1]]:
        sitting.type("".join(paste))
        time.sleep(rng.choice([0, 0.01, 0.3]))

    # A line that was never entered doesn't count, and the key may come in the same write.
    last = "".join(lines[cuts[1]:]) + rng.choice(["", "withdraw O1"])
    if how == "Ctrl-C":
        sitting.type(last + "\x03")
    else:
        sitting.type(last)
        time.sleep(0.5 if how == "hang-up" else 0.01)
        sitting.stop(how)

    code, _, err = sitting.finish()
    expected = accepted_from_pipe("small.json", "".join(lines))
    assert accepted(sitting.folder) == expected, (how, count)
    assert not any(it["is_given_up"] for it in offers(sitting.folder))
    expect_all_heard(how, len(lines), code, err)
    if how != "hang-up":
        sitting.expect_a_clean_terminal()


# Closing the terminal is a normal way to stop it, so once it's idle there must be no warning.
def test_an_idle_hang_up():
    sitting = Sitting(EXAMPLE / "weekend.json", "idle", typed_ahead="accept 1 Bo\n")
    os.close(sitting.terminal)
    sitting.wait_for_log('"accepted"')
    sitting.stop("hang-up")
    code, out, err = sitting.finish()
    assert (code, err) == (0, ""), (code, err)
    assert out.startswith("SLATE (1 of 4 matches)")


# The program is held still, so no way of reading could save the line.
def test_a_line_that_is_dropped():
    sitting = Sitting(EXAMPLE / "weekend.json", "dropped")

    # Its notes on the repeats fill the pipe that we haven't read yet, which keeps it busy.
    sitting.type("accept 1 Bo\n" * 2000)
    time.sleep(1)
    sitting.program.send_signal(signal.SIGSTOP)
    os.waitpid(sitting.program.pid, os.WUNTRACED)
    sitting.type("accept 2 Ann\n")
    sitting.stop("hang-up")
    sitting.program.send_signal(signal.SIGCONT)
    time.sleep(0.5)
    code, _, err = sitting.finish()
    assert (code, without_notes(err), accepted("dropped")) == (1, dropped(2001), {1}), err[-200:]


# The first Ctrl-D passes on a line that has no ending, and the second ends the input.
def test_the_end_of_the_input():
    sitting = Sitting(EXAMPLE / "weekend.json", "ended")
    sitting.type("accept 1 Bo\naccept 2 Ann\x04\x04")
    code, _, err = sitting.finish()
    assert (code, err, accepted("ended")) == (0, "", {1, 2}), err
    sitting.expect_a_clean_terminal()


# A job in the background may not change the terminal's modes, and still has to send its offers.
def test_a_job_in_the_background():
    script = 'set -m; "$@" & until [ -e stop ]; do sleep 0.1; done; kill $!; wait $!'
    sitting = Sitting(EXAMPLE / "weekend.json", "background", ["sh", "-c", script, "sh"])
    time.sleep(0.5)
    pathlib.Path("stop").touch()
    assert sitting.finish()[0] == 0


for how in ["Ctrl-C", "hang-up", "kill -INT"]:
    for count in [0, 1, 5, 12, 60, 250]:
        test_a_drawn_sitting(how, count)
    test_a_large_weekend(how)
    test_a_region_that_is_down(how)
test_an_idle_hang_up()
test_a_line_that_is_dropped()
test_the_end_of_the_input()
test_a_job_in_the_background()
