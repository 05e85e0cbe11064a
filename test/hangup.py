#!/usr/bin/env python3
# Closes the terminal that the built program, $PROGRAM, is reading. That's a normal way to stop it.
import fcntl, os, pathlib, pty, subprocess, termios, time

weekend = pathlib.Path(__file__).parent / "../example/weekend.json"
keyboard, terminal = pty.openpty()
program = subprocess.Popen(
    [os.environ["PROGRAM"], weekend, "w"],
    stdin=terminal, stdout=subprocess.PIPE, stderr=subprocess.PIPE, text=True,
    start_new_session=True, preexec_fn=lambda: fcntl.ioctl(0, termios.TIOCSCTTY, 0),
)
os.close(terminal)
os.write(keyboard, b"accept 1 Bo\n")

log, deadline = pathlib.Path("w/offers.json"), time.monotonic() + 30
while not (log.exists() and '"accepted"' in log.read_text()):
    assert time.monotonic() < deadline, "the reply was never saved"
    time.sleep(0.05)

os.close(keyboard)
out, err = program.communicate(timeout=60)
assert (program.returncode, err) == (0, ""), (program.returncode, err)
assert out.startswith("SLATE (1 of 4 matches)")
