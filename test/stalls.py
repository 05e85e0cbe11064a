#!/usr/bin/env python3
# Keeps holding up the built program, $PROGRAM, as it catches up after a signal, like a machine that's
# overloaded. Its pipe is never empty, so it has to say that it left lines unread.
import concurrent.futures, os, pathlib, signal, subprocess, time

WEEKEND = pathlib.Path(__file__).parent / "../example/weekend.json"


def stall(folder):
    writer = subprocess.Popen(["yes", " " * 2000], stdout=subprocess.PIPE)
    program = subprocess.Popen(
        [os.environ["PROGRAM"], WEEKEND, folder],
        stdin=writer.stdout, stdout=subprocess.DEVNULL, stderr=subprocess.PIPE, text=True,
    )
    writer.stdout.close()
    deadline = time.monotonic() + 60
    while not pathlib.Path(folder, "offers.json").exists():
        assert time.monotonic() < deadline, "the offers were never saved"
        time.sleep(0.02)

    program.terminate()
    while program.poll() is None and time.monotonic() < deadline:
        program.send_signal(signal.SIGSTOP)
        time.sleep(0.025)
        program.send_signal(signal.SIGCONT)
        time.sleep(0.002)

    _, err = program.communicate(timeout=60)
    writer.wait()
    assert program.returncode == 1 and err.endswith("as there was no time left\n"), (folder, err)


with concurrent.futures.ThreadPoolExecutor(4) as pool:
    list(pool.map(stall, "abcd"))
