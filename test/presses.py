#!/usr/bin/env python3
# Presses Ctrl-C at the built program, $PROGRAM, while a full pipe holds it up.
import os
import signal
import subprocess
import time
from concurrent.futures import ThreadPoolExecutor

EXAMPLES = os.path.join(os.path.dirname(__file__), "..", "examples")
COMMAND = [os.environ["PROGRAM"], f"{EXAMPLES}/line.json", f"{EXAMPLES}/lemonade.json"]


def start(options, full_stream):
    """Returns the process, and the other end of the full pipe that it was given."""
    reader, writer = os.pipe()
    os.set_blocking(writer, False)
    try:
        while True:
            os.write(writer, b"\n")
    except BlockingIOError:
        os.set_blocking(writer, True)

    streams = {"stdout": subprocess.PIPE, "stderr": subprocess.PIPE, full_stream: writer}
    process = subprocess.Popen(COMMAND + options, **streams)
    os.close(writer)
    return process, os.fdopen(reader, "rb")


def wait_until(condition):
    deadline = time.monotonic() + 20
    while not condition():
        assert time.monotonic() < deadline
        time.sleep(0.01)


def press(process, times):
    for _ in range(times):
        process.send_signal(signal.SIGINT)
        time.sleep(0.05)


def resume_with_progress_held_up(file):
    jam = subprocess.run(COMMAND + ["--save", file, "--fault", "rinser=jam@1"], capture_output=True)
    assert jam.returncode == 3
    process, pipe = start(["--resume", file], "stderr")
    wait_until(lambda: not os.path.exists(file))
    return process, pipe


def presses_change_nothing_while_progress_is_held_up():
    process, pipe = resume_with_progress_held_up("progress")
    press(process, 20)
    pipe.read()
    assert process.communicate()[0].startswith(b"Interrupted during the change")
    assert process.returncode == -signal.SIGINT and os.path.exists("progress")


def presses_change_nothing_while_the_report_is_held_up():
    never_ends = ["--fault", "labeler=stall@1", "--patience", "1h"]
    process, pipe = start(["--save", "report"] + never_ends, "stdout")
    process.stderr.readline()
    press(process, 1)
    wait_until(lambda: os.path.exists("report"))
    press(process, 20)
    assert pipe.read().lstrip().startswith(b"Interrupted during the change")
    assert process.wait() == -signal.SIGINT


def a_stop_is_allowed_30_seconds():
    process, _pipe = resume_with_progress_held_up("late")
    began = time.monotonic()
    press(process, 200)
    assert process.wait(28) == -signal.SIGINT and time.monotonic() - began >= 30


def a_background_job_ignores_ctrl_c():
    script = ["sh", "-c", 'trap "" INT; exec "$@"', "sh"]
    process = subprocess.Popen(script + COMMAND, stdout=subprocess.PIPE, stderr=subprocess.PIPE)
    process.stderr.readline()
    press(process, 10)
    assert process.communicate()[0].startswith(b"Changed over") and process.returncode == 0


signal.signal(signal.SIGINT, signal.default_int_handler)  # or the program would inherit an ignore
with ThreadPoolExecutor(4) as pool:
    checks = [
        presses_change_nothing_while_progress_is_held_up,
        presses_change_nothing_while_the_report_is_held_up,
        a_stop_is_allowed_30_seconds,
        a_background_job_ignores_ctrl_c,
    ]
    list(pool.map(lambda check: check(), checks))
