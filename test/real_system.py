#!/usr/bin/env python3
"""Runs the built program beside real signals, processes and writers."""
import os
import signal
import subprocess
import time
from pathlib import Path


def start(sheet, script, *options):
    arguments = [sheet, "-c", "out", "-i", "in", *options, "--", "sh", "-c", script, "sh"]
    return subprocess.Popen([os.environ["PROGRAM"], *arguments], stdout=subprocess.PIPE, text=True)


def finish(run, exit_code=0):
    report, _ = run.communicate(timeout=60)
    assert run.returncode == exit_code, (run.returncode, report)
    return report


def wait_until(condition):
    deadline = time.monotonic() + 30
    while not condition():
        assert time.monotonic() < deadline, "gave up waiting"
        time.sleep(0.01)


def is_running(pid):
    try:
        return Path(f"/proc/{pid}/stat").read_text().split()[2] != "Z"
    except (FileNotFoundError, ProcessLookupError):
        return False


def stop_and_resume(stop, sheet_after_stop):
    sheet = Path(f"{stop.name}.csv")
    sheet.write_text("in,out\na,\nb,\nc,\n")
    for name in ["asked", "pid"]:
        Path(name).write_text("")

    # The first time that it's asked about b, it prints half an answer and hangs in a grandchild.
    script = """
        echo "$1" >> asked
        printf %s "$1"
        if [ "$1" = b ] && [ ! -s pid ]; then sleep 100 & echo $! > pid; wait; fi
        echo !
    """
    run = start(sheet, script)
    wait_until(Path("pid").read_text)
    run.send_signal(stop)
    finish(run, -stop)
    wait_until(lambda: not is_running(int(Path("pid").read_text())))
    assert sheet.read_text() == sheet_after_stop

    sheet.write_text("in,out\nc,mine\nb,\na,\n")
    finish(start(sheet, script))
    assert sheet.read_text() == "in,out\nc,mine\nb,b!\na,a!\n"
    assert Path("asked").read_text() == "a\nb\nb\n"


def time_out():
    sheet = Path("timeout.csv")
    sheet.write_text("in,out\na,\n")

    # The grandchild leaves the command's process group, so a signal to the group would miss it.
    script = "echo half; setsid sleep 100 & echo $! > timeout.pid; wait"
    report = finish(start(sheet, script, "--timeout", "3s"), 1)
    assert report == 'row 2: failed: "sh": it timed out\n0 filled, 0 outdated, 1 failed\n'
    assert sheet.read_text() == "in,out\na,\n"
    wait_until(lambda: not is_running(int(Path("timeout.pid").read_text())))


def run_away():
    sheet = Path("runaway.csv")
    sheet.write_text("in,out\na,\nb,\n")

    # Neither SIGTERM nor a closed pipe would end it. `head` bounds the harm if it isn't stopped.
    script = """
        if [ "$1" = b ]; then echo 5; exit; fi
        trap '' TERM
        setsid sleep 100 & echo $! > runaway.pid
        yes | head -c 100000000; wait
    """
    report = finish(start(sheet, script, "--timeout", "20s"), 1)
    assert report.splitlines() == [
        'row 3: filled: "5"',
        "row 2: failed: the command printed more than 32,000 bytes",
        "1 filled, 0 outdated, 1 failed",
    ], report
    assert sheet.read_text() == "in,out\na,\nb,5\n"
    wait_until(lambda: not is_running(int(Path("runaway.pid").read_text())))


def leave_a_helper_running():
    sheet = Path("helper.csv")
    sheet.write_text("in,out\na,\n")

    # Like a server that's started on first use, the helper keeps the command's standard error.
    script = "sleep 100 > /dev/null & echo $! > helper.pid; echo 5"
    try:
        finish(start(sheet, script, "--timeout", "20s"))
    finally:
        os.kill(int(Path("helper.pid").read_text()), signal.SIGKILL)
    assert sheet.read_text() == "in,out\na,5\n"


def slow_save_in_place():
    sheet = Path("slow.csv")
    with sheet.open("w") as client:
        sheet.chmod(0o640)
        client.write("in,out\na,\nhal")
        client.flush()
        run = start(sheet, 'echo "$1" | tee -a slow.asked')
        wait_until(Path("slow.csv.fill/answers").exists)
        time.sleep(0.5)
        client.write("f,\n")

    finish(run)
    assert sheet.read_text() == "in,out\na,a\nhalf,half\n"
    assert Path("slow.asked").read_text() == "a\nhalf\n"
    assert sheet.stat().st_mode & 0o777 == 0o640
    assert os.listdir("slow.csv.fill") == ["answers"]


def as_many_rows_as_a_spreadsheet_holds():
    sheet = Path("large.csv")
    rows = range(2**20 - 1)
    sheet.write_text("id,in,out\n" + "".join(f'"{row}",{row % 100},\n' for row in rows))
    report = finish(start(sheet, 'echo "$1!"'))
    assert report.endswith(f"\n{len(rows)} filled, 0 outdated, 0 failed\n")
    filled = "".join(f'"{row}",{row % 100},{row % 100}!\n' for row in rows)
    assert sheet.read_text() == "id,in,out\n" + filled


def half_of_as_many_rows():
    sheet = Path("chosen.csv")
    rows = range(2**20 - 1)

    def text(cell):
        return "half,in,out\n" + "".join(f"{row % 2},{row % 101},{cell(row)}\n" for row in rows)

    sheet.write_text(text(lambda row: ""))
    report = finish(start(sheet, 'echo "$1!"', "--only", "half=0"))
    assert report.endswith(f"\n{2**19} filled, 0 outdated, 0 failed, {2**19 - 1} skipped\n")
    assert sheet.read_text() == text(lambda row: "" if row % 2 else f"{row % 101}!")


def as_many_keyed_rows():
    sheet = Path("keyed.csv")
    rows = range(2**20 - 1)

    def text(order, weight, cell):
        return "id,in,out\n" + "".join(f"{row},{weight(row)},{cell(row)}\n" for row in order)

    def fill():
        return finish(start(sheet, 'echo "$1!"', "--key", "id")).splitlines()[-1]

    def saved():
        return {file.name: file.read_bytes() for file in Path("keyed.csv.fill").iterdir()}

    sheet.write_text(text(rows, lambda row: row % 100, lambda row: ""))
    assert fill() == f"{len(rows)} filled, 0 outdated, 0 failed"

    # The client reverses the rows, changes every weight, and types another answer in row 0.
    def weight(row):
        return (row + 1) % 100

    sheet.write_text(text(rows[::-1], weight, lambda row: f"{row % 100}!" if row else "7!"))
    assert fill() == f"0 filled, {len(rows) - 1} refreshed, 0 outdated, 0 failed, 1 typed by hand"
    refreshed = text(rows[::-1], weight, lambda row: f"{weight(row)}!" if row else "7!")
    assert sheet.read_text() == refreshed

    before = saved()
    assert fill() == "0 filled, 0 outdated, 0 failed, 1 typed by hand"
    assert saved() == before

    # They drag one key down the whole column, and type another price in every row.
    sheet.write_text("id,in,out\n" + "".join(f"1,1,{row}\n" for row in rows))
    for _ in range(2):
        assert fill() == f"0 filled, 0 outdated, 0 failed, {len(rows)} typed by hand"


# If the tests run under nohup, the program would inherit that, and rightly ignore a hangup.
signal.signal(signal.SIGHUP, signal.SIG_DFL)

stop_and_resume(signal.SIGKILL, "in,out\na,\nb,\nc,\n")
stop_and_resume(signal.SIGTERM, "in,out\na,a!\nb,\nc,\n")
stop_and_resume(signal.SIGHUP, "in,out\na,a!\nb,\nc,\n")
time_out()
run_away()
leave_a_helper_running()
slow_save_in_place()
as_many_rows_as_a_spreadsheet_holds()
half_of_as_many_rows()
as_many_keyed_rows()
