#!/usr/bin/env python3
# Times diff and apply on five pairs of nightly exports, and checks each round trip.
#
#     slow/exports.py FOLDER PROGRAM [OTHER_PROGRAM]
#
# The pairs take 8 GB. They're made in FOLDER, unless they're there already. With a second program,
# such as an earlier build, both are timed, and their reports have to be the same.
import filecmp
import multiprocessing
import os
import random
import subprocess
import sys
import time

LINES = 20_000_000
ROUNDS = 3
CITIES = [b"Lisbon", b"Oslo", b"Nairobi", b"Montevideo", b"Osaka", b"Perth", b"Toronto"]
STATES = [b"paid", b"open", b"shipped", b"returned"]


def csv_row(rng, number):
    bits = rng.getrandbits(64)
    return b"%d,customer-%08x@example.com,%s,2026-%02d-%02d,%d.%02d,%s\n" % (
        number, bits >> 32, CITIES[bits % 7], bits % 12 + 1, bits % 28 + 1,
        bits % 9_999_991, bits % 100, STATES[bits >> 8 & 3],
    )


def json_line(rng, number):
    place = number % 6
    if place == 1:
        return b'    "id": %d,\n' % (number // 6)
    if place == 2:
        return b'    "to": "%s",\n' % rng.choice(CITIES)
    if place == 3:
        return b'    "qty": %d,\n' % rng.randrange(100)
    if place == 4:
        return b'    "is": "%s"\n' % rng.choice(STATES)
    return b"  {\n" if place == 0 else b"  },\n"


def with_edits(rng, lines, count, make_line):
    """Changes, adds or removes a line at each of `count` places."""
    result, at = [], 0
    for place in sorted(rng.sample(range(len(lines)), count)):
        result += lines[at:place]
        line = make_line(rng, 6 * LINES + place)
        result += rng.choice([[line], [line, lines[place]], []])
        at = place + 1
    return result + lines[at:]


def with_moves(rng, lines):
    for _ in range(30):
        size = rng.randint(100, 50_000)
        at = rng.randrange(len(lines) - size)
        block = lines[at : at + size]
        del lines[at : at + size]
        to = rng.randrange(len(lines))
        lines[to:to] = block
    return lines


def save(name, lines):
    with open(name, "wb") as file:
        file.write(b"".join(lines))


def make_pairs():
    rng = random.Random(1)
    rows = [csv_row(rng, number) for number in range(LINES)]
    save("old.csv", rows)
    save("a.csv", with_edits(rng, rows, 100, csv_row))
    save("b.csv", with_moves(rng, with_edits(rng, rows, LINES // 100, csv_row)))
    save("c.csv", with_moves(rng, with_edits(rng, rows, LINES // 10, csv_row)))
    rng.shuffle(rows)
    save("d.csv", rows)
    rows = [json_line(rng, number) for number in range(LINES)]
    save("old.json", rows)
    save("e.json", with_moves(rng, with_edits(rng, rows, LINES // 100, json_line)))


def run(command, written, exit_code):
    """Returns the best time and the peak memory. Whatever is printed goes to the file `printed`."""
    times, peak = [], 0
    for _ in range(ROUNDS):
        if os.path.exists(written):
            os.remove(written)
        os.sync()
        with open("printed", "wb") as file:
            start = time.monotonic()
            # A Popen that's dropped reaps a child that has ended, so it has to outlive the wait.
            process = subprocess.Popen(command, stdout=file)
            _, status, usage = os.wait4(process.pid, 0)
            times.append(time.monotonic() - start)
        assert os.waitstatus_to_exitcode(status) == exit_code, (command, status)
        peak = max(peak, usage.ru_maxrss)
    return f"{min(times):5.2f} s {peak // 1024:5} MB"


def main():
    programs = [os.path.abspath(path) for path in sys.argv[2:]]
    os.makedirs(sys.argv[1], exist_ok=True)
    os.chdir(sys.argv[1])
    if not os.path.exists("e.json"):
        # A child's peak memory starts at its parent's, so this process has to stay small.
        maker = multiprocessing.Process(target=make_pairs)
        maker.start()
        maker.join()

    for new in ["a.csv", "b.csv", "c.csv", "d.csv", "e.json"]:
        old = "old" + new[1:]
        for index, program in enumerate(programs):
            report = f"report{index}"
            diff = run([program, "diff", old, new], "printed", 1)
            os.replace("printed", report)
            saved = run([program, "apply", old, report, "--out", "saved"], "saved", 0)
            printed = run([program, "apply", old, report], "printed", 0)
            filecmp.clear_cache()
            for pair in [(new, "saved"), (new, "printed"), (report, "report0")]:
                assert filecmp.cmp(*pair, shallow=False), f"{new}: {pair} differ"
            name = os.path.basename(program)
            print(f"{new[0]} {name}: diff {diff}, apply {printed}, --out {saved}", flush=True)


if __name__ == "__main__":
    main()
