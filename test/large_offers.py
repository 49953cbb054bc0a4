#!/usr/bin/env python3
# Runs the built program on 60 dyes from violet to far red.
import math
import os
import re
import subprocess
import xml.etree.ElementTree as ElementTree
from pathlib import Path

TOO_MANY = "Warning: There were too many panels to try them all. Another may be better.\n"
ALL_LASERS = "405+488+561+640"
ORDINARY = [(405, 425, 475), (488, 500, 550), (561, 570, 600), (561, 605, 655), (640, 665, 750)]


def write_curve(path, level):
    path.parent.mkdir(parents=True, exist_ok=True)
    path.write_text("".join(f"{x},{level(x):.6f}\n" for x in range(300, 901)))


def hill(past_peak):
    """Steep on one side, with a long tail on the other. It ends at 0, so nothing is guessed."""
    if past_peak > 200:
        return 0
    if past_peak < 0:
        return math.exp(-((past_peak / 20) ** 2))
    return 0.7 * math.exp(-((past_peak / 32) ** 2)) + 0.3 * math.exp(-past_peak / 45)


def write_lab(lab, channels, peaks):
    rows = ["channel,lasers,filters"]
    for i, (lasers, low, high) in enumerate(channels):
        write_curve(Path(lab, "filters", f"{i}.csv"), lambda x: 0.9 * (low <= x <= high))
        rows.append(f"Channel {i},{lasers},{i}")
    Path(lab, "channels.csv").write_text("\n".join(rows))
    for i, peak in enumerate(peaks):
        write_curve(Path(lab, "dyes", f"D{i:02}", "absorption.csv"), lambda x: hill(peak - x))
        write_curve(Path(lab, "dyes", f"D{i:02}", "emission.csv"), lambda x: hill(x - peak - 25))


def run(*arguments):
    result = subprocess.run([os.environ["PROGRAM"], *arguments], capture_output=True, text=True, check=True)
    ElementTree.fromstring(result.stdout)
    return result.stderr


def pick(lab, count, *options):
    """Checks that naming the picked dyes gives the same summary. Returns them, and the whole summary."""
    summary = run(lab, "--add", str(count), *options)
    dyes = re.match(r"Picked (.+), with", summary)[1].split(", ")
    named = run(lab, *dyes, *options)
    assert named.count(" goes in ") == count and summary.removesuffix(TOO_MANY).endswith(named), summary
    return dyes, summary


def check_five_channels():
    spread = [390 + 280 * i / 59 for i in range(60)]
    write_lab("spread", ORDINARY, spread)
    write_lab("all-lasers", [(ALL_LASERS, low, high) for _, low, high in ORDINARY], spread)
    write_lab("twins", ORDINARY, [405, 490, 555, 590, 645] * 12)
    for lab in ["spread", "all-lasers", "twins"]:
        for options in [[], ["--limit", "0"], ["--limit", "100"], ["--min-share", "0"]]:
            dyes, summary = pick(lab, 5, *options)
            assert TOO_MANY not in summary and summary.count("worst cross-talk") == 4, summary
            assert lab != "twins" or dyes == ["D00", "D01", "D02", "D03", "D04"], summary


def check_too_many():
    """A spectral detector with 32 channels, most of which suit several dyes."""
    channels = [(ALL_LASERS, 420 + 9 * i, 428 + 9 * i) for i in range(32)]
    write_lab("spectral", channels, [390 + 280 * i / 59 for i in range(60)])
    dyes, summary = pick("spectral", 10)
    assert summary.endswith(TOO_MANY) and run("spectral", "--add", "10") == summary, summary

    # The dyes are still spread out, and not bunched at one end of those on offer.
    numbers = [int(dye[1:]) for dye in dyes]
    assert all(after - before > 1 for before, after in zip(numbers, numbers[1:])), summary

    # There are only two panels here, but neither one's best channels can be found in time.
    summary = run("spectral", *(f"D{i:02}" for i in range(0, 58, 2)), "D57/D58")
    assert summary.endswith("Another may leak less.\n" + TOO_MANY), summary


check_five_channels()
check_too_many()
