#!/usr/bin/env python3
# Runs the built program on the example and on a large facility. It reads each chart as XML, and
# checks the example's numbers against a plain calculation of its own.
import bisect
import itertools
import math
import os
import re
import subprocess
import xml.etree.ElementTree as ElementTree
from pathlib import Path

EXAMPLE = Path(__file__).resolve().parent.parent / "example"


def run(folder, dyes, limit):
    """Checks the rules that any chart has to keep, and returns the channels and the leaks."""
    command = [os.environ["PROGRAM"], str(folder), *dyes, "--limit", str(limit)]
    result = subprocess.run(command, capture_output=True, text=True, check=True)
    channel_of = dict(re.findall(r"^(.+) goes in (.+), with", result.stderr, re.M))
    assert len(set(channel_of.values())) == len(channel_of), result.stderr

    sentences = re.findall(r"^  (.+)", result.stderr, re.M)
    parts = list(ElementTree.fromstring(result.stdout).iter())
    assert [part.text for part in parts if part.get("class") == "listed"] == sentences
    shaded = [part[0].text for part in parts if part.get("class") == "leak"]
    assert sorted(shaded) == sorted(sentences * 2)
    warnings = " ".join(re.findall(r"^Warning: (.+)", result.stderr, re.M))
    assert " ".join(part.text for part in parts if part.get("class") == "warning") == warnings

    leaks = re.findall(r"^  (.+) leaks (.+)% into (.+?),", result.stderr, re.M)
    return channel_of, {(dye, channel): float(percent) for dye, percent, channel in leaks}


def check_zoomed(folder, dyes, ranges):
    """Checks that a range leaves the summary as it is, and each leak listed and shaded in a close-up."""
    command = [os.environ["PROGRAM"], str(folder), *dyes]
    summary = subprocess.run(command, capture_output=True, text=True, check=True).stderr
    sentences = re.findall(r"^  (.+)", summary, re.M)
    for wavelengths in ranges:
        result = subprocess.run([*command, "--range", wavelengths], capture_output=True, text=True, check=True)
        assert result.stderr == summary, wavelengths
        parts = list(ElementTree.fromstring(result.stdout).iter())
        assert [part.text for part in parts if part.get("class") == "listed"] == sentences
        close_ups = parts[[part.text for part in parts].index("What each detector sees"):]
        shaded = {part[0].text for part in close_ups if part.get("class") == "leak" and part[1].get("points")}
        assert shaded == set(sentences), wavelengths


def read_curve(path, is_dye):
    header, *rows = path.read_text().splitlines()
    if ";" in header:
        rows = [row.replace(",", ".").replace(";", ",") for row in rows]
    xs, ys = zip(*(map(float, row.split(",")) for row in rows))
    scale = max(ys) if is_dye else 100 if "%" in header else 1

    def level(x):
        if not xs[0] < x < xs[-1]:
            return 0 if path.name == "emission.csv" else ys[0 if x <= xs[0] else -1] / scale
        i = bisect.bisect(xs, x)
        return (ys[i - 1] + (ys[i] - ys[i - 1]) * (x - xs[i - 1]) / (xs[i] - xs[i - 1])) / scale

    return level


def plain_signals(dye):
    absorption = read_curve(EXAMPLE / "dyes" / dye / "absorption.csv", True)
    emission = read_curve(EXAMPLE / "dyes" / dye / "emission.csv", True)
    slices = [300.05 + i / 10 for i in range(7000)]
    signals = {}
    for row in (EXAMPLE / "channels.csv").read_text().splitlines()[1:]:
        channel, laser, names = row.split(",")
        filters = [read_curve(EXAMPLE / "filters" / f"{name}.csv", False) for name in names.split(" + ")]
        passed = sum(emission(x) * math.prod(each(x) for each in filters) for x in slices)
        signals[channel] = absorption(float(laser)) * passed / sum(map(emission, slices))
    return signals


def check_example():
    signals = {path.name: plain_signals(path.name) for path in sorted((EXAMPLE / "dyes").iterdir())}
    for dyes in [*itertools.combinations(signals, 2), tuple(signals)]:
        channel_of, leaks = run(EXAMPLE, dyes, 0.5)
        for dye in dyes:
            own = channel_of.get(dye)
            whole = signals[dye][own] if own else max(signals[dye].values())
            assert whole >= max(signals[dye].values()) / 2, (dye, own)
            for channel, signal in signals[dye].items():
                percent = 100 * signal / whole
                assert ((dye, channel) in leaks) == (channel != own and percent > 0.5), (dye, channel)
                if (dye, channel) in leaks:
                    assert -0.01 < leaks[dye, channel] - percent < 0.11, (dye, channel, percent)

    check_zoomed(EXAMPLE, signals, [f"{low}-{low + 20}" for low in range(380, 920, 20)])


def write_curve(path, step, level):
    path.parent.mkdir(parents=True, exist_ok=True)
    points = (300 + i * step for i in range(int(600 / step)))
    path.write_text("".join(f"{x:.3f},{level(x):.6f}\n" for x in points))


def check_large():
    """A spectral detector with 32 channels, and 30 dyes that all overlap, with up to 6000 samples."""
    lab = Path("large")
    dyes = [f"Dye {i}" for i in range(30)]
    for i, dye in enumerate(dyes):
        for name, peak in [("absorption", 410 + 8 * i), ("emission", 440 + 8 * i)]:
            write_curve(lab / "dyes" / dye / f"{name}.csv", 0.1 + i / 100, lambda x: math.exp(-(((x - peak) / 35) ** 2)))
    rows = ["channel,lasers,filters"]
    for i in range(32):
        write_curve(lab / "filters" / f"{i}.csv", 0.13, lambda x: 0.9 / (1 + ((x - 425 - 9 * i) / 4.5) ** 8))
        rows.append(f"Channel {i},405+488+561+640,{i}")
    (lab / "channels.csv").write_text("\n".join(rows))

    channel_of, leaks = run(lab, dyes, 5)
    assert len(channel_of) == 30 and len(leaks) > 300
    check_zoomed(lab, dyes, ["100-10000", "550-570"])


check_example()
check_large()
