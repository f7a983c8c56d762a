#!/usr/bin/env python3
"""Reaches FOLDER and FILE by random tangles of real links, and checks what the built program writes."""
import os
import random
import subprocess
from collections import Counter
from pathlib import Path

FOLDERS = ["top", "top/sub", "top.out", "out", "out/top"]
LINKS = ["a", "b", "out/c", "out/top/d", "top/e"]
FILES = ["top/old", "top/new", "top/sub/new", "top/no/new", "top.out/new", "out/old", "out/new", "out/top/new"]


def build(draw):
    for folder in FOLDERS:
        os.mkdir(folder)
    for name in ["top/old", "out/old"]:
        Path(name).touch()
    for link in LINKS:
        target = draw.choice(draw.choice([FOLDERS, ["top", "out"], LINKS, FILES]))
        os.symlink(draw.choice([os.path.abspath(target), os.path.relpath(target, Path(link).parent)]), link)


def leads_round_in_a_circle(path):
    try:
        os.stat(path)
    except OSError as error:
        return "Too many levels" in error.strerror
    return False


def spell(draw, path):
    return draw.choice([path, path, f"./{path}", f"out/../{path}", os.path.join(os.getcwd(), path)])


def is_within(path, folder):
    return Path(path).is_relative_to(folder)


def everything_in(folder):
    places = [folder] + [os.path.join(at, name) for at, folders, files in os.walk(folder) for name in folders + files]
    return {place: (stat.st_ino, stat.st_size, stat.st_ctime_ns) for place in places for stat in [os.lstat(place)]}


def try_case(seed):
    draw = random.Random(seed)
    build(draw)
    top = spell(draw, draw.choice(["top", "top/"] + [link for link in LINKS if os.path.isdir(link)] * 2))
    below_links = [f"{link}/{rest}" for link in LINKS for rest in ["new", "old", "../new", "../top/new", "c", "e"]]
    file = spell(draw, draw.choice(draw.choice([FILES, LINKS, LINKS, below_links, below_links])))
    option, other = draw.sample(["--record", "--unsurveyed"], 2)
    tree = os.path.realpath(top)
    is_spelled_inside = is_within(os.path.abspath(file), os.path.abspath(top))
    is_linked_inside = is_within(os.path.realpath(file), tree)
    before, tree_before = everything_in("."), everything_in(tree)

    command = [os.environ["PROGRAM"], top, option, file, *draw.choice([[], [other, "other"]])]
    run = subprocess.run(command, capture_output=True, text=True, timeout=60)
    case = (seed, {link: os.readlink(link) for link in LINKS}, run)
    assert everything_in(tree) == tree_before, ("it wrote in the tree", case)

    if leads_round_in_a_circle(file):
        assert run.returncode == 2, case
        return "circle"
    if is_spelled_inside or is_linked_inside:
        assert run.returncode == 2 and run.stdout == "" and "inside" in run.stderr, case
        assert ("can't write" in run.stderr) == (option == "--unsurveyed"), case
        assert everything_in(".") == before, case
        return "spelled inside" if is_spelled_inside else "linked inside"

    # The system itself says whether FILE can be written.
    assert "inside" not in run.stderr, case
    was_written = os.path.isfile(file)
    try:
        open(file, "a").close()
    except OSError:
        assert run.returncode == 2, case
        return "unwritable"
    assert run.returncode == 0 and was_written, case
    return "written"


outcomes, home = Counter(), os.getcwd()
for seed in range(600):
    os.mkdir(f"{home}/{seed}")
    os.chdir(f"{home}/{seed}")
    outcomes[try_case(seed)] += 1
assert len(outcomes) == 5 and min(outcomes.values()) >= 10, outcomes
