#!/usr/bin/env python3
"""Plants each mistake of mistakes.txt in a copy of the project, and checks that it's caught.

Give it a word to plant only the mistakes whose titles have that word.
"""
import shutil
import subprocess
import sys
import tempfile
from pathlib import Path

PROJECT = Path(__file__).resolve().parent.parent


def read_mistakes():
    _header, *entries = (PROJECT / "slow/mistakes.txt").read_text().strip().split("\n\n")
    for entry in entries:
        title, file, right, wrong, *commands = entry.splitlines()
        yield title, file, right.removeprefix("- "), wrong.removeprefix("+ "), commands


def copy_project(folder):
    for name in subprocess.check_output(["git", "ls-files"], cwd=PROJECT, text=True).splitlines():
        (folder / name).parent.mkdir(parents=True, exist_ok=True)
        shutil.copy(PROJECT / name, folder / name)


def passes(command, folder):
    return subprocess.run(command.split(), cwd=folder, capture_output=True).returncode == 0


def plant(folder, file, right, wrong, commands):
    """Returns what went wrong, or None if each command caught the mistake."""
    source = (folder / file).read_text()
    if source.count(right) != 1:
        return "its code has changed, so update its entry"
    if not all(passes(command, folder) for command in commands):
        return "its checks fail even without it"

    (folder / file).write_text(source.replace(right, wrong))
    try:
        if not passes(f"stet check {file}", folder):
            return "it doesn't compile"
        missed = [command for command in commands if passes(command, folder)]
        return f"it got past {' and '.join(missed)}" if missed else None
    finally:
        (folder / file).write_text(source)


def main(word=""):
    problems = []
    with tempfile.TemporaryDirectory() as folder:
        copy_project(Path(folder))
        for title, *mistake in read_mistakes():
            if word in title:
                problems.append(plant(Path(folder), *mistake))
                print(f"{title}: {problems[-1] or 'caught'}", flush=True)

    print(f"{problems.count(None)} of {len(problems)} were caught.")
    return 0 if problems and not any(problems) else 1


sys.exit(main(*sys.argv[1:]))
