#!/usr/bin/env python3
"""Plants each mistake of mistakes.txt in a copy of the project, and checks that it's caught.

Give it a word to plant only the mistakes whose titles have that word.
"""
import shutil
import subprocess
import sys
import tempfile
from pathlib import Path

PROJECT = Path(__file__).resolve().parent.parent


def read_mistakes():
    _header, *entries = (PROJECT / "slow/mistakes.txt").read_text().strip().split("\n\n")
    for entry in entries:
        title, file, right, wrong, *commands = entry.splitlines()
        yield title, file, right.removeprefix("- "), wrong.removeprefix("+ "), commands


def copy_project(folder):
    for name in subprocess.check_output(["git", "ls-files"], cwd=PROJECT, text=True).splitlines():
        (folder / name).parent.mkdir(parents=True, exist_ok=True)
        shutil.copy(PROJECT / name, folder / name)


def failure_of(command, folder):
    """Returns all that the command said if it failed, or None if it passed."""
    ended = subprocess.run(command.split(), cwd=folder, capture_output=True, text=True)
    if ended.returncode == 0:
        return None
    return f"`{command}` exited with {ended.returncode}:\n{ended.stdout}{ended.stderr}"


def plant(folder, file, right, wrong, commands):
    """Returns what went wrong, or None if each command caught the mistake."""
    source = (folder / file).read_text()
    if source.count(right) != 1:
        return "its code has changed, so update its entry"
    for command in commands:
        if failure := failure_of(command, folder):
            return f"its checks fail even without it, since {failure}"

    (folder / file).write_text(source.replace(right, wrong))
    if failure := failure_of(f"stet check {file}", folder):
        return f"it doesn't compile, since {failure}"
    missed = [command for command in commands if not failure_of(command, folder)]
    return f"it got past {' and '.join(missed)}" if missed else None


def main(word=""):
    problems = []
    with tempfile.TemporaryDirectory() as scratch:
        clean, planted = Path(scratch, "clean"), Path(scratch, "planted")
        copy_project(clean)

        # Only --thorough is sure to find every proof. It saves the hard ones for a plain prove.
        if failure := failure_of("stet prove --thorough", clean):
            return failure

        for title, *mistake in read_mistakes():
            if word in title:
                # Proving can rewrite proofs/found, so no mistake shares a copy with another.
                shutil.copytree(clean, planted)
                problems.append(plant(planted, *mistake))
                shutil.rmtree(planted)
                print(f"{title}: {problems[-1] or 'caught'}", flush=True)

    print(f"{problems.count(None)} of {len(problems)} were caught.")
    return 0 if problems and not any(problems) else 1


sys.exit(main(*sys.argv[1:]))
