"""Runs README.md's own commands for backups, so that they can't go out of date."""
import hashlib
import os
import re
import subprocess
from pathlib import Path

from .server import PROJECT

TAKE, CHECK, RESTORE = "Take a backup", "Check that it's whole", "Restore it"


def readme_command(title, folder, backup="backup.tar.gz"):
    """Runs the commands under this bold title in README.md, and returns whether they succeeded."""
    with open(PROJECT / "README.md", encoding="utf-8") as file:
        found = re.search(rf"^\*\*{title}\b.*?\n\n((?:    [^\n]*\n)+)", file.read(), re.M | re.S)
    assert found, f"README.md has no commands under {title!r}"
    env = {**os.environ, "BACKUP": backup}
    return subprocess.run(["sh", "-c", found[1]], cwd=folder, env=env, capture_output=True).returncode == 0


def hashes(folder):
    files = (path for path in Path(folder).rglob("*") if path.is_file())
    return {path.relative_to(folder): hashlib.sha256(path.read_bytes()).digest() for path in files}
