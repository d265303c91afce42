#!/usr/bin/env python3
"""Runs the example in README.md, which has to print just what README.md says."""
import os
import pathlib
import re
import shutil
import subprocess
import sys

from server import running

if not (shutil.which("curl") and shutil.which("jq")):
    pathlib.Path(os.environ["SKIP_FILE"]).write_text("the example needs curl and jq")
    sys.exit()

readme = (pathlib.Path(__file__).parent.parent / "README.md").read_text("utf-8")
example, printed = re.search(r"```sh\n(.*?)```.*?```text\n(.*?)```", readme, re.S).groups()
script = example.replace("http://127.0.0.1:8080", os.environ["URL"])
with running():
    direct = os.environ | {"no_proxy": "*"}
    ran = subprocess.run(["sh", "-c", script], env=direct, capture_output=True, text=True)
assert (ran.stdout, ran.stderr) == (printed, ""), ran.stdout + ran.stderr
