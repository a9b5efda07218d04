#!/usr/bin/env python3
# Runs the examples in README.md, in order, on the built program, $PROGRAM. Each has to print what's
# shown below it.
import os
import re
import subprocess
from pathlib import Path

readme = (Path(__file__).parent.parent / "README.md").read_text()
examples = re.findall(r"```sh\n(.*?)```\n```\n(.*?)```", readme, re.DOTALL)
assert len(examples) == readme.count("```sh") > 0

Path("artkeep").symlink_to(os.environ["PROGRAM"])
os.environ["PATH"] = f"{Path.cwd()}:{os.environ['PATH']}"
for commands, shown in examples:
    result = subprocess.run(commands, shell=True, capture_output=True, text=True)
    assert (result.stdout, result.stderr) == (shown, ""), result
