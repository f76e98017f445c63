#!/usr/bin/env python3
# Runs README.md's example on the built server, and checks that it prints what README.md shows.
import os, pathlib, re, subprocess, sys

readme = (pathlib.Path(__file__).resolve().parent.parent / "README.md").read_text("utf-8")
example, shown = (re.search(f"```{kind}\n(.*?)```", readme, re.S)[1] for kind in ["python", "text"])

settings = dict(os.environ, ADMIN_NAME="ada", ADMIN_PASSWORD="a long password")
server = subprocess.Popen([os.environ["PROGRAM"]], env=settings, stdout=subprocess.PIPE)
try:
    server.stdout.readline()  # It says when it's ready.
    printed = subprocess.check_output([sys.executable, "-c", example], text=True, timeout=120)
finally:
    server.terminate()
    server.wait()

if printed != shown:
    sys.exit(f"README.md's example printed:\n{printed}")
