#!/usr/bin/env python3
# Runs README.md's first example just as it's shown, and checks that it prints what's shown.
import os
import re
import subprocess

from tool import PROGRAM, README

commands, printed = re.findall(r"^```\w*\n(.*?)^```", README, re.M | re.S)
os.mkdir("out")
os.symlink(PROGRAM, "out/fleettree")
assert subprocess.check_output(["sh", "-ec", commands], text=True) == printed
