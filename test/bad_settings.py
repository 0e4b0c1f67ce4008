#!/usr/bin/env python3
"""Checks that the built server won't start with a short PIN_KEY, or with one token in two lists."""
import os
import subprocess

from harness import GATEWAY, SETTINGS

for bad in [{"PIN_KEY": "too short"}, {"OFFICE_TOKENS": f"baraka:{GATEWAY}"}]:
    refused = subprocess.run([os.environ["PROGRAM"]], env=SETTINGS | bad, timeout=30)
    assert refused.returncode == 2, bad
