#!/usr/bin/env python3
"""Runs README.md's small election as it's written there, and checks what README.md says of it."""
import json
import os
import re
import subprocess
from pathlib import Path

from center import ADMIN, serving

README = (Path(__file__).parent.parent / "README.md").read_text()


def block(language):
    [text] = re.findall(f"```{language}\n(.*?)```", README, re.DOTALL)
    return text


def main():
    with serving():
        settings = {**os.environ, "ADMIN_TOKEN": ADMIN}
        printed = subprocess.check_output(["sh", "-e", "-c", block("sh")], env=settings, text=True)

    replies = [json.loads(line) for line in printed.splitlines()]
    assert not [reply for reply in replies if "error" in reply], replies

    north, _, declared, nation = replies[-4:]
    assert {"last_seat": north["allocation"]["last_seat"]} == json.loads("{" + block("json") + "}")
    assert nation["status"] == "complete" and nation["declaration_id"] == declared["id"]
    seats = {each["party"]: (each["district_seats"], each["balancing_seats"]) for each in nation["parties"]}
    assert seats == {"red": (2, 0), "blue": (0, 1)}


if __name__ == "__main__":
    main()
