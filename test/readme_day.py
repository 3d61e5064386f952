#!/usr/bin/env python3
"""Runs README.md's photo day as it's written, on a card that needs several pages to list."""
import os
import shutil
import subprocess
import sys
from pathlib import Path

from built_server import JPEG, call, log_in, start

PHOTOS = 450


def main():
    if not (shutil.which("curl") and shutil.which("jq")):
        Path(os.environ["SKIP_FILE"]).write_text("README.md's example needs curl and jq")
        sys.exit(0)

    Path("card").mkdir()
    for n in range(1, PHOTOS + 1):
        file = Path(f"card/IMG_{n:04}.JPG")
        file.write_bytes(JPEG + str(n).encode())
        os.utime(file, (10**9 + 30 * n,) * 2)

    readme = (Path(__file__).parent.parent / "README.md").read_text()
    example = readme.split("```sh\n")[1].split("```")[0].replace(":8080", ":" + os.environ["PORT"])
    server = start()
    try:
        subprocess.run(["sh", "-c", example], stdout=subprocess.DEVNULL, timeout=120)
        log_in()
        [day] = call("GET", "/days")["days"]
        tally = call("GET", f"/days/{day['id']}")["photos"]
        assert tally == {"identified": 2, "reviewed": PHOTOS - 3, "automatic": 1, "doubtful": 0}, tally
        assert day["is_published"]
        assert Path("rex.jpg").read_bytes() == JPEG + b"1"
    finally:
        server.kill()


main()
