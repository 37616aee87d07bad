"""Starts Chromium for the scripts beside this file."""
import os
import shutil
import sys


def chromium_command(profile, *arguments):
    names = [os.environ.get("CHROME_PATH", ""), "chromium", "chromium-browser", "google-chrome"]
    program = next(filter(None, map(shutil.which, names)), None) or sys.exit("Chromium isn't on the PATH.")
    flags = ["--headless", "--disable-gpu", "--disable-background-networking", f"--user-data-dir={profile}"]
    if os.environ.get("STET_NO_BROWSER_SANDBOX") == "1":
        flags.append("--no-sandbox")
    return [program, *flags, *arguments]
