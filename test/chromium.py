"""Starts Chromium for the scripts that need it. This has no #! line, so it isn't run as a test."""
import html
import json
import os
import re
import shutil
import subprocess
import sys


def skip(why):
    """Ends the script, and tells `stet test` why it couldn't run."""
    with open(os.environ["SKIP_FILE"], "w") as file:
        file.write(why)
    sys.exit(0)


def skip_unless_installed():
    if not shutil.which("chromium"):
        skip("Chromium isn't installed")


def run(page, *options):
    """Opens a file, and returns what Chromium prints."""
    return subprocess.run(
        ["chromium", "--headless", "--no-sandbox", "--disable-gpu", "--user-data-dir=profile",
         *options, "file://" + os.path.abspath(page)],
        check=True, capture_output=True, timeout=120).stdout.decode()


def ask(script, given=None, body=""):
    """Returns what a script returns, on a page with this body. It can read the value `given`."""
    argument = json.dumps(given).replace("<", "\\u003c")
    with open("question.html", "w", encoding="utf-8") as page:
        page.write(f"""<meta charset=utf-8><body>{body}<script>
            const answer = (given => {{ {script} }})({argument});
            document.body.textContent = JSON.stringify(answer);
            </script>""")
    shown = run("question.html", "--dump-dom")
    return json.loads(html.unescape(re.search(r"<body>(.*?)</body>", shown, re.S)[1]))
