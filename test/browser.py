# Asks Chromium how it draws things, for the scripts that import this.
import html
import json
import os
import pathlib
import re
import shutil
import subprocess
import sys
import tempfile


def evaluate(body, function, *arguments):
    """Returns the result of calling a JavaScript function, on a page with this body."""
    chromium = shutil.which("chromium")
    if not chromium:
        reason = "Chromium isn't installed"
        if "SKIP_FILE" not in os.environ:
            sys.exit(reason)
        pathlib.Path(os.environ["SKIP_FILE"]).write_text(reason)
        sys.exit(0)

    with tempfile.TemporaryDirectory(ignore_cleanup_errors=True) as folder:
        page = pathlib.Path(folder, "page.html")
        call = f"JSON.stringify(({function})(...{json.dumps(arguments)}))"
        script = "document.body.innerHTML = '<pre></pre>'; document.body.firstChild.append(result)"
        page.write_text(
            f"<!doctype html><meta charset=utf-8><body>{body}"
            f"<script>const result = {call}; {script}</script>",
            encoding="utf-8",
        )

        # The page is our own, and Chromium's sandbox can't start as root.
        options = ["--headless", "--no-sandbox", "--disable-gpu", f"--user-data-dir={folder}/profile"]
        command = [chromium, *options, "--dump-dom", page.as_uri()]
        dom = subprocess.run(command, capture_output=True, check=True, timeout=300).stdout.decode()

    result = re.search(r"<body><pre>(.*)</pre>", dom)
    assert result, "the page's script failed"
    return json.loads(html.unescape(result[1]))
