"""Starts the built server and calls it, for the scripts in this folder."""
import json
import os
import subprocess
import tempfile
import time
import urllib.request

HEADINGS = "name,email,department,title,manager,systems\n"
MAX_FILE_BYTES = 3_000_000  # The page takes files of this size.
POLICY = {"least_peers": 5, "rare_percent": 20}

browser = urllib.request.build_opener(urllib.request.HTTPCookieProcessor())


def call(export, **arguments):
    request = urllib.request.Request(
        f"{os.environ['URL']}/_calls/{export}",
        json.dumps(arguments).encode(),
        {"content-type": "application/json", "origin": os.environ["URL"]},
    )
    began = time.monotonic()
    reply = browser.open(request, timeout=60).read()
    print(f"{export}: {len(reply):,} bytes in {time.monotonic() - began:.2f} s")
    return json.loads(reply)


def wait_for_server():
    for _ in range(300):
        try:
            return browser.open(f"{os.environ['URL']}/healthz", timeout=5)
        except OSError:
            time.sleep(0.1)
    raise SystemExit("The server didn't start.")


def on_new_server(check, *arguments):
    with tempfile.TemporaryDirectory() as folder:
        settings = {
            "ADMIN_EMAIL": "admin@example.com",
            "ADMIN_PASSWORD": "a-long-password",
            "DATA": f"{folder}/data",
        }
        server = subprocess.Popen([os.environ["PROGRAM"]], env=os.environ | settings)
        try:
            wait_for_server()
            call("account/sign_in", email="admin@example.com", password="a-long-password")
            check(*arguments)
        finally:
            server.terminate()
            server.wait()


def start_review():
    return call("reviews/start", name="Large", due="2999-01-01", policy=POLICY)


def row_of(name, department, title, systems):
    return f"{name},{name}@example.com,{department},{title},,{';'.join(systems)}\n"


def import_file(company, is_everyone):
    """Each employee is a name, a department, a title and some systems. Returns the file."""
    text = HEADINGS + "".join(row_of(*employee) for employee in company)
    seen = call("imports/preview", text=text, is_everyone=is_everyone)["digest"]
    call("imports/apply", text=text, is_everyone=is_everyone, seen=seen)
    return text


def check_import(company):
    """Imports everyone in one file, which the page would take."""
    text = import_file(company, is_everyone=True)
    assert len(text.encode()) <= MAX_FILE_BYTES
    assert call("imports/preview", text=text, is_everyone=True)["unchanged"] == len(company)
    assert len(call("employees/list")) == len(company)


def import_in_parts(headcount, rows_per_file, spell, team_size=1):
    """Everyone has the same job. Each team shares 200 systems that nobody else has."""

    def employee(number):
        systems = [spell(f"{number // team_size}-{it}") for it in range(200)]
        return f"p{number}", spell("Sales"), spell("Rep"), systems

    for first in range(0, headcount, rows_per_file):
        import_file(map(employee, range(first, first + rows_per_file)), is_everyone=False)
