#!/usr/bin/env python3
"""Opens the built page in Chromium with the most shipments that it takes, and reads the total."""
import datetime
import http.server
import json
import os
import shutil
import subprocess
import sys
import tempfile
import threading


def records():
    """500 chains of four loads. Each delivers 35 head, of which 25 to 30 grazed on cleared land."""
    places = [{"name": "Plant", "kind": "plant"}]
    shipments = []
    for chain in range(500):
        names = [f"Cleared {chain % 10}", f"A{chain}", f"B{chain}", f"C{chain}", "Plant"]
        if chain < 10:
            places.append({"name": names[0], "cleared_on": "2020-01-01"})
        places += [{"name": name, "own_herd": herd} for name, herd in zip(names[1:], [0, 0, 10])]
        for hop, head in enumerate([30, 30, 30, 35]):
            date = datetime.date(2024, 1, 1) + datetime.timedelta(days=chain + 20 * hop)
            ends = {"from": names[hop], "to": names[hop + 1]}
            shipments.append({"id": f"{chain}-{hop}", "date": str(date), "head": head, **ends})
    return {"places": places, "shipments": shipments}


def records_with_stays():
    """Every hop takes 20 days, which the first ranch of every other chain doesn't allow."""
    found = records()
    for place in found["places"]:
        if "own_herd" not in place:
            continue
        place.update(shortest_stay=10, longest_stay=20)
        if place["name"][0] == "A" and int(place["name"][1:]) % 2:
            place.update(own_herd=30, longest_stay=19)
    return found


def records_with_years():
    """Chains leave daily from 1 January 2024, and only the last 134 surely did after the clearing."""
    found = records()
    for place in found["places"]:
        if "cleared_on" in place:
            place["cleared_on"] = "2024"
    return found


SEEDS = {
    "/plain": (records(), 12_500, 15_000),
    "/stays": (records_with_stays(), 6_250, 7_500),
    "/years": (records_with_years(), 3_350, 15_000),
}


class Handler(http.server.SimpleHTTPRequestHandler):
    def __init__(self, *args):
        super().__init__(*args, directory=os.environ["SITE"])

    def do_GET(self):
        if self.path not in SEEDS:
            return super().do_GET()
        saved = json.dumps(json.dumps(SEEDS[self.path][0]))
        script = f"localStorage.setItem('ranch-records', {saved}); location.replace('/')"
        self.send_response(200)
        self.send_header("Content-Type", "text/html")
        self.end_headers()
        self.wfile.write(f"<script>{script}</script>".encode())

    def log_message(self, *args):
        pass


chromium = os.environ.get("CHROME_PATH") or shutil.which("chromium")
if not chromium:
    with open(os.environ["SKIP_FILE"], "w") as reason:
        reason.write("Chromium wasn't found.")
    sys.exit(0)

server = http.server.ThreadingHTTPServer(("127.0.0.1", 0), Handler)
threading.Thread(target=server.serve_forever, daemon=True).start()
flags = ["--headless", "--dump-dom", "--virtual-time-budget=20000"]
if os.geteuid() == 0:
    flags.append("--no-sandbox")  # Chromium's own sandbox can't be used by root.

for path, (_, least, most) in SEEDS.items():
    with tempfile.TemporaryDirectory(ignore_cleanup_errors=True) as profile:
        address = f"http://127.0.0.1:{server.server_port}{path}"
        command = [chromium, *flags, f"--user-data-dir={profile}", address]
        shown = subprocess.run(command, capture_output=True, timeout=180).stdout.decode()

    total = f"At least {least:,} of these 17,500 head grazed on cleared land, and up to {most:,} could have."
    for expected in [total, "500 deliveries"]:
        if expected not in shown:
            sys.exit(f"The page didn't say: {expected}\nIt ended with: {shown[-1000:]}")
