"""Stand-ins for the two services, with made-up figures.

    python3 demo/services.py COMMAND...

runs a command with STATISTICS_URL and GEOGRAPHY_URL pointing at them, and then stops them.
"""
import contextlib
import http.server
import json
import os
import subprocess
import sys
import threading
import urllib.parse


def run(command, districts, changes, releases, page_size=3, **options):
    """`districts` maps a date to the names by code from then on, `changes` has (date, from, to,
    weight), and `releases` maps (series, year) to a date and the counts by code. None is withheld."""
    district_rows = {
        date: [{"code": code, "name": name} for code, name in names.items()]
        for date, names in districts.items()
    }
    change_rows = [dict(zip(("date", "from", "to", "weight"), change)) for change in changes]
    figure_rows = {
        key: [{"code": code, "count": n, "withheld": n is None} for code, n in counts.items()]
        for key, (_, counts) in releases.items()
    }

    def answer(path, query):
        if path == "/districts":
            return {}, "districts", district_rows[max(d for d in districts if d <= query["on"])]
        if path == "/changes":
            rows = [row for row in change_rows if query["after"] < row["date"] <= query["through"]]
            return {}, "changes", rows
        key = (query["series"], int(query["year"]))
        return {"boundaries_on": releases[key][0]}, "figures", figure_rows[key]

    class Services(http.server.BaseHTTPRequestHandler):
        def do_GET(self):
            url = urllib.parse.urlsplit(self.path)
            query = dict(urllib.parse.parse_qsl(url.query))
            try:
                page, field, rows = answer(url.path, query)
            except (KeyError, ValueError):
                return self.send_error(404)

            start = int(query.get("page", 0))
            page[field] = rows[start : start + page_size]
            if start + page_size < len(rows):
                page["next"] = str(start + page_size)
            body = json.dumps(page).encode()
            self.send_response(200)
            self.send_header("Content-Type", "application/json")
            self.send_header("Content-Length", str(len(body)))
            self.end_headers()
            self.wfile.write(body)

        def handle(self):
            with contextlib.suppress(ConnectionError):  # The command may give up on a call.
                super().handle()

        def log_message(self, *_):
            pass

    with http.server.ThreadingHTTPServer(("127.0.0.1", 0), Services) as server:
        threading.Thread(target=server.serve_forever, daemon=True).start()
        url = f"http://127.0.0.1:{server.server_port}"
        settings = {**os.environ, "STATISTICS_URL": url, "GEOGRAPHY_URL": url}
        try:
            return subprocess.run(command, env=settings, **options)
        finally:
            server.shutdown()


def county():
    """Ashby and Birchall merge in 2019. Cedar Vale splits in 2022, and a piece gets Ashby's code."""
    districts = {
        "2000-01-01": {"D1": "Ashby", "D2": "Birchall", "D3": "Cedar Vale"},
        "2019-04-01": {"D3": "Cedar Vale", "D4": "Moorside"},
        "2022-01-01": {"D1": "East Vale", "D4": "Moorside", "D5": "West Vale"},
    }
    changes = [
        ("2019-04-01", "D1", "D4", None),
        ("2019-04-01", "D2", "D4", None),
        ("2022-01-01", "D3", "D1", 0.62),
        ("2022-01-01", "D3", "D5", 0.38),
    ]
    figures = {  # (homes, population) by code
        2015: {"D1": (210, 48200), "D2": (31, 9100), "D3": (305, 71000)},
        2016: {"D1": (224, 48600), "D2": (28, 9120), "D3": (331, 71700)},
        2017: {"D1": (251, 49000), "D2": (None, 9150), "D3": (362, 72500)},
        2018: {"D1": (263, 49500), "D2": (35, 9190), "D3": (398, 73300)},
        2019: {"D3": (421, 74200), "D4": (310, 59300)},
        2020: {"D3": (289, 74900), "D4": (204, 59700)},
        2021: {"D3": (377, 75600), "D4": (281, 60200)},
        2022: {"D1": (268, 47400), "D4": (296, 60800), "D5": (141, 29000)},
        2023: {"D1": (240, 47900), "D4": (275, 61300), "D5": (None, 29200)},
        2024: {"D1": (255, 48500), "D4": (288, 61900), "D5": (118, 29450)},
    }
    releases = {
        (series, year): (f"{year}-12-31", {code: pair[i] for code, pair in by_code.items()})
        for year, by_code in figures.items()
        for i, series in enumerate(["homes", "population"])
    }
    return districts, changes, releases


if __name__ == "__main__":
    if len(sys.argv) < 2:
        sys.exit(__doc__)
    sys.exit(run(sys.argv[1:], *county()).returncode)
