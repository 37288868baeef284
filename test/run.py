#!/usr/bin/env python3
# Runs the built program, $PROGRAM, against two local servers with made-up weather, and prints its
# advice. Then it tries a very large garden.
import http.server
import json
import os
import subprocess
import tempfile
import threading
import time
from datetime import datetime, timedelta, timezone
from urllib.parse import parse_qsl, urlsplit

HOUR = 3600
this_hour = int(time.time()) // HOUR * HOUR


# An inch fell 250 hours ago, and half an inch 100 hours ago.
def inches_in(hours, ending):
    return sum(inches for at, inches in [(-250, 1.0), (-100, 0.5)] if ending - hours < at <= ending)


# Every station loses its hourly report of the second storm, so only the longer totals have it.
def observations(query):
    until = datetime.strptime(query["date"], "%Y-%m-%dT%H:%M:%S%z").timestamp()
    last = int(until - this_hour) // HOUR
    return [
        {
            "icaoId": query["ids"], "obsTime": this_hour + hour * HOUR - 360, "metarType": "METAR",
            "rawOb": "RMK AO2", "temp": 18, "precip": inches_in(1, hour) or None,
            "pcp6hr": inches_in(6, hour) if hour % 6 == 0 else None,
            "pcp24hr": inches_in(24, hour) if hour % 24 == 0 else None,
        }
        for hour in range(last, last - int(query["hours"]), -1)
        if hour != -100
    ]


def forecast(_query):
    hours = range(168)
    return {"hourly": {
        "time": [this_hour + hour * HOUR for hour in hours],
        "temperature_2m": [24.5 for _ in hours],
        "precipitation": [3.1 if hour in (59, 60) else 0 for hour in hours],
        "precipitation_probability": [75 if hour in (59, 60) else 5 for hour in hours],
    }}


def serve(answer):
    class Handler(http.server.BaseHTTPRequestHandler):
        def do_GET(self):
            body = json.dumps(answer(dict(parse_qsl(urlsplit(self.path).query)))).encode()
            self.send_response(200)
            self.send_header("Content-Length", str(len(body)))
            self.end_headers()
            self.wfile.write(body)

        def log_message(self, *_):
            pass

    server = http.server.ThreadingHTTPServer(("127.0.0.1", 0), Handler)
    threading.Thread(target=server.serve_forever, daemon=True).start()
    return f"http://127.0.0.1:{server.server_port}"


settings = {"STATIONS_URL": serve(observations), "FORECAST_URL": serve(forecast), "TZ": "UTC"}


# The garden is on the equator, so that the kind of advice doesn't depend on the season.
def advice_for(**garden):
    with tempfile.NamedTemporaryFile("w", suffix=".json") as file:
        json.dump({"latitude": 0, "longitude": 32.5, **garden}, file)
        file.flush()
        command = [os.environ["PROGRAM"], file.name]
        return subprocess.check_output(command, env={**os.environ, **settings}, text=True, timeout=60)


def days_ago(count):
    return str(datetime.now(timezone.utc).date() - timedelta(days=count))


tomatoes = {"name": "Tomatoes", "crop": "tomato", "planted": days_ago(80), "soil": "sand", "area_m2": 3}
salad = {
    "name": "Salad", "crop": "lettuce", "planted": days_ago(10), "soil": "loam", "area_m2": 1.5,
    "watered": [{"on": days_ago(1), "cans": 4}],
}
printed = advice_for(can_liters=10, stations=["KAAA", "KBBB"], beds=[tomatoes, salad])
print(printed, end="")
lines = printed.splitlines()
assert lines[0] == "Rain in the last 14 days, from KAAA, KBBB: 38.1 mm"
assert lines[-2].startswith("Tomatoes") and "water now: " in lines[-2]
assert lines[-1].startswith("Salad") and lines[-1].endswith("can wait for the rain")

# Every number is at one end of its range.
field = {**tomatoes, "area_m2": 100_000, "depth_cm": 1000, "soil": "compost", "planted": "0000-01-01"}
thimble = {**salad, "area_m2": 0.01, "depth_cm": 1, "watered": [{"on": days_ago(1), "cans": 100_000}] * 20}
for can_liters in [0.01, 100_000]:
    stations = [f"K{number:03}" for number in range(30)]
    lines = advice_for(can_liters=can_liters, stations=stations, beds=[field, thimble] * 2500).splitlines()
    assert lines[0].endswith(": 38.1 mm")
    assert sum(line.startswith(("Tomatoes", "Salad")) for line in lines) == 5000
