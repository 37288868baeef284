// These tests run the real main against fake servers. Each begins on Monday 2027-03-01 at 09:00
// UTC.
import json
import time
import server/scenarios {
  Behavior, CommandResult, FakeResponse, PeerRequest, Peers, peer_address, run_command, set_peer,
  set_peer_behavior, write_file,
}
import ./metar { Report }

with scenarios

// ## The fake servers

const nine_o_clock = 1_803_891_600

// A station's routine report, from just before the hour that was `hours_ago`.
fn routine(station: Str, hours_ago: Int) -> Report {
  unix_time = nine_o_clock - hours_ago * 3600 - 360
  Report { station, unix_time, kind: "METAR", raw: "RMK AO2", celsius: 20.0 }
}

// Half an inch fell on Saturday between 08:00 and 09:00, and is in three totals. The rest was dry.
fn usual_reports(station: Str) -> List<Report> {
  var reports = List.filled_by(400, hours_ago => routine(station, hours_ago))
  reports[48].rain_1h = 0.5
  reports[45].rain_6h = 0.5
  reports[45].rain_24h = 0.5
  reports
}

shared type Weather { reports: List<Report> = usual_reports("KAAA") + usual_reports("KBBB") }

fn Weather.lose(edit self, station: Str, hours_ago: Int) {
  lost = routine(station, hours_ago).unix_time
  @reports.retain(report => report.station != station or report.unix_time != lost)
}

Weather is Peers {
  fn respond(edit self, request: PeerRequest) -> FakeResponse {
    match request.route {
      ["GET", "api", "data", "metar"] if request.peer == "stations" =>
        page_of(@reports, request.query)
      else => FakeResponse { status: 404 }
    }
  }
}

fn page_of(reports: [Report], query: Map<Text, Text>) -> FakeResponse {
  until = (time.parse(query["date"]) else return FakeResponse { status: 400 }).seconds()
  hours = query["hours"].to_int() else return FakeResponse { status: 400 }
  page = reports.filter(
    report => until - hours * 3600 <= report.unix_time <= until and report.station == query["ids"]
  )
  if page.is_empty() {
    FakeResponse { status: 204 }
  } else {
    FakeResponse { body: json.encode(page) }
  }
}

with Peers = Weather {}

// ## Running the tool

const garden_file =
  `{"latitude": 30, "longitude": -90, "can_liters": 10, "stations": ["KAAA", "KBBB"], "beds": [`
    + `{"name": "Tomatoes", "crop": "tomato", "planted": "2026-12-01", "soil": "loam", "area_m2": 2}`
    + `]}`

fn with_servers(scene: fn()) {
  variables: [Str] = ["STATIONS_URL={peer_address("stations")}"]
  scenarios.run(
    main,
    autostart: false,
    settings: variables,
    files: [("garden.json", garden_file)],
    scene,
  )
}

fn run_with_edit(from: Str, to: Str) -> CommandResult {
  write_file("edited.json", garden_file.replace(from, to))
  run_command("edited.json")
}

// ## Tests

const usual_rain = """
  Rain in the last 14 days, from KAAA, KBBB: 12.7 mm
    Sat 27 Feb  12.7 mm

  """

test "a shower that two stations each report three times counts once" {
  with_servers(() => {
    expect run_command("garden.json").stdout.starts_with(usual_rain)
  })
}

test "a neighbor stands in for a station that missed the shower" {
  with_servers(() => {
    for hours_ago in 40..60 { Peers.lose("KAAA", hours_ago) }
    expect run_command("garden.json").stdout.starts_with(usual_rain)
  })
}

test "an hour that every station missed is unknown" {
  with_servers(() => {
    Peers.lose("KAAA", 2)
    Peers.lose("KBBB", 2)
    expect run_command("garden.json").stdout.contains("  Mon 1 Mar   0.0 mm, and 1 hour unknown\n")
  })
}

test "a station with no reports is named, and the others are used" {
  with_servers(() => {
    outcome = run_with_edit("KAAA", "KZZZ")
    expect outcome.exit_code == 1 and outcome.stderr == "beds: KZZZ has no reports\n"
    expect outcome.stdout.starts_with(usual_rain.replace("KAAA, ", ""))
  })
}

test "with no observations, there's no advice" {
  with_servers(() => {
    set_peer_behavior(
      "stations",
      each(
        Behavior { response: :status(503) },
        Behavior { body: "<html>" },
        Behavior { body: "[]" },
        Behavior { delay: 1m },
      ),
    )
    outcome = run_command("garden.json")
    expect outcome.exit_code == 3 and outcome.stdout == ""
    expect outcome.stderr.ends_with("beds: no station has usable reports, so there's no advice\n")
  })
}

test "a mistake in the garden's file is explained" {
  with_servers(() => {
    expect run_command("lawn.json")
      == CommandResult { exit_code: 2, stderr: "beds: \"lawn.json\": no such file or folder\n" }
    outcome = run_with_edit("loam", "mud")
    expect outcome.exit_code == 2 and outcome.stderr.contains("beds[0].soil")
  })
}

test "a missing setting is named" {
  scenarios.run(main, autostart: false, () => {
    expect run_command("garden.json")
      == CommandResult { exit_code: 2, stderr: "beds: STATIONS_URL isn't set\n" }
  })
}
