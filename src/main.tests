// These tests run the real main against fake servers. Each begins on Monday 2027-03-01 at 09:00
// UTC.
import json
import time
import server/scenarios {
  Behavior, CommandResult, FakeResponse, PeerRequest, Peers, peer_address, run_command,
  set_peer_behavior, wait, write_file,
}
import ./metar { Report }

with scenarios

// ## The fake servers

const nine_o_clock = 1_803_891_600

// A station's routine report, from just before the hour that was `hours_ago`.
fn routine(station: Str, hours_ago: Int) -> Report {
  unix_time = nine_o_clock - hours_ago * 3600 - 360
  Report { station, unix_time, kind: "METAR", raw: "RMK AO2", celsius: 20.0 }
}

// Half an inch fell on Saturday between 08:00 and 09:00, and is in three totals. The rest was dry.
fn usual_reports(station: Str) -> List<Report> {
  var reports = List.filled_by(400, hours_ago => routine(station, hours_ago))
  reports[48].rain_1h = 0.5
  reports[45].rain_6h = 0.5
  reports[45].rain_24h = 0.5
  reports
}

shared type Weather {
  reports: List<Report> = usual_reports("KAAA") + usual_reports("KBBB"),
  rain_in: Int? = 72,
  refusals: Int = 0,  // of KAAA's page that has the shower
  slow_station: Text? = none,
}

fn Weather.lose(edit self, station: Str, hours_ago: Int) {
  lost = routine(station, hours_ago).unix_time
  @reports.retain(report => report.station != station or report.unix_time != lost)
}

// Adds a report that says where a station is, so that a search can find it.
fn Weather.place(edit self, station: Str, latitude: F64, longitude: F64, raw: Str = "RMK AO2") {
  @reports.push(Report { ..routine(station, 0), latitude, longitude, raw })
}

fn Weather.send(edit self, take report: Report) { @reports.push(report) }
fn Weather.expect_rain(edit self, hours: Int?) { @rain_in = hours }

fn Weather.refuse_page(edit self, times: Int) { @refusals = times }
fn Weather.slow_down(edit self, station: Str) { @slow_station = station }

fn Weather.shower(edit self, station: Str, hours_ago: Int, inches: F64) {
  @lose(station, hours_ago)
  @reports.push(Report { ..routine(station, hours_ago), rain_1h: inches })
}

fn Weather.observations(edit self, query: Map<Text, Text>) -> FakeResponse {
  station = query.get("ids") else return page_of(@reports, query)
  if @refusals > 0 and station == "KAAA" and query["date"] == "2027-02-27T09:00:00Z" {
    @refusals -= 1
    return FakeResponse { status: 503 }
  }

  FakeResponse {
    ..page_of(@reports, query),
    delay_ms: if @slow_station == station { 900 } else { 0 },
  }
}

Weather is Peers {
  fn respond(edit self, request: PeerRequest) -> FakeResponse {
    match request.route {
      ["GET", "api", "data", "metar"] if request.peer == "stations" => @observations(request.query)
      ["GET", "v1", "forecast"] if request.peer == "forecast" => {
        expect request.query["latitude"] == "30.25" and request.query["longitude"] == "-90.5"
        expect request.query["timeformat"] == "unixtime"
        FakeResponse { body: forecast_with(@rain_in) }
      }
      else => FakeResponse { status: 404 }
    }
  }
}

fn page_of(reports: [Report], query: Map<Text, Text>) -> FakeResponse {
  if query.get("bbox") is some(area) {
    expect area == "29.800,-91.021,30.700,-89.979"
    return FakeResponse { body: json.encode(reports.filter(report => report.latitude is not none)) }
  }

  until = (time.parse(query["date"]) else return FakeResponse { status: 400 }).seconds()
  hours = query["hours"].to_int() else return FakeResponse { status: 400 }
  page = reports.filter(
    report => until - hours * 3600 <= report.unix_time <= until and report.station == query["ids"]
  )
  if page.is_empty() {
    FakeResponse { status: 204 }
  } else {
    FakeResponse { body: json.encode(page) }
  }
}

// A week from last midnight, with 8 mm of rain that's over `rain_in` hours from now.
fn forecast_with(rain_in: Int?) -> Text {
  hours = List.filled_by(168, hour => hour - 9)
  hourly = json.object()
    .put("time", hours.map(hour => nine_o_clock + hour * 3600))
    .put("temperature_2m", hours.map(_ => 25))
    .put("precipitation", hours.map(hour => if hour == rain_in { 8 } else { 0 }))
    .put("precipitation_probability", hours.map(hour => if hour == rain_in { 80 } else { 5 }))
    .finish()
  "\{\"hourly\": {hourly}\}"
}

const empty_forecast = `{"hourly": {"time": [], "temperature_2m": [], "precipitation": [], `
  + `"precipitation_probability": []}}`

with Peers = Weather {}

// ## Running the tool

const garden_file: [u8] = embed "../test/garden.json"

fn with_servers(time_zone: Str = "UTC", scene: fn()) {
  variables: [Str] = [
    "STATIONS_URL={peer_address("stations")}",
    "FORECAST_URL={peer_address("forecast")}",
    "TZ={time_zone}",
  ]
  scenarios.run(
    main,
    autostart: false,
    settings: variables,
    files: [("garden.json", garden_file)],
    scene,
  )
}

fn run_with_edit(from: Str, to: Str) -> CommandResult {
  write_file("edited.json", garden_file.replace(from, to))
  run_command("edited.json")
}

// ## Tests

const usual_rain = """
  Rain in the last 14 days, from KAAA, KBBB: 12.7 mm
    Sat 27 Feb  12.7 mm

  """

// These figures were worked out separately, in floating point.
test "each bed is told how many cans it needs, or that it can wait" {
  expected = """
    {usual_rain}
    Rain is likely by Thu 4 Mar 09:00.

    Bed       Moisture  Advice
    Tomatoes    19-43%  water now: 6 cans
    Peas           85%  can wait for the rain
    Salad          70%  can wait until Tue 2 Mar 12:00, then 2 cans
    Beans               not planted until 2027-03-02

    """
  with_servers(() => {
    expect run_command("garden.json") == CommandResult { stdout: expected }
  })
}

test "a shower that two stations each report three times counts once" {
  with_servers(() => {
    expect run_command("garden.json").stdout.starts_with(usual_rain)
  })
}

test "a neighbor stands in for a station that missed the shower" {
  with_servers(() => {
    for hours_ago in 40..60 { Peers.lose("KAAA", hours_ago) }
    expect run_command("garden.json").stdout.starts_with(usual_rain)
  })
}

test "rain that a neighbor caught around a missed hour leaves a dry bed in doubt" {
  with_servers(() => {
    Peers.lose("KAAA", 2)
    match each("in a longer total", "an hour later", "after another storm") {
      "in a longer total" => {
        for hours_ago in 2..8 { Peers.lose("KBBB", hours_ago) }
        Peers.send(Report { ..routine("KBBB", 2), weather: "RA", rain_6h: 0.6 })
      }
      "an hour later" => Peers.shower("KBBB", 1, 0.6)
      else => {
        Peers.shower("KBBB", 48, 0.0)
        Peers.shower("KBBB", 45, 0.0)
        Peers.shower("KBBB", 2, 0.6)
      }
    }

    printed = run_command("garden.json").stdout
    expect printed.contains(" mm or more\n  Sat 27 Feb  12.7 mm\n  Mon 1 Mar   ")
    expect printed.contains("-72%  feel the soil: ")
  })
}

test "the nearest station is believed, whichever answers first" {
  with_servers(() => {
    Peers.shower("KAAA", 2, 0.1)
    Peers.shower("KBBB", 2, 0.3)
    Peers.slow_down(each("KAAA", "KBBB"))
    expect run_command("garden.json").stdout.contains("from KAAA, KBBB: 15.2 mm\n")
  })
}

test "a report from another station than the one that was asked for is ignored" {
  with_servers(() => {
    set_peer_behavior("stations", Behavior { body: json.encode([routine("KBBB", 0)]) })
    outcome = run_command("garden.json")
    expect outcome.stderr == "beds: KAAA has no reports\n"
    expect outcome.stdout.starts_with(
      "Rain in the last 14 days, from KBBB: 0.0 mm, and 335 hours unknown\n"
    )
  })
}

test "the history has its first and last hours, and none from before" {
  with_servers(() => {
    Peers.shower("KAAA", 0, 0.1)
    Peers.shower("KAAA", 335, 0.2)
    Peers.shower("KAAA", 336, 4.0)
    expected = """
      Rain in the last 14 days, from KAAA, KBBB: 20.3 mm
        Mon 15 Feb  5.1 mm
        Sat 27 Feb  12.7 mm
        Mon 1 Mar   2.5 mm

      """
    expect run_command("garden.json").stdout.starts_with(expected)
  })
}

test "a page is tried three times, and then its station is left out" {
  with_servers(() => {
    usual = run_command("garden.json")
    Peers.refuse_page(2)
    expect run_command("garden.json") == usual

    Peers.refuse_page(3)
    outcome = run_command("garden.json")
    expect outcome.exit_code == 1
      and outcome.stderr.starts_with("beds: can't get the reports of KAAA: ")
    expect outcome.stdout == usual.stdout.replace("KAAA, ", "")
  })
}

test "a day that every station missed is shown as unknown, and not as 0 mm" {
  with_servers(() => {
    for hours_ago in 9..33 {
      Peers.lose("KAAA", hours_ago)
      Peers.lose("KBBB", hours_ago)
    }

    expected = """
      Rain in the last 14 days, from KAAA, KBBB: 12.7 mm, and 24 hours unknown
        Sat 27 Feb  12.7 mm
        Sun 28 Feb  24 hours unknown

      """
    expect run_command("garden.json").stdout.starts_with(expected)
  })
}

test "an hour that every station missed is unknown, and leaves a dry bed in doubt" {
  with_servers(() => {
    Peers.lose("KAAA", 2)
    Peers.lose("KBBB", 2)
    printed = run_command("garden.json").stdout
    expect printed.contains("  Mon 1 Mar   0.0 mm, and 1 hour unknown\n")
    expect printed.contains(
      "Tomatoes    19-99%  feel the soil: 6 cans now, unless it's still moist\n"
    )
    expect printed.contains("Peas        85-99%  can wait for the rain\n")
  })
}

test "the peas wait for rain up to the hour that they last, and no longer" {
  with_servers(() => {
    Peers.expect_rain(101)
    expect run_command("garden.json").stdout.contains("85%  can wait for the rain\n")
    Peers.expect_rain(102)
    expect run_command("garden.json").stdout.contains("until Fri 5 Mar 14:00, then 1 can\n")
  })
}

test "with no rain coming, a thirsty bed is filled" {
  with_servers(() => {
    Peers.expect_rain(none)
    printed = run_command("garden.json").stdout
    expect printed.contains("No useful rain is likely by Sun 7 Mar 23:00.\n")
    expect printed.contains("19-43%  water now: 9 cans\n")
  })
}

test "with no forecast, there's still advice, and no bed waits for rain" {
  with_servers(() => {
    set_peer_behavior(
      "forecast",
      each(
        Behavior { response: :status(503) },
        Behavior { body: "[]" },
        Behavior { delay: 1m },
        Behavior { body: empty_forecast },
      ),
    )
    outcome = run_command("garden.json")
    expect outcome.exit_code == 1 and outcome.stderr.contains("beds: can't get the forecast: ")
    expect outcome.stdout.contains("There's no forecast, so no bed waits for rain.\n")
    expect outcome.stdout.contains("19-43%  water now: 9 cans\n")
    expect outcome.stdout.contains("85%  can wait until at least Tue 2 Mar 09:00\n")
  })
}

test "a watering counts at once, at local time, and one in the future is refused" {
  with_servers(time_zone: "CST6", () => {
    watering = `[{"on": "2027-03-01", "at": "03:10", "cans": 5}]`
    expect run_with_edit("[]", watering)
      == CommandResult { exit_code: 2, stderr: "beds: a watering of Tomatoes is in the future\n" }
    wait(15m)
    printed = run_with_edit("[]", watering).stdout
    expect printed.contains("Tomatoes    68-92%  can wait until Wed 3 Mar 09:00, then 1 can\n")
    expect printed.contains("Rain is likely by Thu 4 Mar 03:00.\n")
  })
}

test "a watering from before the history changes nothing" {
  with_servers(() => {
    watering = `[{"on": "2027-02-15", "at": "08:30", "cans": 5}]`
    expect run_with_edit("[]", watering) == run_command("garden.json")
  })
}

test "if she lists no stations, the three nearest working gauges are used" {
  with_servers(() => {
    Peers.place("KDDD", 30.6, -90.5)
    Peers.place("KAAA", 30.45, -90.5)
    Peers.place("KAAA", 30.45, -90.5)
    Peers.place("KBBB", 30.25, -90.72)  // A degree is shorter from east to west.
    Peers.place("KCCC", 30.0, -90.5)
    Peers.place("\u{1b}[2J", 30.25, -90.5)
    Peers.place("KEEE", 30.25, -90.5, raw: "RMK AO2 PNO")
    outcome = run_with_edit(`"KAAA", "KBBB"`, "")
    expect outcome.exit_code == 0 and outcome.stdout.contains("from KBBB, KAAA, KCCC: 12.7 mm\n")
  })
}

test "a distant station isn't taken for a nearby one" {
  with_servers(() => {
    Peers.place("KAAA", 30.65, -91.0)
    outcome = run_with_edit(`"KAAA", "KBBB"`, "")
    expect outcome.exit_code == 3
      and outcome.stderr.contains("no rain gauge is reporting within 50 km")
  })
}

test "if the search for stations fails, there's no advice" {
  with_servers(() => {
    set_peer_behavior("stations", Behavior { response: :status(503) })
    outcome = run_with_edit(`"KAAA", "KBBB"`, "")
    expect outcome.exit_code == 3 and outcome.stdout == ""
    expect outcome.stderr.starts_with("beds: can't look for nearby stations: ")
  })
}

test "a station with no reports is named, and the others are used" {
  with_servers(() => {
    outcome = run_with_edit("KAAA", "KZZZ")
    expect outcome.exit_code == 1 and outcome.stderr == "beds: KZZZ has no reports\n"
    expect outcome.stdout.starts_with(usual_rain.replace("KAAA, ", ""))
  })
}

test "a station whose reports say nothing of any hour is named, and isn't given as a source" {
  with_servers(() => {
    usual = routine("KZZZ", 3)
    Peers.send(
      each(
        Report { ..usual, unix_time: usual.unix_time - 1800 },
        Report { ..usual, kind: "SPECI" },
        Report { ..usual, raw: "RMK AO2 PNO", celsius: none },
      )
    )
    outcome = run_with_edit("KAAA", "KZZZ")
    expect outcome.exit_code == 1 and outcome.stderr == "beds: KZZZ has no usable reports\n"
    expect outcome.stdout.starts_with(usual_rain.replace("KAAA, ", ""))
  })
}

test "with no observations, there's no advice" {
  with_servers(() => {
    set_peer_behavior(
      "stations",
      each(
        Behavior { response: :status(503) },
        Behavior { body: "<html>" },
        Behavior { body: "[]" },
        Behavior { delay: 1m },
      ),
    )
    outcome = run_command("garden.json")
    expect outcome.exit_code == 3 and outcome.stdout == ""
    expect outcome.stderr.ends_with("beds: no station has usable reports, so there's no advice\n")
  })
}

test "a mistake in the garden's file is explained" {
  with_servers(() => {
    expect run_command("lawn.json")
      == CommandResult { exit_code: 2, stderr: "beds: \"lawn.json\": no such file or folder\n" }
    outcome = run_with_edit("loam", "mud")
    expect outcome.exit_code == 2 and outcome.stderr.contains("beds[0].soil")
  })
}

test "a missing setting is named" {
  scenarios.run(main, autostart: false, () => {
    expect run_command("garden.json")
      == CommandResult { exit_code: 2, stderr: "beds: STATIONS_URL isn't set\n" }
  })
}

test "whatever fails, the shower isn't counted twice and the thirsty bed doesn't wait" {
  set_time_limit(120s)
  with_servers(() => {
    // A clock that jumps looks like a run at another time, which rightly has other figures.
    outcome = simulate(except: [:clock_jump], () => run_command("garden.json"))
    if outcome.exit_code == 137 { return }  // The simulation killed it.
    if outcome.exit_code > 1 {
      expect outcome.exit_code <= 3 and outcome.stderr.contains("beds: ")
      return
    }

    expect outcome.stdout.contains(": 12.7 mm\n  Sat 27 Feb  12.7 mm\n")
    cans = if outcome.stdout.contains("There's no forecast") { 9 } else { 6 }
    expect outcome.stdout.contains("19-43%  water now: {cans} cans\n")
  })
}
