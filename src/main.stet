// beds GARDEN
//
// Says which beds need water before the next likely rain. STATIONS_URL and FORECAST_URL say where
// the two servers are.
import cli
import error
import io
import settings
import system
import tasks
import web
import zone
import ./forecast { Forecast }
import ./garden { Garden }
import ./history { History }
import ./metar { Readings }
import ./plan
import ./stations { Stations }
import ./summary

// Says how many cans of water each garden bed needs, and which beds can wait. Set STATIONS_URL and
// FORECAST_URL to the two weather servers.
data Options {
  garden: cli.File,  // a JSON file that describes the beds
}

Options is cli.Cli { garden as "GARDEN" }

type Failure = bad_input(LogLine) | no_advice(LogLine)

// What the gardener has told us, by her file and her settings.
data Setup { yard: Garden, local: zone.Zone, stations: Stations, forecaster: web.Client }

fn read_setup(file: Path, now: Moment) -> Setup {
  stations_url = settings.url("STATIONS_URL") else fail error.other("STATIONS_URL isn't set")
  forecast_url = settings.url("FORECAST_URL") else fail error.other("FORECAST_URL isn't set")
  yard = garden.parse(io.read(file))
  local = zone.local(system.time_zone())
  if yard.beds.first_where(bed => bed.is_watered_after(now, local)) is some(bed) {
    fail error.other("a watering of {bed.name} is in the future")
  }

  Setup {
    yard,
    local,
    stations: Stations(client_for(stations_url)),
    forecaster: client_for(forecast_url),
  }
}

// Every call only reads, so it's safe to try again.
fn client_for(url: Url) -> web.Client {
  web.Client {
    site: web.site(url),
    headers: [("user-agent", "beds")],
    retry: web.Retry { max_attempts: 3 },
  }
}

// The stations that she listed, or else the nearest ones.
fn station_names(setup: Setup) -> List<garden.StationId> {
  yard = setup.yard
  if not yard.stations.is_empty() { return yard.stations }
  names = setup.stations.near(yard.latitude, yard.longitude) catch e {
    fail Failure.no_advice("can't look for nearby stations: {e}")
  }

  if names.is_empty() {
    fail Failure.no_advice(
      "no rain gauge is reporting within {stations.nearby_km} km, so list stations in the garden's file"
    )
  }

  names
}

// Returns none, and says why, if the station is no help. The others may still be enough.
fn read_station(server: Stations, station: Str, start: Moment) -> (Text, Readings)? {
  // A station that can't be heard is left out, and never passed on as a dry one.
  claim if result is some((_, readings)) {
    any Stations.reports(_, _, _, _) returned reports {
      identical(readings, metar.readings(reports, start, history.hour_count))
    }
  }

  // A station that's given as a source knows something of some hour.
  claim if result is some((_, readings)) {
    any depth in readings.rain { depth is not none }
      or any heat in readings.temperature { heat is not none }
  }

  reports = server.reports(station, start, start + 1h * history.hour_count) catch e {
    Log.line("beds: can't get the reports of {station}: {e}")
    return none
  }

  if reports.is_empty() {
    Log.line("beds: {station} has no reports")
    return none
  }

  readings = metar.readings(reports, start, history.hour_count)
  if readings.is_empty() {
    Log.line("beds: {station} has no usable reports")
    return none
  }

  (station, readings)
}

fn read_forecast(setup: Setup, past: History) -> Forecast {
  // No bed waits for rain that the server didn't forecast, from the hour where the history ends.
  claim result.hours_until_rain() is none or any forecast.fetch(_, _, _, start) returned coming {
    start == past.end() and identical(result, coming)
  }

  forecast.fetch(setup.forecaster, setup.yard.latitude, setup.yard.longitude, past.end()) catch e {
    Log.line("beds: can't get the forecast: {e}")
    forecast.guess(past)
  }
}

// Returns whether every source answered.
fn run(file: Path) -> Bool {
  // Every bed is judged by the combined history, and by the forecast that follows on from it.
  claim before plan.for_bed(_, _, conditions) {
    last history.combine returned some(past) and identical(conditions.past, past)
  }

  claim before plan.for_bed(_, _, conditions) {
    last read_forecast(_, past) returned coming
      and identical(conditions.past, past)
      and identical(conditions.coming, coming)
  }

  now = Clock.now()
  setup = read_setup(file, now) catch e { fail Failure.bad_input("{e}") }
  yard = setup.yard

  start = history.start_for(now)
  names = station_names(setup)
  answers = tasks.map(names, max_tasks: 4, name => read_station(setup.stations, name, start))
  heard = answers.filter_map(answer => answer)
  past = history.combine(start, heard.map(((_, readings)) => readings))
    else fail Failure.no_advice("no station has usable reports, so there's no advice")

  conditions = plan.Conditions { past, coming: read_forecast(setup, past), now, local: setup.local }
  plans = yard.beds.map(bed => plan.for_bed(bed, yard, conditions))
  sections = [
    summary.past_rain(past, heard.map(((name, _)) => name), setup.local),
    summary.next_rain(conditions),
    summary.beds(yard.beds, plans, conditions),
  ]
  io.write_stdout(sections.join("\n")) catch e {
    fail Failure.no_advice("the output is incomplete: {e}")
  }

  heard.size == names.size and not conditions.coming.is_guess
}

fn main() -> u8 {
  options = cli.read<Options>("beds") catch e { return cli.report(e) }
  is_complete = run(options.garden.path()) catch failure {
    return match failure {
      :bad_input(message) => io.report(2, "beds: {message}")
      :no_advice(message) => io.report(3, "beds: {message}")
    }
  }

  if is_complete { 0 } else { 1 }
}
