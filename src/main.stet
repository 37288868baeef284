// beds GARDEN
//
// Says which beds need water before the next likely rain. STATIONS_URL and FORECAST_URL say where
// the two servers are.
import cli
import error
import io
import settings
import system
import tasks
import web
import zone
import ./garden { Garden }
import ./history
import ./metar { Readings }
import ./stations { Stations }
import ./summary

// Says how many cans of water each garden bed needs, and which beds can wait. Set STATIONS_URL and
// FORECAST_URL to the two weather servers.
data Options {
  garden: cli.File,  // a JSON file that describes the beds
}

Options is cli.Cli { garden as "GARDEN" }

type Failure = bad_input(LogLine) | no_advice(LogLine)

// What the gardener has told us, by her file and her settings.
data Setup { garden: Garden, local: zone.Zone, stations: Stations }

fn read_setup(file: Path) -> Setup {
  stations_url = settings.url("STATIONS_URL") else fail error.bad_request("STATIONS_URL isn't set")
  Setup {
    garden: garden.parse(io.read(file)),
    local: zone.local(system.time_zone()),
    stations: Stations(client_for(stations_url)),
  }
}

// Every call only reads, so it's safe to try again.
fn client_for(url: Url) -> web.Client {
  web.Client {
    site: web.site(url),
    headers: [("user-agent", "beds")],
    retry: web.Retry { max_attempts: 3 },
  }
}

// Returns none, and says why, if the station is no help. The others may still be enough.
fn read_station(server: Stations, station: Str, start: Moment) -> (Text, Readings)? {
  reports = server.reports(station, start, start + 1h * history.hour_count) catch e {
    Log.line("beds: can't get the reports of {station}: {e}")
    return none
  }

  if reports.is_empty() {
    Log.line("beds: {station} has no reports")
    return none
  }

  (station, metar.readings(reports, start, history.hour_count))
}

// Returns whether every source answered.
fn run(file: Path) -> Bool {
  setup = read_setup(file) catch e { fail Failure.bad_input("{e}") }
  start = history.start_for(Clock.now())
  names = setup.garden.stations
  answers = tasks.map(names, max_tasks: 4, name => read_station(setup.stations, name, start))
  heard = answers.filter_map(answer => answer)
  past = history.combine(start, heard.map(((_, readings)) => readings))
    else fail Failure.no_advice("no station has usable reports, so there's no advice")

  io.write_stdout(summary.past_rain(past, heard.map(((name, _)) => name), setup.local)) catch e {
    fail Failure.no_advice("the output is incomplete: {e}")
  }

  heard.size == names.size
}

fn main() -> u8 {
  options = cli.read<Options>("beds") catch e { return cli.report(e) }
  is_complete = run(options.garden.path()) catch failure {
    return match failure {
      :bad_input(message) => io.report(2, "beds: {message}")
      :no_advice(message) => io.report(3, "beds: {message}")
    }
  }

  if is_complete { 0 } else { 1 }
}
