// The server that has the weather stations' reports.
import tasks
import web
import zone
import ./metar { Report }

pub type Stations { api: web.Client }

pub fn Stations.new(take api: web.Client) -> Stations { Stations { api } }

// The server sends at most 400 reports at a time, and a station may make several in an hour.
const page_length = 48h

// Returns a station's reports from `start` to `end`. One on the edge of a page may come twice.
pub fn Stations.reports(self, station: Str, start: Moment, end: Moment) -> List<Report> {
  page_count = (end - start).seconds().ceil_div(page_length.seconds())
  hours = page_length.seconds() / 3600
  var reports = List<Report>()
  for page in 0..page_count {
    until = zone.format("%Y-%m-%dT%H:%M:%SZ", end - page_length * page)
    reports.append(@fetch("/api/data/metar?format=json&ids={station}&hours={hours}&date={until}"))
  }

  reports.filter(report => report.station == station)
}

fn Stations.fetch(self, path: Url) -> List<Report> {
  response = @api.get(path)
  if response.status == 204 { [] } else { response.parse_json<List<Report>>() }
}
