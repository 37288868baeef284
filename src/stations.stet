// The server that has the weather stations' reports.
import tasks
import web
import zone
import ./garden { Latitude, Longitude, StationId }
import ./metar { Report }

pub type Stations { api: web.Client }

pub fn Stations.new(take api: web.Client) -> Stations { Stations { api } }

pub const nearby_km = 50.0
const nearby_count = 3
const km_per_degree = 111.2

// Names the nearest stations that have lately reported with a working gauge, nearest first.
pub fn Stations.near(self, latitude: Latitude, longitude: Longitude) -> List<StationId> {
  // Over this distance, the ground is as good as flat.
  km_per_degree_east = km_per_degree * latitude.to_radians().cos()
  (south, north) = span(latitude, nearby_km / km_per_degree, 90.0)
  (west, east) = span(longitude, nearby_km / km_per_degree_east, 180.0)

  var distances = Map<StationId, F64>()
  for report in @fetch("/api/data/metar?format=json&bbox={south},{west},{north},{east}&hours=3") {
    station = StationId.of(report.station) else continue  // It will be printed.
    (some(there_north), some(there_east)) = (report.latitude, report.longitude) else continue
    km = ((there_north - latitude) * km_per_degree).hypot(
      (there_east - longitude) * km_per_degree_east
    )
    if km <= nearby_km and report.has_working_gauge() { distances[station] = km }
  }

  copy distances.keys().sorted_by(name => (distances[name], name[..])).first_items(nearby_count)
}

// The degrees on each side of `middle`, stopping at the edges of the map.
fn span(middle: F64, reach: F64, edge: F64) -> (Text, Text) {
  (max(middle - reach, -edge).to_fixed(3), min(middle + reach, edge).to_fixed(3))
}

// The server sends at most 400 reports at a time, and a station may make several in an hour.
const page_length = 48h

// Returns a station's reports from `start` to `end`. One on the edge of a page may come twice.
pub fn Stations.reports(self, station: Str, start: Moment, end: Moment) -> List<Report> {
  page_count = (end - start).seconds().ceil_div(page_length.seconds())
  hours = page_length.seconds() / 3600
  var reports = List<Report>()
  for page in 0..page_count {
    until = zone.format("%Y-%m-%dT%H:%M:%SZ", end - page_length * page)
    reports.append(@fetch("/api/data/metar?format=json&ids={station}&hours={hours}&date={until}"))
  }

  reports.filter(report => report.station == station)
}

fn Stations.fetch(self, path: Url) -> List<Report> {
  response = @api.get(path)
  if response.status == 204 { [] } else { response.parse_json<List<Report>>() }
}
