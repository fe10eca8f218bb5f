// The routes that say when each aircraft will be ready, and what threatens that.
import system
import server/http { Request }
import server/verbs { Verbs }
import ./access { Employee }
import ./forecast_jobs { Forecast }
import ./forecast_replies { Details, Outlook, Summary }
import ./forecast_turns { read_in_turn }
import ./paging { Listing, listing, Wanted }
import ./turnarounds

pub fn add_routes(edit router: http.Router<Text>) {
  // Nothing limits how much is planned, so the usual limits on a request would refuse a fair one.
  // With a `time_limit`, `cpu` isn't a total, and only limits a stretch without a pause.
  router.with(http.Options { memory: system.no_limit, time_limit: forever, cpu: 60s }, group => {
    group.read("GET /forecasts", list)
    group.read("GET /turnarounds/:id/forecast", show)
  })
}

fn show(_: Employee, request: Request, id: Str) -> Details {
  read_in_turn(request, (state, now) => {
    turnaround = turnarounds.find_open(state, id)
    forecast_replies.details(state, Forecast(state, now), id, turnaround)
  })
}

data Filter is http.Query { outlook: Outlook? }

// By departure, and then by id.
fn list(_: Employee, request: Request, filter: Filter, wanted: Wanted) -> Listing<Summary> {
  read_in_turn(request, (state, now) => {
    forecast = Forecast(state, now)
    rows = state.turnarounds.all_by(it => it.open_departure)
    listing(rows.page<Summary>(wanted.cursor, wanted.limit, (id, turnaround) => {
      summary = forecast_replies.summary(state, forecast, id, turnaround)
      if filter.outlook is none or filter.outlook == summary.outlook { summary } else { none }
    }))
  })
}
