// The HTTP gateway through which all the stations are reached. PROTOCOL.md describes it.
import web
import ./reports { Listing }

pub const timeout = 10s

pub type Gateway { api: web.Client }

// No call is retried here. The worker first looks at what has changed, and then decides again.
pub fn Gateway.from_env() -> Gateway {
  api = web.from_env(url: "STATIONS_URL", bearer: "STATIONS_TOKEN")
  Gateway { api: web.Client { ..api, timeout } }
}

pub fn Gateway.list_bikes(self, station: Str) -> Listing {
  @api.get_json<Listing>("/stations/{station}")
}
