// Keeps open pages current. A page listens for news of any change in the shop, and then fetches
// itself again and replaces the parts of its live region that have changed. A form that's typed
// into stays outside that region, or has a part of its own.
import markup { Html }
import server/http { Request }
import server/updates
import server/verbs { Verbs }
import ./access { Operator }
import ./state { database }

const script: Literal = embed "live.js"

pub fn add_routes(edit router: http.Router<Text>) {
  router.read(
    "GET /live.js",
    (_: http.Anyone) => http.asset("text/javascript; charset=utf-8", script),
  )
  router.stream("GET /events", watch)
}

fn watch(operator: Operator, edit out: http.Stream, request: Request) {
  updates.notify_on_change(request, operator.caller.id, edit out, () => database.state().version())
}

// A page has one of these at most. `address` is where a fresh copy of the page can be fetched,
// which has to have as many parts.
pub fn region(address: Href, parts: [Html]) -> Html {
  content = parts.map<Html>(part => "<div class='part'>{part}</div>")
  """
    <p id="not-live" class="alert" role="alert" hidden>This page has lost touch with the server, so it may be out of date. <a href="{address}">Reload</a></p>
    <div id="live">{content}</div>
    <script src="/live.js" defer></script>
    """
}
