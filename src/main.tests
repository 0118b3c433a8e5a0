// Tests the server as a whole, with generated requests.
import server/request_search
import server/scenarios
import ./access { set_up_crew }
import ./testing/shop { with_server }

test "no sequence of requests breaks a rule or gets a 500" (seed: request_search.Seed)
    with scenarios {
  set_time_limit(5m)
  request_search.run(with_server, seed, set_up_crew)
}
