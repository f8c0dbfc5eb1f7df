// Tests that find every route by themselves, including those added later. If one of them can't make
// a route work, have `set_up_customer` send it a request that does.
import json
import server/access_test { Customer }
import server/request_search
import server/scenarios
import ./scenes { Call, correction, logged_in, merge, post_agent, staff, terminal, with_server }

with scenarios

// A customer is a shipping line, with a terminal that only it calls at.
fn set_up_customer(name: Str) -> Customer {
  (port, code) = (staff(), name.upper_ascii())
  _ = post_agent(port, name, code)
  spare_id = post_agent(port, "{name}2", code).text_at("id")
  call = Call(logged_in(name), terminal(code), number: name)
  _ = call.upload("manifest/first", "bill,container,packages\n{code},{code}1,1\nB,{code}2,2\n")
  _ = call.upload("amendment/first", merge("B", code))
  _ = call.upload("correction/first", correction(["recount,{code}2,,3,,recounted"]))
  _ = call.upload("tally/first", "container,packages\n{code}1,1\n")
  _ = call.report()
  change = json.object().put("password", "{name}2 password").put("new_password", "{name}2 password")
  _ = logged_in("{name}2").post("/password", change.finish())

  Customer {
    people: [call.agent, call.gate],
    staff: [port],
    staff_only: ["/agents/*", "/terminals/*", "DELETE /voyages/:id"],
    leavers: [(logged_in("{name}2"), port.new_request("DELETE", "/agents/{spare_id}", ""))],
  }
}

test "each route keeps shipping lines apart" {
  set_time_limit(5m)

  // Any line may call at any terminal.
  access_test.run(with_server, set_up_customer, [:shared_input("POST /voyages", "terminal")])
}

test "no sequence of requests breaks a rule" (seed: request_search.Seed) {
  set_time_limit(5m)
  request_search.run(with_server, seed, set_up_customer)
}
