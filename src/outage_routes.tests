import server/scenarios
import ./main
import ./scenes { column, power_cut }

with scenarios

test "a power cut shows as an outage of each computer that came back" {
  scenarios.run(main.main, () => {
    home = power_cut("ann")
    found = home.get("/outages")
    expect column(found, "outages", "outage.last_event") == ["nas:1:2010:0", "pi:7:500100:0"]
    expect found.json_at("outages.0.outage.was_shut_down") == "false"
    expect found.json_at("outages.0.outage.came_up")
      == `{"earliest":"2027-02-28T02:59:59.999Z","latest":"2027-02-28T03:00:00.000Z"}`

    expect column(found, "computers", "computer") == ["cam", "nas", "pi"]
    expect found.json_at("computers.0.last_heard.earliest") == "null"
    expect found.json_at("computers.1.silent_ms") == `{"at_least":3598988,"at_most":3598991}`

    partly = home.get("/outages?from=2027-02-28T02:00:00Z&to=2027-02-28T03:00:01Z")
    expect column(partly, "outages", "inside") == ["definitely", "possibly"]
    expect home.get("/outages?from=2027-02-28T04:00:00Z").int_at("outages.size") == 0
  })
}

test "computers that were silent together are listed together" {
  scenarios.run(main.main, () => {
    home = power_cut("ann")
    expect home.get("/shared-outages").json_at("outages")
      == `[{"from":"2027-02-28T02:00:01.102Z","to":"2027-02-28T02:59:59.999Z","computers":["nas","pi"]}]`
    expect home.get("/shared-outages?to=2027-02-28T02:00:00Z").int_at("total") == 0
  })
}
