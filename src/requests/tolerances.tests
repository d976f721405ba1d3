// What a workstation gets if it gives a tolerance.
import server/scenarios
import ../workstation { Request, error_for, send, sleeve, with_server }

with scenarios

test "a plan is sent if its departure is within the tolerance, and otherwise only that is" {
  with_server(() => {
    expect send(Request { ..sleeve, tolerance_mm: "2" }) == send(sleeve)
    expect send(Request { ..sleeve, tolerance_mm: "1.99" })
      == `ERR 1 {"error":"out_of_tolerance",`
        + `"message":"the closest knitting departs by 2.00 mm, which is over the tolerance",`
        + `"departure":{"mm":2.00,"from_row":155,"to_row":156}}`
        + "\n"
  })
}

test "a tolerance is a length from 0 to 10,000 mm, with at most two decimals" {
  with_server(() => {
    exact = Request { outline: "0,100 400,100" }
    for good in ["0", "0.01", "10000"] {
      expect send(Request { ..exact, tolerance_mm: good }) == send(exact)
    }

    for bad in ["-1", "2.001", "10000.01", "null", "true", `"two"`] {
      expect error_for(Request { ..sleeve, tolerance_mm: bad }) == "bad_request"
    }
  })
}
