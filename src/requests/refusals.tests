// What a workstation is told about an outline that can't be knitted.
import json
import server/scenarios
import ../slopes { Slope }
import ../workstation { Request, banded_pattern, error_for, send, sleeve, with_server }

with scenarios

test "a slope that's too steep is reported with its place and its shortfall" {
  with_server(() => {
    expect send(Request { outline: "0,100 200,100 220,150 400,150" })
      == `ERR 1 {"error":"too_steep","message":"from 200.00 to 220.00 mm up, `
        + `the edge moves 15 stitches, but whole repeats on permitted rows can move 4",`
        + `"slope":{"from":{"height_mm":200.00,"width_mm":100.00},`
        + `"to":{"height_mm":220.00,"width_mm":150.00},"needed":15,"possible":4}}`
        + "\n"
  })
}

test "slopes that would have to share a row are reported, and not knitted as a straight edge" {
  with_server(() => {
    // Each side of a tooth takes one row, and the machine shapes on every second.
    teeth = List.filled_by(41, i => "{2 * i},{100 + 3 * (i % 2)}").join(" ")
    expect error_for(Request { outline: teeth, batch: "felted" }) == "too_steep"

    only_row_40 = banded_pattern([(1, 39), (41, 80)])
    bulge = Request { outline: "0,100 100,114 200,100", machine: "seamless", pattern: only_row_40 }
    expect error_for(bulge) == "too_steep"
  })
}

test "each other refusal has a code of its own" {
  with_server(() => {
    expect error_for(Request { ..sleeve, batch: "silk" }) == "unknown_batch"
    expect error_for(Request { ..sleeve, machine: "round" }) == "unknown_machine"
    expect error_for(Request { outline: "0,100 1,100" }) == "too_short"
    expect error_for(Request { outline: "0,100 6000,100", batch: "fine" }) == "too_long"
    expect error_for(Request { outline: "0,100 400,1" }) == "too_narrow"
    expect error_for(Request { outline: "0,1200 400,1200" }) == "too_wide"
    expect error_for(Request { outline: "0,100 400,100 300,100" }) == "bad_request"
    expect error_for(Request { ..sleeve, pattern: `{"forbiden_rows":[]}` }) == "bad_request"
  })
}

test "a refusal names a point without its mark" {
  with_server(() => {
    expect send(Request { outline: "0,200 100,200 100,0*" })
      .contains(`"point":{"height_mm":100.00,"width_mm":0.00}}`)
  })
}

// The ends of the slope that's refused, and the stitches that are needed and possible.
fn steep_slope(request: Request) -> (Text, Int, Int) {
  expect error_for(request) == "too_steep"
  Slope { from, to, needed, possible } =
    json.parse(send(request).trim_prefix("ERR 1 ")).at("slope").decode<Slope>()
  ("{from.height_mm},{from.width_mm} {to.height_mm},{to.width_mm}", needed, possible)
}

fn message_for(request: Request) -> Text {
  json.parse(send(request).trim_prefix("ERR 1 ")).at("message").text()
}

test "a steep slope comes before a cast-off that has no permitted row, with any tolerance" {
  with_server(() => {
    pattern = banded_pattern([(1, 80)])
    flared = Request { outline: "0,200 50,230 100,230 100,200* 200,200", pattern }
    expect steep_slope(flared) == ("0.00,200.00 50.00,230.00", 9, 0)
    expect send(Request { ..flared, tolerance_mm: "100" }) == send(flared)

    straight = Request { outline: "0,230 50,230 100,230 100,200* 200,200", pattern }
    expect steep_slope(straight) == ("100.00,230.00 100.00,200.00", 9, 0)
    expect send(Request { ..straight, tolerance_mm: "100" }) == send(straight)
  })
}

test "a part that one cast-off leaves too few rows gets no hint about marks" {
  with_server(() => {
    short = Request { outline: "0,200 99,200 99,180* 101,183" }
    expect steep_slope(short) == ("99.00,180.00 101.00,183.00", 1, 0)
    expect message_for(short)
      == "from 99.00 to 101.00 mm up, the edge moves 1 stitch, "
        + "but whole repeats on the permitted rows that are left for it can move 0"
  })
}

test "a cast-off that's too large comes before a steep slope, even a lower one" {
  with_server(() => {
    large = Request { outline: "0,200 10,230 100,230 100,90* 200,90" }
    expect error_for(large) == "cast_off_too_large"
    expect send(large).contains(`"row":40,"stitches":42}`)
    expect steep_slope(Request { outline: "0,200 10,230 100,230 100,200* 200,200" })
      == ("0.00,200.00 10.00,230.00", 9, 2)
  })
}

test "a slope is told when the slopes below it have taken its rows" {
  with_server(() => {
    pattern = banded_pattern([(1, 39), (41, 80)])
    bulge = Request { outline: "0,100 100,114 200,100", machine: "flat-12", pattern }
    expect steep_slope(bulge) == ("100.00,114.00 200.00,100.00", 4, 0)
    expect message_for(bulge)
      == "from 100.00 to 200.00 mm up, the edge moves 4 stitches, "
        + "but whole repeats on the permitted rows that the slopes below it leave can move 0"
  })
}

test "the lowest point of a bad width is named, but an unknown batch comes first" {
  with_server(() => {
    wide = Request { outline: "0,1200 400,1" }
    expect error_for(wide) == "too_wide"
    expect send(wide).contains(`"point":{"height_mm":0.00,"width_mm":1200.00}}`)

    narrow = Request { outline: "0,1 400,1200" }
    expect error_for(narrow) == "too_narrow"
    expect send(narrow).contains(`"point":{"height_mm":0.00,"width_mm":1.00}}`)
    expect error_for(Request { ..narrow, batch: "silk", machine: "round" }) == "unknown_batch"
  })
}
