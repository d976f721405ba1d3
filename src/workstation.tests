// Runs the real main on a simulated network, disk and clock, and sends it requests.
import json
import server/scenarios { udp_connect_to, write_bytes }
import ./main
import ./shaping { Plan }

// merino-2417, cotton-0932, flat-7 and flat-12 are as in catalog.example.json.
pub const catalog_json = """
  \{
    "batches": \{
      "merino-2417": \{
        "stitches": 60, "rows": 80, "washed_width_mm": 200, "washed_height_mm": 200
      },
      "cotton-0932": \{
        "stitches": 60, "rows": 80, "washed_width_mm": 214.5, "washed_height_mm": 187
      },
      "fine": \{"stitches": 90, "rows": 200, "washed_width_mm": 100, "washed_height_mm": 100},
      "felted": \{"stitches": 60, "rows": 80, "washed_width_mm": 150, "washed_height_mm": 160}
    },
    "machines": \{
      "flat-7": \{
        "needles": 350, "max_increase": 1, "max_decrease": 3, "max_cast_off": 40,
        "shaping_interval": 2
      },
      "flat-12": \{"needles": 600, "max_increase": 4, "max_decrease": 4, "shaping_interval": 1},
      "seamless": \{"needles": 900, "max_increase": 4, "max_decrease": 4, "shaping_interval": 1},
      "casting-off": \{
        "needles": 600, "max_increase": 4, "max_decrease": 4, "max_cast_off": 40,
        "shaping_interval": 1
      }
    }
  }
  """

pub fn with_server(scenario: fn()) { with_catalog(catalog_json, scenario) }

pub fn with_catalog(catalog: Str, scenario: fn()) {
  scenarios.run(
    main.main,
    settings: ["--listen", "127.0.0.1:8090", "--catalog", "catalog.json"],
    files: [("catalog.json", catalog)],
    scenario,
  )
}

// The optional fields hold JSON, so that a test can give them values that the server refuses.
pub data Request {
  outline: Text,  // as in "0,200 100,200 100,170* 200,170", where a star marks a cast-off
  batch: Text = "merino-2417",
  machine: Text = "flat-7",
  pattern: Text? = none,
  tolerance_mm: Text? = none,
  both_edges: Text? = none,
  mark: Text = "true",  // the `cast_off` of each point that has a star
  id: Text = "1",
  padded_size: Size = 0,
}

pub const sleeve = Request { outline: "0,120 400,187" }

// A pattern with bands of forbidden rows, each given by its first row and its last.
pub fn banded_pattern(bands: [(Int, Int)]) -> Text {
  ranges = bands.map(((from, to)) => object([("from", "{from}"), ("to", "{to}")]))
  object([("forbidden_rows", "[{ranges.join(",")}]")])
}

// Leaves out the fields that have no value.
pub fn object(fields: [(Str, Text?)]) -> Text {
  written = fields.filter_map(((name, value)) => "\"{name}\":{try value}")
  "\{{written.join(",")}}"
}

fn datagram_for(request: Request) -> Text {
  points = request.outline.words().map(word => {
    (height, width) = word.trim_suffix("*").cut(',')
    mark: Text? = if word.ends_with("*") { request.mark } else { none }
    object([("height_mm", height), ("width_mm", width), ("cast_off", mark)])
  })

  body = object([
    ("batch", "\"{request.batch}\""),
    ("machine", "\"{request.machine}\""),
    ("pattern", request.pattern),
    ("tolerance_mm", request.tolerance_mm),
    ("both_edges", request.both_edges),
    ("outline", "[{points.join(",")}]"),
  ])
  "SHAPE {request.id} {body}".pad_end(request.padded_size)
}

// Returns the reply, which is empty if none came.
pub fn send_datagram(datagram: [u8], client: Str = "workstation") -> Text {
  udp_connect_to(client, 8090)
  write_bytes(client, datagram, 1s).bytes().utf8_lossy()
}

pub fn send(request: Request, client: Str = "workstation") -> Text {
  send_datagram(datagram_for(request), client)
}

pub fn plan_for(request: Request) -> Plan {
  json.decode_strict<Plan>(send(request).trim_prefix("OK 1 "))
}

pub fn error_for(request: Request) -> Text {
  reply = send(request)
  expect reply.starts_with("ERR 1 ")
  json.parse(reply.trim_prefix("ERR 1 ")).at("error").text()
}
