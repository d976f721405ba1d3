// Which datagrams are answered, and how long a reply can be.
import json
import random
import server/scenarios
import ../workstation { Request, error_for, send, send_datagram, sleeve, with_server }

with scenarios

test "a datagram that isn't a request gets no reply" {
  with_server(() => {
    for datagram in [`ERR 1 {}`, `OK 1 {}`, "SHAPE", `SHAPE {"batch": 1}`, `SHAPE  {}`] {
      expect send_datagram(datagram) == ""
    }

    expect send_datagram("SHAPE {"x".repeat(65)} 1") == ""
  })
}

test "a reply has its request's id, which can be 64 letters, digits and signs" {
  with_server(() => {
    id = "aZ09-_.x".repeat(8)
    expect send(Request { ..sleeve, id }) == "OK {id} {send(sleeve).trim_prefix("OK 1 ")}"
  })
}

test "a malformed body is refused under its request's id" {
  with_server(() => {
    expect send_datagram(`SHAPE cuff-2 {"batch":`).starts_with(`ERR cuff-2 {"error":"bad_request"`)
    expect send_datagram(concat(["SHAPE 3 ", [u8(255)]]))
      .starts_with(`ERR 3 {"error":"bad_request"`)
  })
}

// Only a plan's reply is measured before it's sent. An error quotes the name that it refuses.
test "an error is short, whatever name it quotes" {
  with_server(() => {
    for character in ["a", `\"`, `\u0001`, `\u2028`] {
      reply = send_datagram("SHAPE 1 \{\"{character.repeat(5000)}\":1}")
      expect reply.starts_with(`ERR 1 {"error":"bad_request"`) and reply.size <= 4096
    }
  })
}

// Its slopes have no rhythm, so its instructions are long.
fn zigzag(points: Size) -> Text {
  var rng = random.new(1)
  List.filled_by(points, i => "{i * 10},{100 + rng.below(40)}").join(" ")
}

test "a long reply is sent only to a request that's padded to its size" {
  with_server(() => {
    short = Request { outline: zigzag(100), machine: "seamless" }
    refusal = json.parse(send(short).trim_prefix("ERR 1 "))
    expect refusal.at("error").text() == "needs_padding"

    size = refusal.at("bytes").int()
    expect error_for(Request { ..short, padded_size: size - 1 }) == "needs_padding"

    reply = send(Request { ..short, padded_size: size })
    expect reply.starts_with("OK 1 ") and reply.size == size
  })
}

test "instructions that no datagram could hold are refused, and not cut short" {
  with_server(() => {
    expect error_for(Request { outline: zigzag(1000), batch: "felted", machine: "seamless" })
      == "reply_too_large"
  })
}

test "a plan that's out of tolerance is refused for that, though it's also too long to send" {
  with_server(() => {
    unpadded = Request { outline: zigzag(100), machine: "seamless" }
    too_large = Request { outline: zigzag(1000), batch: "felted", machine: "seamless" }
    expect error_for(Request { ..unpadded, tolerance_mm: "1" }) == "out_of_tolerance"
    expect error_for(Request { ..unpadded, tolerance_mm: "100" }) == "needs_padding"
    expect error_for(Request { ..too_large, tolerance_mm: "1" }) == "out_of_tolerance"
    expect error_for(Request { ..too_large, tolerance_mm: "100" }) == "reply_too_large"
  })
}
