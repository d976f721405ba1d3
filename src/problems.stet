// What a client is told when it gets no instructions.
import json { Json }
import ./catalog { Unknown }
import ./departures { Departure }
import ./outline { Point }
import ./pattern { max_rows }
import ./shaping { Refusal }
import ./slopes { Cause, Slope }

pub type Code =
  | bad_request
  | unknown_batch
  | unknown_machine
  | too_short
  | too_long
  | too_narrow
  | too_wide
  | cast_off_too_large
  | too_steep
  | out_of_tolerance
  | needs_padding
  | reply_too_large

pub data Problem is Json {
  error: Code,
  message: Text,
  point: Point? = none,
  row: Int? = none,
  stitches: Int? = none,
  slope: Slope? = none,
  departure: Departure? = none,
  bytes: Int? = none,
}

pub fn of_json_error(invalid: json.Error) -> Problem {
  Problem { error: :bad_request, message: invalid.public_message() }
}

pub fn of_unknown(unknown: Unknown) -> Problem {
  match unknown {
    :batch => Problem { error: :unknown_batch, message: "that batch has no washed swatch" }
    :machine => Problem { error: :unknown_machine, message: "that machine isn't in the catalog" }
  }
}

// Whether a problem has the refusal's code, and its point, step, slope or departure.
pub spec fn Problem.reports(self, refusal: Refusal) -> Bool {
  match refusal {
    :too_short => @error == :too_short
    :too_long(_) => @error == :too_long
    :too_narrow(point) => @error == :too_narrow and @point == point.unmarked()
    :too_wide(point, _) => @error == :too_wide and @point == point.unmarked()
    :cast_off_too_large(row, stitches) =>
      @error == :cast_off_too_large and @row == row and @stitches == stitches
    :too_steep(_, slope) => @error == :too_steep and @slope == slope.unmarked()
    :out_of_tolerance(departure) => @error == :out_of_tolerance and @departure == departure
  }
}

pub fn of_refusal(refusal: Refusal) -> Problem {
  claim result.reports(refusal)

  match refusal {
    :too_short => Problem { error: :too_short, message: "the outline is less than half a row high" }
    :too_long(rows) => Problem {
      error: :too_long,
      message: "the outline takes {rows} rows, and the limit is {max_rows}",
    }
    :too_narrow(point) => Problem {
      error: :too_narrow,
      message: "at {point.height_mm} mm up, a row would be empty or lose edge stitches",
      point: point.unmarked(),
    }
    :too_wide(point, stitches) => Problem {
      error: :too_wide,
      message: "at {point.height_mm} mm up, a row takes {stitches} needles, and the bed has fewer",
      point: point.unmarked(),
    }
    :cast_off_too_large(row, stitches) => Problem {
      error: :cast_off_too_large,
      message: "row {row} casts off {stitches}, and the machine can't cast off that many at once",
      row,
      stitches,
    }
    :too_steep(cause, slope) => Problem {
      error: :too_steep,
      message: describe(cause, slope),
      slope: slope.unmarked(),
    }
    :out_of_tolerance(departure) => Problem {
      error: :out_of_tolerance,
      message: "the closest knitting departs by {departure.mm} mm, which is over the tolerance",
      departure,
    }
  }
}

pub fn of_long_reply(bytes: Int, max_datagram_size: Int) -> Problem {
  if bytes <= max_datagram_size {
    Problem {
      error: :needs_padding,
      message: "pad the request with spaces to {bytes} bytes",
      bytes,
    }
  } else {
    Problem { error: :reply_too_large, message: "ask for the outline in shorter parts", bytes }
  }
}

fn describe(cause: Cause, slope: Slope) -> Text {
  place = "from {slope.from.height_mm} to {slope.to.height_mm} mm up"
  needed = slope.needed.with_noun("stitch", "stitches")
  possible = "whole repeats on {rows_counted(cause)} can move {slope.possible}"
  hint = if cause == :two_cast_offs {
    ": the cast-offs before and after it take its rows, so try removing the later one's marks"
  } else {
    ""
  }

  "{place}, the edge moves {needed}, but {possible}{hint}"
}

fn rows_counted(cause: Cause) -> Str {
  match cause {
    :own_rows => "permitted rows"
    :slopes_below => "the permitted rows that the slopes below it leave"
    :no_permitted_row | :one_cast_off | :two_cast_offs => "the permitted rows that are left for it"
  }
}
