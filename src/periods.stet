// The excused periods, which the arbiter gives as CSV.
import csv
import time
import ./spans { Span, TimeSet, covers }

// An outage has no player, since it excuses everyone.
pub data Period { player: Text?, span: Span }

pub spec fn is_excused(periods: [Period], player: Str, instant: Int) -> Bool {
  any period in periods {
    (period.player is none or period.player == player) and period.span.has(instant)
  }
}

pub fn excused_time(periods: [Period], player: Str) -> TimeSet {
  claim every instant: Int { result.has(instant) == is_excused(periods, player, instant) }

  var excused = List<Span>()
  for at, period in periods {
    invariant every instant: Int {
      covers(excused, instant) == is_excused(periods[..at], player, instant)
    }

    if period.player is none or period.player == player { excused.push(period.span) }
  }

  TimeSet.of(excused)
}

// Returns the shortest span that has all the periods in it, or none if there are no periods.
pub fn extent(periods: [Period]) -> Span? {
  claim (result is none) == periods.is_empty()
  claim if result is some(whole) {
    every period in periods {
      whole.start <= period.span.start and period.span.end <= whole.end
    }
  }

  var whole = (try periods.first()).span
  for period in periods {
    whole = Span {
      start: min(whole.start, period.span.start),
      end: max(whole.end, period.span.end),
    }
  }

  whole
}

// ## Reading the file

pub table Problem      | message: Str {
  header               | "the first line has to be kind,player,start,end"
  kind                 | "the kind has to be outage or leave"
  outage_with_player   | "an outage excuses everyone, so it can't name a player"
  leave_with_no_player | "leave has to name its player"
  time                 | "a time has to have a date and a zone, as in 2027-01-05T09:30:00Z"
  order                | "a period has to end after it starts"
}

pub data BadLine { line: Int, problem: Problem }

pub fn parse(text: Str) -> List<Period> {
  // It reads to the end. A row that fails to parse stops it, and no period is lost or made up.
  claim if succeeds { last csv.Reader.next returned false }
  claim if succeeds { parse_period never failed }
  claim if succeeds {
    every parse_period returned period { result.has(period) }
  }

  claim if succeeds {
    every period in result {
      any parse_period returned row { row == period }
    }
  }

  // No row is skipped. The two other reads find the header and the end.
  claim if succeeds { result.size == csv.Reader.next.calls.size - 2 }

  var reader = csv.named_reader(text, ',')
  if reader.names.map(name => Text(name.trim())) != ["kind", "player", "start", "end"] {
    fail BadLine { line: 1, problem: :header }
  }

  var periods = List<Period>()
  while reader.next() {
    invariant periods.size == csv.Reader.next.calls.size - 1

    [kind, player, start, end] = reader.row else panic("a row has as many cells as the header")
    period = parse_period(kind.trim(), player.trim(), start.trim(), end.trim()) catch problem {
      fail BadLine { line: reader.line, problem }
    }

    periods.push(period)
  }

  periods
}

// The kind is spelled out so that leave with a forgotten name can't excuse everyone.
fn parse_period(kind: Str, player: Str, start_text: Str, end_text: Str) -> Period {
  claim succeeds
    == (((kind == "outage" and player == "") or (kind == "leave" and player != ""))
      and time.parse(start_text) is some(from)
      and time.parse(end_text) is some(to)
      and from < to)
  claim if succeeds {
    if kind == "outage" { result.player is none } else { result.player == player }
  }

  claim if succeeds {
    time.parse(start_text) == result.span.start and time.parse(end_text) == result.span.end
  }

  match kind {
    "outage" => if not player.is_empty() { fail Problem.outage_with_player }
    "leave" => if player.is_empty() { fail Problem.leave_with_no_player }
    else => fail Problem.kind
  }

  start = time.parse(start_text) else fail Problem.time
  end = time.parse(end_text) else fail Problem.time
  if end <= start { fail Problem.order }
  Period { player: if kind == "leave" { player } else { none }, span: Span { start, end } }
}
