import ./samples { hours, leave, outage }

const header = "kind,player,start,end\n"

test "outages and leave are read, in any time zone" {
  text = """
    kind, player, start, end
    outage, , 2027-01-01T03:00:00Z, 2027-01-01T09:00:00Z

    leave,"Lee, Ann",2027-01-02T01:00:00+01:00,2027-01-02T19:00:00-05:00
    """
  expect parse(text) == [outage(3, 9), leave("Lee, Ann", 24, 48)]
  expect parse("\u{feff}{text.replace("\n", "\r\n")}") == parse(text)
}

test "a mistake is reported with its line" {
  (row, problem) = each(
    ("holiday,ann,2027-01-01T03:00:00Z,2027-01-01T09:00:00Z", Problem.kind),
    ("outage,ann,2027-01-01T03:00:00Z,2027-01-01T09:00:00Z", Problem.outage_with_player),
    ("leave, ,2027-01-01T03:00:00Z,2027-01-01T09:00:00Z", Problem.leave_with_no_player),
    ("outage,,2027-01-01T03:00:00,2027-01-01T09:00:00Z", Problem.time),
    ("outage,,2027-01-01T03:00:00Z,2027-02-30T09:00:00Z", Problem.time),
    ("outage,,2027-01-01T09:00:00Z,2027-01-01T03:00:00Z", Problem.order),
    ("outage,,2027-01-01T09:00:00Z,2027-01-01T09:00:00Z", Problem.order),
  )
  expect parse("{header}\n{row}\n") fails BadLine(bad) and bad == BadLine { line: 3, problem }
}

test "the header is required, and so is every cell" {
  expect parse("outage,,2027-01-01T03:00:00Z,2027-01-01T09:00:00Z\n") fails BadLine { line: 1, .. }
  expect parse("") fails BadLine { line: 1, .. }
  expect parse("{header}outage,2027-01-01T03:00:00Z\n") fails csv.ParseError { line: 2, .. }
}

test "a player is excused by outages and by their own leave" {
  periods = [leave("ann", 5, 12), outage(3, 9), leave("bo", 20, 30)]
  expect excused_time(periods, "ann").spans == [hours(3, 12)]
  expect excused_time(periods, "bo").spans == [hours(3, 9), hours(20, 30)]
  expect extent(periods) == hours(3, 30)
}
