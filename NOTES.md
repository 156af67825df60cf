# Notes

## Rules that must always hold
1. The cells of a grid add up to exactly what my trucks weighed, at the standard moisture, in whole
   kilograms.
2. No ground counts twice toward my harvested area, however many machines crossed it.
3. Every row of a log that's taken becomes a reading, and no reading vanishes. Each one is used, or is
   discarded with a reason, and I can restore it.
4. I accept what I previewed, and it stays that way until I reopen it.
5. Only my farm's people see its data. Operators only supply logs, and a manager decides the rest.
   An operator can't learn what my tickets say, including their spans and the factors, whether the batch is
   open or accepted. So they get no `revision`, which would count the tickets, and no `net_kg` for a log, even
   while it would be null.
6. Retyping a ticket's number with other capitals, or spaces around it, never adds a load.
7. No logged grain is weighed in two different spans.
8. Spans only move grain between cells. They never change the total, the harvested area or any reading's
   reason.
9. When the logs have shares, they add up to exactly the tickets' net weight, and none is negative.
10. Filters and restored readings never change a log's share.
11. If a log's rows are never over 5 s apart, only readings whose grain arrives after its last row lack a flow.

## Other rules
These add to what SPEC.md and README.md say.

### Farms and batches
- Two seasons, machines or ticket numbers are the same if they differ only in ASCII capitals, or the ASCII
  spaces around them.
- An invitation works once, for a week. All of a farm's invitations end when anyone leaves it. To change
  someone's role, remove them and invite them again.
- A field has only one batch for each season, and can't be removed while it has any.
- A batch can't be accepted without a ticket, or without grain in a used reading. Reopening it withdraws its
  grid, and it can't be removed while it's accepted.
- A log has at most 100,000 readings and 20 MiB. A batch has 500 logs, 500,000 readings and 2,000 tickets, and
  its cells span 2,000 hectares. A farm has 500 people and invitations, 2,000 fields, 20,000 batches and
  20,000 logs. One account can start 20 farms.

### Logs
- A header is 1 to 20 m wide, and a delay is 0 to 60 whole seconds. An upload whose query has an unknown name gets
  400 `unknown_name`, which names the first.
- A log with any bad row is refused whole, with 400 and the line. Each row has to be in a later second than the
  one before, with a flow of 0 to 1,000 kg/s. A line ends in LF or CR LF, and a blank one isn't a row. A cell that
  runs over the end of a line is reported where it starts, even in the header or an ignored column.
- A log that repeats any of the four columns that are read gets 400, which names the first of those that's
  repeated. Spaces and tabs around a column's name make no difference, but capitals do.
- The first row's second is the one that its time is in, and a half goes up in rounding the later rows'. The delay
  and the readings' times go by these seconds, and a log's `ends` is its `starts` plus those that it spans.
- An upload gets 409 `log_exists` if it's a copy, however its numbers and times are written, and the message names
  the first such log's machine. Otherwise it gets `log_exists` if its machine has a log in the batch that spans
  any of the same seconds. Both come before any other 409.
- Each log stands alone, and the flow in its first seconds, before the delay has passed, belongs to no reading. So
  a logger that starts a new file in mid-pass loses the delay's worth of grain from `logged_kg`, one step of area,
  and the readings around the join.

### Readings and ground
- A pass is an unbroken stretch of cutting. It ends at a turn, a break in the track, or where the grain stops.
- A square metre is cut if the header passed over its centre going forward. In a turn, that's never further from
  the track than half the header's width. A partly cut cell counts only its cut ground.
- Ground belongs to the machine that cut it first by the logs' clocks, or in a tie to the earlier upload. Overlaps
  go by the passes, and not by the harvested ground, so a turn leaves no stubble, and a road can.
- An overlap is judged across the header, in strips of 1 to 2 m, so it can be out by one strip. The grain of a
  reading that overlaps a little goes to the ground that was standing.
- A reading for which the combine stood still has no yield, so it's never an outlier.
- Whether a discarded reading's ground is harvested goes by the outlier filter's yield and median. If its flow is
  missing, or the batch has no median, it counts just if it's on a pass. An `off_field` reading's never counts.
- A restored reading keeps its reason, stays restored when the settings change, and changes no other reading's
  reason. The ground that it swept counts as harvested, which after a break in the track is the square metre that
  it's on. If its flow is missing, it adds no grain.
- Cut ground that no used reading measured gets the yield of the cells around it, or else the whole field's, as
  corrected by the factors. A cell with no used reading that has a flow is marked `is_estimated`.
- A grid's kilograms that are left over from rounding go to the cells that lost the most, or in a tie to the
  earlier.

### Tickets, spans and shares
- A ticket is 1 to 1,000,000 kg, and moisture is 0 to 60% of the wet weight, with up to two decimals. Grain that's
  drier than the standard is adjusted up.
- A ticket's number is 1 to 200 bytes, with no slash. Another spelling of one that's in the batch gets 409
  `ticket_exists`, which names that one. If an older version stored both spellings, each can be replaced or removed.
- A ticket gets 400 if it has only part of a span, with null as not given, or if `from` isn't before `to`. Times are
  kept to the microsecond, and shown in UTC. Replacing a ticket replaces its span.
- A span holds readings from any of its machine's logs, by the whole second that the list of readings shows. Tickets
  and logs come in either order, and a span never stops a change to a log.
- The weights of tickets that share a span add up. `span_overlaps` names the first ticket that's overlapped. A ticket
  never clashes with the one that it replaces, but does with another that shared its span.
- Nothing is rounded in working out a factor. A machine has none if any of its spans logged no grain, and then nor do
  the machines without a span. Those also have none if they logged no grain between them.
- Accepting refuses with `empty_span`, or else `broken_span`, or else `bad_factor`, all before `no_grain` and
  `too_large`. The message names the first such span's first ticket, or the first such machine, in the preview's
  order. A lost second counts against each span that it reaches, by the delay of the log that lost it. A factor
  that's too large for a float is bad, and previews as null.
- A preview's `machines` are ordered and spelled as in their first uploads, and then come any that only tickets
  name, as in the list of tickets. Spans are in time order. Every `logged_kg` is rounded to the nearest kilogram, and
  `factor` to three decimals.
- The shares are worked out exactly, from each flow's decimal digits, of which up to 15 are sure to be kept.
