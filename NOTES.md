# Notes

## Open questions about the spec
- Should the 15 m limit on a step grow with the time between rows? A logger that writes every 5 s passes it
  at over 3 m/s, which the filters allow. Each reading is then a `track_break`, with no area and one second's
  grain. At 3.2 m/s, the ticket's long lane logs 2,360 kg and not 11,720. The ticket doesn't name that limit,
  so it stays, and README.md warns of it.

## Rules that must always hold
1. The cells of a grid add up to exactly what my trucks weighed, at the standard moisture, in whole
   kilograms.
2. No ground counts twice toward my harvested area, however many machines crossed it.
3. No reading vanishes. Each one is used, or is discarded with a reason, and I can restore it.
4. I accept what I previewed, and it stays that way until I reopen it.
5. Only my farm's people see its data. Operators only supply logs, and a manager decides the rest.
   An operator can't learn what my tickets say, including their spans and the factors, whether the batch is
   open or accepted. So they get a log's `logged_kg`, and no `net_kg`, even while it would be null.
6. Retyping a ticket's number with other capitals, or spaces around it, never adds a load.
7. No logged grain is weighed in two different spans.
8. Spans only move grain between cells. They never change the total, the harvested area or any reading's
   reason.
9. When the logs have shares, they add up to exactly the tickets' net weight, and none is negative.
10. Filters and restored readings never change a log's share.
11. If a log's rows are never over 5 s apart, only readings whose grain arrives after its last row lack a flow.
12. Every row of a log that's taken becomes a reading.

## Other rules
- A field has one batch for each season. ASCII capitals, and spaces around its name, make no difference.
  A field can't be removed while it has a batch, and its origin can't be moved.
- A log with any bad row is refused whole, with the line. Each row has to be in a later second than
  the one before, with a flow of 0 to 1,000 kg/s.
- A log in which a cell runs over the end of a line gets 400, with the line on which that cell starts. That goes
  for the header and for ignored columns too. A line ends in LF or CR LF, and a blank one isn't a row.
- A log that repeats `time`, `latitude`, `longitude` or `flow_kg_s` gets 400, which names the first of those that's
  repeated. Spaces and tabs around a name make no difference, but capitals do. Other names may be repeated.
- The first row's second is the one that its time is in. Each later row's is that one plus the time since the
  first row, to the nearest second, with a half going up. The delay and the readings' times go by these
  seconds, and a log's `ends` is its `starts` plus those that it spans. A log keeps the seconds that it was
  given when it was uploaded.
- An upload with any query name but `machine`, `width_m` and `delay_s` gets 400 `unknown_name`, which names
  the first such, and stores nothing.
- A machine can't have two logs in one batch that span the same second.
- A log whose rows have exactly the seconds, positions and flows of one in its batch gets 409 `log_exists`, with
  the first such log's machine in the message. Its own machine, width, delay and other columns make no
  difference, and nor does how its numbers and times are written. That comes before any other 409. Copies that
  are already stored stay, and each can be corrected or removed.
- Each log stands alone. So a logger that starts a new file in mid-pass loses the delay's worth of grain
  from `logged_kg`, one step of area, and the readings around the join.
- A header is 1 to 20 m wide, and a delay is 0 to 60 whole seconds. The flow in a log's first seconds,
  before the delay has passed, has no position and belongs to no reading.
- If a log has no row for the second when a reading's grain reached the sensor, the reading gets the next
  row's flow, so long as that row and the one before it are at most 5 s apart. Otherwise its flow is missing.
- A pass is an unbroken stretch of cutting. It ends at a turn, a break in the track, or where the grain
  stops. The few metres on each side of a turn count as the turn.
- A square metre is cut if the header passed over its centre going forward. In a turn, that's never
  further from the track than half the header's width.
- A discarded reading's swept ground counts as harvested, in a turn too, just if its flow is at least
  `min_flow_kg_s` and its yield is at least a tenth of the batch's median. The yield and the median are the
  outlier filter's. If its flow is missing, or the batch has no median, it counts just if it's on a pass.
  An `off_field` reading's never counts.
- Overlaps go by the passes, and not by the harvested ground. So a turn leaves no stubble, and a road can.
  A road that's driven twice may then count as harvested, since the second drive's yield is that of the
  sliver that's left.
- A preview is worked out afresh, so it can differ from a grid that an older version made, until the batch is
  reopened and accepted again.
- A partly cut cell counts only its cut ground.
- Ground belongs to the machine that cut it first by the logs' clocks. In a tie, it's the earlier upload.
- An overlap is judged across the header, in strips of 1 to 2 m, so it can be out by one strip.
- A reading that overlaps a little is kept, and its grain goes to the ground that was standing.
- A restored reading keeps its reason, stays restored when the settings change, and changes no other
  reading's reason. The ground that it swept counts as harvested, which after a break in the track is
  the square metre that it's on. If its flow is missing, it adds no grain.
- A restored reading that's all on stubble is averaged with the pass that cut there.
- Restoring a reading after acceptance needs a reopen, which withdraws the grid until the next acceptance.
- A reading for which the combine stood still has no yield, so it's never an outlier.
- Cut ground that no used reading measured gets the yield of the cells around it, or else the whole
  field's. A cell with no used reading that has a flow is marked `is_estimated`.
- Kilograms left over from rounding go to the cells that lost the most, and in a tie to the earlier.
- A ticket is 1 to 1,000,000 kg, and moisture is 0 to 60% of the wet weight, with up to two decimals.
  Grain that's drier than the standard is adjusted up. The number is 1 to 200 bytes, with no slash.
- Entering exactly a ticket's number again replaces it. A new number that differs from one in the batch only
  in ASCII capitals, or the ASCII spaces around it, gets 409 `ticket_exists`, with the existing number in the
  message. Such twins that are already stored stay, and each can be replaced or removed.
- A ticket's span is its `machine`, `from` and `to`. It has all three or none, with null as not given, and
  `from` is before `to`. Otherwise it gets 400. Times are kept to the microsecond, and shown in UTC.
  Replacing a ticket replaces its span.
- Machines' names match, in logs and in tickets, whatever their ASCII capitals or the ASCII spaces around
  them. Tickets and logs come in either order, and a span never stops a change to a log.
- A span holds its machine's readings, from any log, whose time is at or after `from` and before `to`. That's
  the whole second that the list of readings shows. Its logged grain counts them all, discarded or not.
- A machine's tickets with the same two instants share a span, and their weights add. Any other overlap
  between one machine's spans gets 409 `span_overlaps`, with the first overlapped ticket's number. A ticket
  never clashes with the one that it replaces, but does with another that shared its span.
- Factors use net weights, and nothing is rounded on the way. A machine with spans has their weight over
  their logged grain, each summed, and no factor if any of them logged none. The rest share the weight
  that's left, once those machines' grain is corrected, over their own logged grain. They have no factor if
  they logged none, or if any span did.
- A preview's `machines` are ordered and spelled as in their first uploads, and then come any that only
  tickets name, as in the list of tickets. Spans are in time order. `logged_kg` is in whole kilograms, and
  `factor` has three decimals.
- On acceptance, each used reading's grain is multiplied by its machine's factor, for estimates too, and then
  the grid is scaled to all the tickets. A batch with no span isn't corrected or refused, whatever its factor.
- A whole second is lost if it lies between two neighbouring rows of a log that are over 5 s apart, unless both
  have a flow of 0. A span is broken if its machine's lost seconds, from `from` until just before `to` plus
  the delay of the log that lost them, are over 2% of its length. So one second can count against two spans.
- A batch with a span can't be accepted while a span has no logged grain (409 `empty_span`), or else while one
  is broken (409 `broken_span`), or else while a factor is under 0.5 or over 2 (409 `bad_factor`). The message
  names the first such machine, or the first such span's first ticket, in the preview's order. Those come
  before `no_grain` and `too_large`. The bounds apply to the unrounded factor, give or take 1e-10 for the
  error of adding floats. A factor too large for a float is bad, and previews as null.
- In the list of logs, a log's `logged_kg` counts all its readings, discarded or not, and is rounded as the
  preview's is. Its `net_kg` is its share of the tickets' net weight, by its logged grain, times its machine's
  factor if the batch has a span. Both are worked out afresh, even for an accepted batch.
- The shares are worked out exactly, from each flow's decimal digits, of which up to 15 are sure to be kept.
  Each is rounded down, and the kilograms left over go to the logs that lost the most, and in a tie to the
  earlier upload. All are null while the batch has no ticket or no logged grain, or would get `empty_span`,
  `broken_span` or `bad_factor`.
- A batch can't be accepted without a ticket, or without grain in a used reading. Once accepted, it
  can't be removed until it's reopened.
- An operator isn't shown a batch's `revision`, since it would count the tickets. They do see whether
  it's accepted, and so that it has at least one.
- Anyone who can reach the service may sign up.
- An invitation works once, for a week. All of a farm's invitations end when anyone leaves it. To change
  someone's role, remove them and invite them again. A farm always keeps a manager.
- Quotas: a log has at most 100,000 readings and 20 MiB. A batch has 500 logs, 500,000 readings and
  2,000 tickets, and its cells span 2,000 hectares. A farm has 500 people and invitations, 2,000 fields,
  20,000 batches and 20,000 logs. One account can start 20 farms.
