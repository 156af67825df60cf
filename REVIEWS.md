# Reviews

## 2027-01-07, at d2fd0e1
**No bug was found.** The gaps below follow the written rules, but could hurt a user.

Tried on the built server:
- The shares of 500 random batches, with spans, delays, lost rows, ties and a removed log, against a separate
  calculation in exact fractions. They all matched, and were the same after a kill and a restart.
- 28 simulated fields with a known crop, at several bearings, widths, speeds, overlaps and amounts of GPS
  jitter. Also reversing, GPS spikes, and fields across the 180th meridian.
- Odd CSV files, times from the year 0 to 9999, odd ticket numbers, misspelled names and odd pages.
- An operator, a stranger and another farm's manager on a batch's routes, a retry after losing the manager's
  role, races among accepting, tickets and uploads, and a kill during uploads.
- The largest batches: 500,000 readings, all restored, with 1,980 ha in 5 m cells, or with 500 machines and
  2,000 spans. The list of logs took at most 0.7 s, a preview 4.5 s and accepting 5.5 s.

### For the owner to decide
The ones that change pay come first. A *lane* is 51 rows, 2 m and 1 s apart from 10:00:00, with `width_m=10` and
`delay_s=0`. Unless it's said otherwise, a batch has `red`'s lane at 20 kg/s, `green`'s beside it at 24 kg/s,
and a ticket of 2,040 kg, so the shares are 927 and 1,113. No reply warns of any of these.

1. **Should rows that are lost from a span be able to raise a log's pay?** The ticket says that lost rows lower
   a share, but by its formula these raise it. Give `green` a span of 400 kg from 10:00:10 to 10:00:30, with
   1,640 kg on another ticket, and the shares are 1,020 each. Lose `green`'s 8 rows from 10:00:15, and it gets
   1,433 and `red` 607. With a delay of 12 s, losing the 8 rows from 10:00:33, *after* the span, gives the same
   wrong factor of 1.389. Both batches are accepted.
2. **Should a log be paid if it cut nothing in this field?** An operator uploads `red`'s file again as `red 1`.
   Its readings are all discarded, but the shares become 638, 765 and 637. A lane that's 9 km away, and all
   `off_field`, takes the same 637 kg. An hour parked, with the sensor idling at 0.2 kg/s, takes 496 kg, and no
   filter can stop that.
3. **Should the list say that a log has lost grain?** Of two equal drives of 10 minutes, with a delay of 12 s, one
   is uploaded as ten files of a minute. No row is lost, but it gets 10,787 of 24,000 kg. A logger that writes
   every 5 s, with the default delay, logs 0 kg and gets a share of 0.
4. **Should a machine without a span bear all of an error?** With the span in 1, and 440 kg of tickets not yet
   entered, `green` keeps 1,020 and `red` gets 580. If a machine that cut 100 t has a factor that's 2% high, one
   that cut 5 t gets 3 t.
5. **Should a ticket's number or a machine's name match beyond ASCII?** `Ä1` and `ä1` are two loads, and so are
   `A1` and `A1` with a no-break space after it. `Grün` and `GRÜN` can upload the same log, as in 2.
6. **Should a road be able to take the crop's grain?** Take four lanes at 20 kg/s, which are 4,000 m² and
   4,000 kg. Add 5 minutes of road at 3 m/s and 0.2 kg/s, and the crop's readings become the outliers: the area is
   12,970 m², and the road gets 2,760 kg. Add instead 100 m of road at 2 m/s and 0.3 kg/s, driven twice 1 m apart,
   and it gets 980 m² and 785 kg.
7. **Should ground that was cut be left out of the area?** Losing 10 rows in mid-lane leaves 780 of its 1,000 m².
   A fifth lane at 1.9 kg/s, beside the four in 6, adds no area.
8. **Should restoring an empty drive over stubble lower a yield?** Over the first lane in 6, it took a cell from
   100 kg to 58.

Rule 5 has a gap in its checks: the proofs and tests that hide the tickets from an operator are all about an open
batch. By hand, an operator's replies about an accepted batch were the same for two sets of tickets.

## 2027-01-07, at 8b62df0
**One small bug was found.** This review looked where the one above didn't.

Tried on the built server:
- Upgrading data that dc2e686 stored, with twin tickets, wandering clocks, restored readings and accepted
  batches. The old replies' values all stayed. It refuses to start on a damaged journal or beside a second server
  on the same data, and the old build refuses the new data.
- Uploads that break off, repeated or empty query values, odd numbers, quotes and columns, one idempotency key
  for different uploads, and partial changes to the settings.
- Loggers that write every 2 to 4 s, lose rows, round or repeat their positions, or have the wrong time.
  Restoring by reason, one sloping crop in each hemisphere at three cell sizes, and a tie of 40,000 readings.
- Correcting, reopening and removing a batch of 500,000 restored readings, each in under 0.4 s. With 20 m
  headers at 14 m/s, a preview took 10 s, and ten at once held up no other call.
- Three people racing for one invitation, two managers leaving at once, another farm's code, field and page
  cursor, removing fields between pages, and the quotas on farms, invitations and fields.

### Bug
**A log is refused if two of the columns that should be ignored have the same name.** Upload this to
`B/logs?machine=red&width_m=10`:

    time,latitude,longitude,flow_kg_s,speed,unit,moisture,unit
    2026-08-01T10:00:00Z,52,1,20,7.2,km/h,14,%

It should get 201, since README.md says of a log's four columns that "any others are ignored". It gets 400,
"two columns have the same name, on line 1", which doesn't say which. With the last column renamed, it's taken.
Nothing is lost, but each file from such a logger has to be edited.

### For the owner to decide
These follow the written rules, but could hurt. They're numbered on from those above, with the same lanes. A lane
is at 20 kg/s and a ticket at 14% unless it's said otherwise. Only those in 15 are refused.

9. **Should a day's log that covers two fields count both in one batch?** A field has no boundary but the 5 km
   limit. Upload a log with a lane here and another 500 m east, and a ticket of 1,020 kg for this one. The grid has
   2,000 m² at 5,100 kg/ha, not 1,000 m² at 10,200, and half of its grain is in the other field. Add `green`'s one
   lane and its 1,020 kg, and the shares are 1,360 and 680. No filter can leave the other field out.
10. **Should a log from another year be taken?** To two lanes and 2,040 kg, add last year's file for the first
    lane, at 10 kg/s. This year's readings there become the overlaps, the even crop shows 6,800 and 13,600 kg/ha,
    and the old log is paid 408 kg. A clock that's an hour slow does the like. `green` follows `red` 6 m over, at
    12 kg/s, with 1,600 kg in all, and an even 10,000 kg/ha becomes 12,400 and 6,000.
11. **Should replacing a ticket say what it replaced?** If two scales both print a ticket 17, of 20,000 and
    9,000 kg, both get the same 200 and the first load is gone. Correcting only a ticket's moisture drops its
    span, unless that's sent again. And `17` retyped as `017` is a second load.
12. **Should poor ground be shown at the good ground's yield?** Take three lanes, two more at 6 kg/s, and 3,600 kg.
    The poor lanes are all outliers, so every cell has 7,200 kg/ha, where the crop had 10,000 and 3,000. The
    preview counts the outliers, and restoring them puts it right.
13. **Should the grid dock each machine for its own loads' moisture?** Two lanes each have a span of 1,020 kg, one
    at 14% and one at 30%. At the standard moisture those are 1,020 and 830 kg, but each lane gets 925.
14. **Should these logs be taken without a word?**
    - A `note` column has a ditto mark (`"`) in a lane's rows 11 and 31. CSV reads all between them as one cell, so
      20 rows vanish with no reason given, and `logged_kg` is 620, not 1,020.
    - At 1.5 m/s, the GPS gives a new position only every other second. Half of the readings are `too_slow`, and
      that machine's ground gets 5,100 kg/ha beside another's 10,100, in an even crop.
    - A row has the position 0, 0, for a lost fix. If it's restored, the grid gets a cell there, of 1 m² and 16 kg.
15. **Should a sound log be refused for its clock?** One whose rows are 0.9999 s apart is refused whole at line
    5,003. And if a minute's file starts at 10:00:00.01, the next at 10:00:59.99 gets 409 `log_exists`, though they
    share no row.
