# Reviews

## 2027-01-07, at d2fd0e1
**No bug was found.** The gaps below follow the written rules, but could hurt a user.

Tried on the built server:
- The shares of 500 random batches, with spans, delays, lost rows, ties and a removed log, against a separate
  calculation in exact fractions. They all matched, and were the same after a kill and a restart.
- 28 simulated fields with a known crop, at several bearings, widths, speeds, overlaps and amounts of GPS
  jitter. Also reversing, GPS spikes, and fields across the 180th meridian.
- Odd CSV files, times from the year 0 to 9999, odd ticket numbers, misspelled names and odd pages.
- An operator, a stranger and another farm's manager on a batch's routes, a retry after losing the manager's
  role, races among accepting, tickets and uploads, and a kill during uploads.
- The largest batches: 500,000 readings, all restored, with 1,980 ha in 5 m cells, or with 500 machines and
  2,000 spans. The list of logs took at most 0.7 s, a preview 4.5 s and accepting 5.5 s.

### For the owner to decide
The ones that change pay come first. A *lane* is 51 rows, 2 m and 1 s apart from 10:00:00, with `width_m=10` and
`delay_s=0`. Unless it's said otherwise, a batch has `red`'s lane at 20 kg/s, `green`'s beside it at 24 kg/s,
and a ticket of 2,040 kg, so the shares are 927 and 1,113. No reply warns of any of these.

1. **Should rows that are lost from a span be able to raise a log's pay?** The ticket says that lost rows lower
   a share, but by its formula these raise it. Give `green` a span of 400 kg from 10:00:10 to 10:00:30, with
   1,640 kg on another ticket, and the shares are 1,020 each. Lose `green`'s 8 rows from 10:00:15, and it gets
   1,433 and `red` 607. With a delay of 12 s, losing the 8 rows from 10:00:33, *after* the span, gives the same
   wrong factor of 1.389. Both batches are accepted.
2. **Should a log be paid if it cut nothing in this field?** An operator uploads `red`'s file again as `red 1`.
   Its readings are all discarded, but the shares become 638, 765 and 637. A lane that's 9 km away, and all
   `off_field`, takes the same 637 kg. An hour parked, with the sensor idling at 0.2 kg/s, takes 496 kg, and no
   filter can stop that.
3. **Should the list say that a log has lost grain?** Of two equal drives of 10 minutes, with a delay of 12 s, one
   is uploaded as ten files of a minute. No row is lost, but it gets 10,787 of 24,000 kg. A logger that writes
   every 5 s, with the default delay, logs 0 kg and gets a share of 0.
4. **Should a machine without a span bear all of an error?** With the span in 1, and 440 kg of tickets not yet
   entered, `green` keeps 1,020 and `red` gets 580. If a machine that cut 100 t has a factor that's 2% high, one
   that cut 5 t gets 3 t.
5. **Should a ticket's number or a machine's name match beyond ASCII?** `Ä1` and `ä1` are two loads, and so are
   `A1` and `A1` with a no-break space after it. `Grün` and `GRÜN` can upload the same log, as in 2.
6. **Should a road be able to take the crop's grain?** Take four lanes at 20 kg/s, which are 4,000 m² and
   4,000 kg. Add 5 minutes of road at 3 m/s and 0.2 kg/s, and the crop's readings become the outliers: the area is
   12,970 m², and the road gets 2,760 kg. Add instead 100 m of road at 2 m/s and 0.3 kg/s, driven twice 1 m apart,
   and it gets 980 m² and 785 kg.
7. **Should ground that was cut be left out of the area?** Losing 10 rows in mid-lane leaves 780 of its 1,000 m².
   A fifth lane at 1.9 kg/s, beside the four in 6, adds no area.
8. **Should restoring an empty drive over stubble lower a yield?** Over the first lane in 6, it took a cell from
   100 kg to 58.

Rule 5 has a gap in its checks: the proofs and tests that hide the tickets from an operator are all about an open
batch. By hand, an operator's replies about an accepted batch were the same for two sets of tickets.
