fn load(net_kg: NetKilograms, moisture_percent: Moisture) -> Ticket {
  Ticket { net_kg, moisture_percent }
}

expect standard_kg([], 14) == 0
expect standard_kg([load(10_000, 14)], 14) == 10_000
expect standard_kg([load(10_000, 20)], 15.5) == 9_467
expect standard_kg([load(10_000, 10)], 14) == 10_465
expect standard_kg([load(1, 50)], 0) == 1

// Rounded one at a time, these would come to 3.
expect standard_kg([load(1, 40), load(1, 40), load(1, 40)], 0) == 2
