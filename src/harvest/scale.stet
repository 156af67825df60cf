// What the truck scale weighed, and what that comes to at a standard moisture.

// Water as a percentage of the grain's wet weight.
pub type Percent = Decimal(2)
pub type Moisture = Percent where 0 <= it <= 60
pub type NetKilograms = Int where 1 <= it <= 1_000_000

// A stretch of one machine's work. It begins at `from`, and ends just before `to`.
pub data Span { machine: Text, from: Moment, to: Moment } where from < to

// One load over the scale, without the truck's own weight. It has a span if one machine cut it
// alone.
pub data Ticket { net_kg: NetKilograms, moisture_percent: Moisture, span: Span? = none }

// The part of the grain that isn't water, in ten-thousandths.
fn dry_share(moisture: Moisture) -> Int { 10_000 - moisture.units }

// The weight that the loads would have at the standard moisture. It's rounded once, for all of them
// together, so splitting a load between two tickets doesn't change it.
pub fn standard_kg(tickets: [Ticket], standard: Moisture) -> Int {
  spec weighed = tickets.sum(ticket => ticket.net_kg)
  spec dry_matter = tickets.sum(ticket => ticket.net_kg * (10_000 - ticket.moisture_percent.units))
  spec dry_per_kg = 10_000 - standard.units

  // It holds the same dry matter, to the nearest kilogram. A half goes up.
  claim -dry_per_kg < 2 * (result * dry_per_kg - dry_matter) <= dry_per_kg

  // Water is never counted as grain, and dry grain is never docked.
  claim if tickets.all(ticket => ticket.moisture_percent >= standard) { result <= weighed }
  claim if tickets.all(ticket => ticket.moisture_percent <= standard) { result >= weighed }

  dry = tickets.sum(ticket => ticket.net_kg * dry_share(ticket.moisture_percent))
  (2 * dry + dry_share(standard)) / (2 * dry_share(standard))
}
