// A farm, and the people who work on it.

pub type Name = Text where 1 <= it.size <= 200
pub type Role = operator | manager

// `people` is keyed by member id.
pub data Farm { name: Name, founder: Text, people: Map<Text, Role> }

pub fn Farm.new(name: Name, founder: Str) -> Farm {
  var people = Map<Text, Role>()
  people[founder] = :manager
  Farm { name, founder, people }
}
