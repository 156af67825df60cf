// A farm, the people who work on it, and its fields.
import ./harvest/log_file { Longitude }
import ./harvest/plane { FieldLatitude }

pub const invitation_lifetime = 168h

pub type Name = Text where 1 <= it.size <= 200
pub type Role = operator | manager
pub data Invitation { role: Role, expires: Moment }

pub data Farm {
  name: Name,
  founder: Text,
  people: Map<Text, Role>,                     // by member id
  invitations: Map<Text, Invitation> = Map(),  // by the hash of their code
}

pub fn Farm.new(name: Name, founder: Str) -> Farm {
  var people = Map<Text, Role>()
  people[founder] = :manager
  Farm { name, founder, people }
}

pub fn Farm.has_manager(self) -> Bool { @people.any((_, role) => role is :manager) }

pub fn Farm.invite(edit self, code_hash: Str, role: Role, now: Moment) {
  @invitations.retain((_, invitation) => now < invitation.expires)
  @invitations[code_hash] = Invitation { role, expires: now + invitation_lifetime }
}

// Returns the new member's role, or none if the invitation isn't open or they're here already.
pub fn Farm.admit(edit self, member: Str, code_hash: Str, now: Moment) -> Role? {
  Invitation { role, expires } = try @invitations.get(code_hash)
  if now >= expires or @people.has(member) { return none }
  _ = @invitations.swap_remove(code_hash)
  @people[member] = role
  role
}

// This withdraws every open invitation, since the member could come back with one that they kept.
pub fn Farm.without(take self, member: Str) -> Farm {
  @people.retain((id, _) => id != member)
  @invitations.clear()
  self
}

// The position is the origin of the field's grids. It never changes, so they line up across
// seasons.
pub data Field { name: Name, latitude: FieldLatitude, longitude: Longitude }
