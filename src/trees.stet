// The four players.

pub const count = 4

// Turns go round in this order.
pub table Tree | title: Str {
  you          | "You"
  ceiba        | "Ceiba"
  randu        | "Randu"
  onyina       | "Onyina"
}
