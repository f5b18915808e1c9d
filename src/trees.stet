// The four players.

pub const count = 4

pub table Tree | title: Str {
  you          | "You"
  ceiba        | "Ceiba"
  randu        | "Randu"
  onyina       | "Onyina"
}

// The order that turns go round in.
pub const in_order: [Tree; count] = [:you, :ceiba, :randu, :onyina]
