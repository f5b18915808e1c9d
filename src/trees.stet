// The four players.

pub const count = 4

pub table Tree | title: Str {
  you          | "You"
  ceiba        | "Ceiba"
  randu        | "Randu"
  onyina       | "Onyina"
}
