// Who sits at the table, in the order of their seats.

pub table Diner | title: Str {
  you           | "You"
  mabel         | "Mabel"
  otto          | "Otto"
  pip           | "Pip"
}
