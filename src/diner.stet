// Who sits at the table, in the order of their seats.

pub table Diner | title: Str {
  you           | "You"
  mabel         | "Mabel"
  otto          | "Otto"
  pip           | "Pip"
}

// Any diner but the player.
pub type RivalName = Diner where it != :you

pub const rival_names: [RivalName; 3] = [:mabel, :otto, :pip]

// That's every seat after the player's, in order.
claim every at, who in rival_names { Int(who) == at + 1 }

// Where this rival is in `rival_names`, and so in any list that has an item for each rival.
pub fn rival_index(who: RivalName) -> Size {
  claim rival_names[result] == who

  rival_names.find(who) else panic("every rival is listed")
}
