// What a rival gives away without meaning to. None of this changes when they call.
import ./diner { RivalName }
import ./pancake { Pancake }
import ./rival { Rival }
import ./round { Round }

pub type Mood = relaxed | watchful | restless | on_edge
pub type Reaction = delight | disgust

// How tempted a rival has to be before each mood shows. They call at 100.
data Nerves { watchful: Int, restless: Int, on_edge: Int }

table nerves(who: RivalName) -> Nerves {
  :mabel => Nerves { watchful: 45, restless: 68, on_edge: 86 }
  :otto  => Nerves { watchful: 62, restless: 82, on_edge: 93 }
  :pip   => Nerves { watchful: 25, restless: 48, on_edge: 72 }
  :you   => panic("only rivals fidget")
}

// A rival reacts to this many of the columns that the knife has just passed, if they have enough of
// a topping to notice.
const columns_noticed = 2
const cells_noticed = 3

pub fn mood(rival: Rival, cake: Pancake, round: Round) -> Mood {
  temptation = rival.temptation(cake, round)
  limits = nerves(rival.who)
  if temptation >= limits.on_edge { return :on_edge }
  if temptation >= limits.restless { return :restless }
  if temptation >= limits.watchful { :watchful } else { :relaxed }
}

pub fn reaction(rival: Rival, cake: Pancake, round: Round) -> Reaction? {
  passed = cake.columns[round.last_cut..round.blade].last_items(columns_noticed)
  loved = pancake.count(passed, rival.taste.loves)
  loathed = pancake.count(passed, rival.taste.loathes())
  if max(loved, loathed) < cells_noticed { return none }
  if loved >= loathed { :delight } else { :disgust }
}
