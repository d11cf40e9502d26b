// The sharing of one pancake: where the knife is, who's still in, and who took what. It knows
// nothing of toppings or tastes.
import ./diner { Diner }
import ./pancake { Position, width }

// The columns from `from` up to, but not including, `to`.
pub data Piece {
  owner: Diner,
  from: Position,
  to: Position,
  // Everyone who called for it, in order of priority. It's empty for the leftovers.
  callers: List<Diner>,
} where from <= to

pub type Round {
  // The diners who have no piece yet, in order of priority.
  pub readonly waiting: List<Diner>,
  // From left to right.
  pub readonly pieces: List<Piece> = [],
  // The piece on offer is the columns from `last_cut` to `blade`.
  pub readonly last_cut: Position = 0,
  pub readonly blade: Position = 0,
} where last_cut <= blade
  // Every diner is either still waiting or has exactly one piece.
  claim every who: Diner {
    @waiting.count(other => other == who) + @pieces.count(piece => piece.owner == who) == 1
  }
  // Each column that has been cut off is in exactly one piece, and the others are in none.
  claim every column in 0..width {
    @pieces.count(piece => piece.from <= column < piece.to)
      == if column < @last_cut { 1 } else { 0 }
  }
  // Each piece starts where the one before it ends.
  claim every at, piece in @pieces {
    piece.from == if at == 0 { 0 } else { @pieces[at - 1].to }
  }
  claim @last_cut == if @pieces.last() is some(piece) { piece.to } else { 0 }
  claim @waiting.size + @pieces.size == 4
  // Nothing is left on the plate at the end.
  claim if @waiting.is_empty() { @last_cut == width }
  // Nobody waits alone.
  claim @waiting.size != 1

// Who wins a tie on the pancake with this number, counting from 0. The earlier diner does.
pub fn priority(number: Size) -> List<Diner> {
  claim every who: Diner { result.count(other => other == who) == 1 }
  claim result.size == 4
  claim every place in 0..4 { Int(result[place]) == (number + place) % 4 }

  seats = Diner.all
  [seats[number % 4], seats[(number + 1) % 4], seats[(number + 2) % 4], seats[(number + 3) % 4]]
}

pub fn Round.new(number: Size) -> Round {
  claim result.waiting == priority(number) and result.pieces.is_empty() and result.blade == 0

  Round { waiting: priority(number) }
}

pub fn Round.is_over(self) -> Bool { @waiting.is_empty() }

// Whether there's anything behind the blade to call for.
pub fn Round.has_offer(self) -> Bool { @last_cut < @blade }

pub fn Round.piece_of(self, who: Diner) -> Piece? {
  @pieces.first_where(piece => piece.owner == who)
}

// The last piece that someone called for.
pub fn Round.latest_call(self) -> Piece? {
  @pieces.last_where(piece => not piece.callers.is_empty())
}

// A call for nothing isn't heard. At the far rim there's nothing to wait for, so everyone calls.
pub spec fn is_heard(round: Round, calls: [Diner], who: Diner) -> Bool {
  round.blade == width or (round.last_cut < round.blade and calls.has(who))
}

// Plays one tick, in which these diners call. The knife either cuts where it is or moves on.
pub fn Round.tick(edit self, calls: [Diner]) {
  require not @is_over()

  // If nobody is heard, the knife moves one column and nothing else changes.
  claim if every who in old @waiting { not is_heard(old self, calls, who) } {
    self == Round { ..old self, blade: old @blade + 1 }
  }

  // Otherwise the first in order of priority takes all that's behind the blade, and leaves.
  claim every place, who in old @waiting {
    if is_heard(old self, calls, who)
        and every ahead in 0..place { not is_heard(old self, calls, (old @waiting)[ahead]) } {
      @pieces.size > (old @pieces).size
        and @pieces[(old @pieces).size].owner == who
        and @pieces[(old @pieces).size].from == old @last_cut
        and @pieces[(old @pieces).size].to == old @blade
        and if (old @waiting).size > 2 {
          @waiting == (old @waiting)[..place] + (old @waiting)[place + 1..]
            and @last_cut == old @blade
            and @blade == old @blade
        } else {
          @is_over()
        }
    }
  }

  // The piece lists all who were heard, in order of priority.
  claim if @pieces.get((old @pieces).size) is some(piece) {
    piece.callers == (old @waiting).filter(who => is_heard(old self, calls, who))
  }

  // Nobody loses a piece that they already have.
  claim (old @pieces).is_prefix_of(@pieces)

  // A diner who keeps quiet stays in, unless the rim or the last rival leaves them no choice.
  claim every who in old @waiting {
    if not calls.has(who) and old @blade < width and (old @waiting).size > 2 { @waiting.has(who) }
  }

  // Every tick brings the end nearer.
  claim width - @blade + @waiting.size < width - old @blade + (old @waiting).size

  is_at_rim = @blade == width
  has_offer = @has_offer()
  place = @waiting.find_where(who => is_at_rim or (has_offer and calls.has(who))) else {
    @blade += 1
    return
  }

  callers = @waiting.filter(who => is_at_rim or calls.has(who))
  owner = @waiting.remove(place)
  @pieces.push(Piece { owner, from: @last_cut, to: @blade, callers })
  @last_cut = @blade

  if @waiting.size == 1 {
    @pieces.push(Piece { owner: @waiting[0], from: @blade, to: width, callers: [] })
    @waiting.clear()
    @blade = width
    @last_cut = width
  }
}
