// A slow, plain version of the game for tests to compare with, written from NOTES.md. It takes the
// deal from a real game. Don't have it call any of the game's rules, or one slip would change both.
import ./diner { Diner }
import ./game { Game }
import ./pancake { Cell, Pancake }
import ./round { Piece }
import ./taste { Taste }

pub data Model {
  // These two go by seat. The player's margin isn't used.
  tastes: List<Taste>,
  margins: List<Int>,
  cakes: List<Pancake>,
  // The pieces of each pancake that has been served.
  shared: List<List<Piece>> = [[]],
  blade: Int = 0,
  // What the player has written about each diner, by seat. The player's own isn't used.
  notes: [Note; 4] = [Note {}; 4],
}

pub data Note { loves: Cell? = none, likes: Cell? = none, margin: Int? = none }

// As a card writes it.
pub fn Note.summary(self) -> Text {
  loves = @loves.map(cell => mark(cell)) else "?"
  likes = @likes.map(cell => mark(cell)) else "?"
  "{loves} > {likes} +{@margin.map(margin => "{margin}") else "?"}%"
}

pub table mark(cell: Cell) -> Str {
  :plain  => "·"
  :berry  => "●"
  :butter => "■"
  :burnt  => "▒"
}

pub fn legend(cell: Cell) -> Text {
  "{mark(cell)} {if cell == :berry { "berries" } else { cell.name }}"
}

pub fn Model.new(dealt: Game) -> Model {
  Model {
    tastes: [dealt.your_taste] + dealt.rivals.map(rival => rival.taste),
    margins: [0] + dealt.rivals.map(rival => rival.margin),
    cakes: dealt.servings.map(serving => serving.cake),
  }
}

pub fn Model.length(self) -> Int { @cakes.size }

pub fn Model.number(self) -> Int { @shared.size - 1 }

pub fn Model.pieces(self) -> List<Piece> { @shared[@number()] }

pub fn Model.last_cut(self) -> Int { @pieces().sum(piece => piece.to - piece.from) }

pub fn Model.waiting(self) -> List<Diner> {
  var order: List<Diner> = [:you, :mabel, :otto, :pip]
  for _ in 0..@number() { order = order[1..] + order[..1] }
  order.filter(who => not @pieces().any(piece => piece.owner == who))
}

// The toppings that this diner loves, likes and loathes, in that order.
pub fn Model.ranking(self, who: Diner) -> List<Cell> {
  taste = @tastes[Int(who)]
  best: List<Cell> = [taste.loves, taste.likes]
  best + [Cell.berry, :butter, :burnt].filter(topping => not best.has(topping))
}

// The right guess about this rival.
pub fn Model.truth(self, who: Diner) -> Note {
  Note { loves: @ranking(who)[0], likes: @ranking(who)[1], margin: @margins[Int(who)] }
}

pub fn Model.count(self, number: Int, from: Int, to: Int, kind: Cell) -> Int {
  var found = 0
  for x in from..to {
    for cell in @cakes[number].columns[x] {
      if cell == kind { found += 1 }
    }
  }

  found
}

// How much of each topping a piece has, as the screens write it.
pub fn Model.toppings(self, number: Int, piece: Piece) -> Text {
  [Cell.berry, :butter, :burnt]
    .map(kind => "{mark(kind)}{@count(number, piece.from, piece.to, kind)}")
    .join(" ")
}

fn Model.worth(self, who: Diner, number: Int, from: Int, to: Int) -> Int {
  @worth_by(@tastes[Int(who)], number, from, to)
}

fn Model.worth_by(self, taste: Taste, number: Int, from: Int, to: Int) -> Int {
  8 * @count(number, from, to, taste.loves)
    + 3 * @count(number, from, to, taste.likes)
    + @count(number, from, to, :plain)
}

// The running total at a cut, to the nearest whole point. An exact half goes up.
fn Model.total_at(self, who: Diner, number: Int, cut: Int) -> Int {
  whole = @worth(who, number, 0, 60)
  scaled = 100 * @worth(who, number, 0, cut)
  scaled / whole + if 2 * (scaled % whole) >= whole { 1 } else { 0 }
}

pub fn Model.points(self, who: Diner, number: Int, from: Int, to: Int) -> Int {
  @total_at(who, number, to) - @total_at(who, number, from)
}

pub fn Model.earned(self, who: Diner, number: Int) -> Int {
  if @shared[number].size < 4 { return 0 }
  @shared[number]
    .filter(piece => piece.owner == who)
    .sum(piece => @points(who, number, piece.from, piece.to))
}

pub fn Model.score(self, who: Diner) -> Int {
  var total = 0
  for number in 0..@shared.size { total += @earned(who, number) }
  total
}

// Whether this rival calls on the next tick.
pub fn Model.is_ready(self, who: Diner) -> Bool {
  if who == :you or not @waiting().has(who) { return false }
  offered = @worth(who, @number(), @last_cut(), @blade)
  remaining = @worth(who, @number(), @last_cut(), 60)
  100 * offered * @waiting().size >= (100 + @margins[Int(who)]) * remaining
}

// Every taste and margin that this note allows. It allows none until it says what's loved.
fn Note.possibilities(self) -> List<(Taste, Int)> {
  loves = @loves else return []
  var found = List<(Taste, Int)>()
  for likes in [Cell.berry, :butter, :burnt] {
    for margin in [5, 15, 25] {
      if likes != loves and (@likes else likes) == likes and (@margin else margin) == margin {
        found.push((Taste { loves, likes }, margin))
      }
    }
  }

  found
}

// How wide the smallest piece is that this rival might call for, going by the player's note.
pub fn Model.guessed_width(self, who: Diner, number: Int, from: Int, diners: Int) -> Int? {
  var widths = List<Int>()
  for (taste, margin) in @notes[Int(who)].possibilities() {
    remaining = @worth_by(taste, number, from, 60)
    for to in from + 1..=60 {
      if 100 * @worth_by(taste, number, from, to) * diners >= (100 + margin) * remaining {
        widths.push(to - from)
        break
      }
    }
  }

  widths.min()
}

// The column of this diner's mark, counting from 1, even if another mark hides it.
pub fn Model.marked_column(self, who: Diner) -> Int? {
  if not @waiting().has(who) { return none }
  @last_cut() + try @guessed_width(who, @number(), @last_cut(), @waiting().size)
}

pub fn Model.tick(edit self, are_you_calling: Bool) {
  from = @last_cut()
  callers = @waiting().filter(who => {
    @blade == 60 or (from < @blade and (@is_ready(who) or (who == :you and are_you_calling)))
  })

  if callers.is_empty() {
    @blade += 1
    return
  }

  number = @number()
  @shared[number].push(Piece { owner: callers[0], from, to: @blade, callers })
  if @waiting() is [last] {
    @shared[number].push(Piece { owner: last, from: @blade, to: 60, callers: [] })
    @blade = 60
  }
}

pub fn Model.serve_next(edit self) {
  @shared.push([])
  @blade = 0
}

// Every piece of this pancake that you could have had. The last is for keeping quiet throughout.
pub fn Model.possible_pieces(self, number: Int) -> List<Piece> {
  var quiet = Model { ..self, shared: @shared[..number] }, pieces = List<Piece>()
  quiet.serve_next()
  while quiet.waiting().has(:you) {
    var bold = copy quiet
    bold.tick(true)
    pieces += bold.pieces().filter(piece => piece.owner == :you)
    quiet.tick(false)
  }

  pieces + quiet.pieces().filter(piece => piece.owner == :you)
}

// How the player goes about one pancake.
pub type Plan =
  | wait_for(Columns)  // Call once the piece is this wide.
  | tie                // Call whenever a rival is about to.
  | keep_quiet

pub type Columns = Int where 0 <= it <= 24

pub fn Model.is_time_to_call(self, plan: Plan) -> Bool {
  match plan {
    :wait_for(columns) => @blade - @last_cut() >= columns
    :tie => Diner.all.any(who => @is_ready(who))
    :keep_quiet => false
  }
}
