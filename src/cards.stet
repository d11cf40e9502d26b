// The row of diners below the pancake: the player's tastes, and each rival's fidgeting and past
// choices, with the player's guess about them.
import extra/tui { Frame, Run, Style }
import ./diner { Diner, RivalName }
import ./game { Game, Serving }
import ./notebook { Notebook }
import ./paint { faint, run }
import ./plate
import ./rival { Rival }
import ./shorthand
import ./tells { Mood }

const top = 16
const your_width = 13
const rival_width = 19
const gap = 2
const choices_shown = 3

// A rival's portrait. The hands take turns between two drawings as the knife moves.
data Pose { eyes: Str, mouth: Str, hands: [Str; 2], caption: Str, style: Style = Style {} }

const alarmed = Style { color: :red, bold: true }

table mood_pose(mood: Mood) -> Pose {
  :relaxed  => Pose { eyes: "-", mouth: "_", hands: [" `-=-' "; 2], caption: "relaxed", style: faint }
  :watchful => Pose { eyes: "o", mouth: "_", hands: [" m   m "; 2], caption: "leaning in" }
  :restless => Pose { eyes: "o", mouth: "~", hands: [" m   w ", " w   m "], caption: "drumming", style: Style { color: :yellow } }
  :on_edge  => Pose { eyes: "O", mouth: "o", hands: ["\\|   | ", " |   |/"], caption: "on edge!", style: alarmed }
}

const calling = Pose {
  eyes: "^",
  mouth: "O",
  hands: ["\\|   |/"; 2],
  caption: "WHEN!",
  style: paint.strong,
}

const eating = Pose {
  eyes: "^",
  mouth: "u",
  hands: [" -E  m ", "  -E m "],
  caption: "eating",
  style: faint,
}

table hair(who: RivalName) -> Str {
  :mabel => " @@@@@ "
  :otto  => "_|===|_"
  :pip   => "  \\|/  "
  :you   => panic("only rivals have portraits")
}

pub fn draw(edit frame: Frame, current: Game, book: Notebook) {
  draw_heading(edit frame, 1, your_width, current, :you)
  taste = current.your_taste
  frame.put(1, top + 1, "Your tastes", faint)
  for at, cell in [taste.loves, taste.likes, :plain, taste.loathes()] {
    line = run(" {plate.cell_name(cell).pad_end(your_width - 3)}{taste.cell_worth(cell)}")
    frame.put_row(1, top + 2 + at, [plate.swatch(cell), line])
  }

  for at, rival in current.rivals {
    left = 2 + your_width + gap + at * (rival_width + gap)
    draw_heading(edit frame, left, rival_width, current, rival.who)
    draw_portrait(edit frame, left, rival, current.serving())
    frame.put_row(left + 8, top + 3, shorthand.guess_line(book.about(rival.who)))
    draw_choices(edit frame, left, current, rival.who)
  }
}

fn draw_heading(edit frame: Frame, left: Int, width: Int, current: Game, who: Diner) {
  frame.put(left, top, "─".repeat(width), faint)
  frame.put_row(left, top, [paint.name(who)])
  paint.put_right(edit frame, left + width, top, [run(" {current.score(who)}", paint.strong)])
}

fn draw_portrait(edit frame: Frame, left: Int, rival: Rival, serving: Serving) {
  round = serving.round
  var pose = pose_of(rival, serving)
  if round.waiting.has(rival.who) and tells.reaction(rival, serving.cake, round) is some(reaction) {
    (eyes, remark) = match reaction {
      :delight => ("*", "\"Mmm!\"")
      :disgust => ("x", "\"Ugh.\"")
    }

    pose.eyes = eyes
    frame.put(left + 8, top + 1, remark, paint.usual)
  }

  style = paint.diner_style(rival.who)
  frame.put(left, top + 1, hair(rival.who), style)
  frame.put(left, top + 2, "( {pose.eyes}{pose.mouth}{pose.eyes} )", style)
  frame.put(left, top + 3, pose.hands[round.blade % 2], style)
  frame.put(left + 8, top + 2, pose.caption, pose.style)
}

fn pose_of(rival: Rival, serving: Serving) -> Pose {
  round = serving.round
  if not round.has_offer() and round.latest_call() is some(piece) and piece.callers.has(rival.who) {
    return calling
  }

  if round.waiting.has(rival.who) {
    mood_pose(tells.mood(rival, serving.cake, round))
  } else {
    eating
  }
}

// The diner's latest pieces, newest first.
fn draw_choices(edit frame: Frame, left: Int, current: Game, who: Diner) {
  var shown = 0
  for number, serving in reverse current.servings {
    if shown == choices_shown { return }
    piece = serving.round.piece_of(who) else continue
    line = shorthand.choice_line(number, current.length, serving.cake, piece)
    frame.put_row(left, top + 4 + shown, line)
    shown += 1
  }
}
