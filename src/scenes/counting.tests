// Checks the harm that must never happen: a signer who is counted twice or not at all, or totals
// that widen with no new fact.
//
// src/model.tests predicts every answer from the rules, so it shares any mistake in them. The tally
// here predicts almost nothing: it takes the server's word for which moves went through, and only
// keeps track of who has signed validly. Its moves are also generated directly, so a failure
// shrinks to a few of them, and they can span months where the model's steps span twelve days.
import json
import server/scenarios { Reply, day, kill, start, wait }
import ../main { with_server }
import ./commune { Commune, SentNaming, commune_with_voters, log_in }
import ./people { Voter, anna, by_anna, by_lea, lea, smudged }

// There are two sheets of three lines. Sheet 1 came before Lea's 18th birthday and before
// the day on which Anna may turn out to have left, and sheet 2 came after both.
type Spot = Int where 0 <= it < 6
type Person = anna | lea

fn Person.birthday(self) -> Text {
  if self is :anna { "1980-05-17" } else { "2009-02-15" }
}

type Move =
  | enter(Spot, Person)
  | review(Spot, Person?)
  | appeal(Spot)
  | rule(Spot, Person?)
  | strike(Spot)
  | correct_roll(Bool)
  | wait_six_days
  | crash

type Moves = List<Move> where it.size <= 40

// `signers` has whose each line was found to be, unless it was struck out or is back in review.
data Tally { signers: List<Person?>, under_appeal: Set<Int> = Set(), anna_left: Bool = false }

fn Tally.is_valid(self, spot: Int, person: Person) -> Bool {
  is_early = spot < 3
  @signers[spot] == person
    and if person is :anna { is_early or not @anna_left } else { not is_early }
}

fn Tally.valid_spots(self, person: Person) -> List<Int> {
  List.filled_by(6, spot => Int(spot)).filter(spot => @is_valid(spot, person))
}

// A voter who only has lines that are under appeal isn't counted, and those go to review.
fn Tally.reopen_disputed(edit self) {
  for person in Person.all {
    spots = @valid_spots(person)
    if spots.all(spot => @under_appeal.has(spot)) {
      for spot in spots { @signers[spot] = none }
      @under_appeal.retain(spot => not spots.has(spot))
    }
  }
}

fn Commune.play(self, edit tally: Tally, move: Move) {
  match move {
    :enter(spot, person) => {
      reply = @enter(spot / 3 + 1, spot % 3 + 1, if person is :anna { by_anna } else { by_lea })
      if was_taken(reply) { tally.signers[spot] = person }
    }
    :review(spot, person) => {
      _ = was_taken(@enter(spot / 3 + 1, spot % 3 + 1, smudged))
      finding = if person is some(who) {
        json.encode(SentNaming { voter: Int(who) + 1, born: who.birthday() })
      } else {
        `{"defect":"blank"}`
      }

      if was_taken(@review(spot / 3 + 1, spot % 3 + 1, finding)) { tally.signers[spot] = person }
    }
    :appeal(spot) => if was_taken(@appeal(spot / 3 + 1, spot % 3 + 1)) {
      tally.under_appeal.add(spot)
    }
    :rule(spot, person) => {
      @play(edit tally, :appeal(spot))
      if person is some(who) {
        if was_taken(@uphold(spot / 3 + 1, spot % 3 + 1, Int(who) + 1, who.birthday())) {
          tally.signers[spot] = who
          _ = tally.under_appeal.swap_remove(spot)
        }
      } else if was_taken(@dismiss(spot / 3 + 1, spot % 3 + 1)) {
        _ = tally.under_appeal.swap_remove(spot)
      }
    }
    :strike(spot) => {
      is_struck = was_taken(@strike(spot / 3 + 1, spot % 3 + 1))
      expect is_struck == Person.all.any(person => tally.is_valid(spot, person))
      if is_struck { tally.signers[spot] = none }
      tally.reopen_disputed()
    }
    :correct_roll(has_left) => {
      @put_voter(1, if has_left { Voter { ..anna, until: "2027-02-15" } } else { anna })
      was_counted = not tally.valid_spots(:anna).is_empty()
      tally.anna_left = has_left

      // The first line to become valid is no duplicate, so it counts and needs no appeal.
      if not was_counted and tally.valid_spots(:anna).first() is some(spot) {
        _ = tally.under_appeal.swap_remove(spot)
      }

      tally.reopen_disputed()
    }
    :wait_six_days => wait(day * 6)
    :crash => {
      kill()
      start([])
    }
  }
}

// A step that doesn't suit the line's stage gets 409.
fn was_taken(reply: Reply) -> Bool {
  expect reply.status() is 200 | 409
  reply.status() == 200
}

test "each voter with a valid line counts once, and only new facts widen the totals" (moves: Moves)
    with scenarios {
  set_time_limit(120s)
  with_server(() => {
    var town = commune_with_voters()
    _ = town.register(1, 3, "2027-02-10")
    _ = town.register(2, 3, "2027-02-20")
    var tally = Tally { signers: List.filled(6, none) }, lower = 0, upper = 6
    for move in moves {
      town.play(edit tally, move)
      if move is :wait_six_days {
        // Sessions end after 30 days.
        town = Commune {
          officer: log_in("officer"),
          carl: log_in("carl"),
          dora: log_in("dora"),
          olga: log_in("olga"),
          path: town.path,
        }
      }

      listed = town.lines()
      spots = List.filled_by(6, spot => Int(spot))
      counted = spots.filter(spot => listed.text_at("lines.{spot}.standing") == "counted")
      signed = Person.all.filter(person => spots.any(spot => tally.is_valid(spot, person)))
      expect counted.size == signed.size
      expect signed.all(person => counted.any(spot => tally.is_valid(spot, person)))

      report = town.olga.get("{town.path}/totals")
      expect report.int_at("lower") == signed.size
      if move is not (:strike(_) | :correct_roll(_)) {
        expect lower <= report.int_at("lower") <= report.int_at("upper") <= upper
      }

      lower = report.int_at("lower")
      upper = report.int_at("upper")
    }
  })
}
