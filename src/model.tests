// Runs generated drafts on the server, and on a slow model that shares no code with it.
import server/scenarios
import ./scenes { draft_of, finance, posts_of, send_publish, tax, whip, with_chamber }

with scenarios

type Who = Int where 2 <= it <= 5
type Panel = Int where 1 <= it <= 3
type Kind = chair | member | substitute
data Seat { who: Who, committee: Panel, kind: Kind }

type Step = appoint(Seat) | remove(Seat) | release(Who)
type Steps = List<Step> where 1 <= it.size <= 3
type Proposals = List<Steps> where 2 <= it.size <= 6

// The same as in `with_chamber`.
const first_seats: List<Seat> = [
  Seat { who: 2, committee: 1, kind: :member },
  Seat { who: 2, committee: 1, kind: :chair },
  Seat { who: 2, committee: 2, kind: :member },
  Seat { who: 3, committee: 1, kind: :member },
  Seat { who: 4, committee: 3, kind: :member },
]

fn sits(seats: [Seat], who: Int, committee: Int) -> Bool {
  seats.any(seat => seat.who == who and seat.committee == committee and seat.kind is :member)
}

fn alike(seats: [Seat], seat: Seat) -> Int {
  seats.count(other => other.committee == seat.committee and other.kind == seat.kind)
}

fn can_stay(seats: [Seat], seat: Seat) -> Bool {
  (seat.committee != tax or sits(seats, seat.who, finance)) and match seat.kind {
    :chair => sits(seats, seat.who, seat.committee) and alike(seats, seat) == 1
    :substitute => not sits(seats, seat.who, seat.committee)
    :member => true
  }
}

// Makes the moves, and then takes away one post at a time until all that's left can stay.
fn reshuffled(before: [Seat], steps: [Step]) -> List<Seat> {
  var seats =
    before.filter(seat => not steps.has(:remove(seat)) and not steps.has(:release(seat.who)))
  for step in steps {
    if step is :appoint(seat) { seats.push_unique(seat) }
  }

  while seats.find_where(seat => not steps.has(:appoint(seat)) and not can_stay(seats, seat))
      is some(at) {
    seats.remove(at)
  }

  seats
}

fn is_lawful(seats: [Seat]) -> Bool {
  seats.all(
    seat => can_stay(seats, seat)
      and alike(seats, seat) <= (if seat.kind is :member { 2 } else { 1 })
      and seats.count(other => other.who == seat.who) <= 3
  )
}

fn differences(a: [Seat], b: [Seat]) -> List<Seat> {
  a.filter(seat => not b.has(seat)) + b.filter(seat => not a.has(seat))
}

fn Step.seat(self) -> Seat? {
  if self is :appoint(seat) | :remove(seat) { seat } else { none }
}

fn is_in_conflict(before: [Seat], changed: [Seat], steps: [Step]) -> Bool {
  own = steps.filter_map(step => step.seat()) + differences(before, reshuffled(before, steps))
  changed.any(
    seat => steps.has(:release(seat.who))
      or own.any(other => other.who == seat.who or other.committee == seat.committee)
  )
}

// The server refuses a second move about the same thing, which moves.tests checks.
fn without_repeats(steps: [Step]) -> List<Step> {
  var kept = List<Step>()
  for step in steps {
    if step.seat() is none or not kept.any(other => other.seat() == step.seat()) {
      kept.push_unique(step)
    }
  }

  kept
}

fn Step.json(self) -> Text {
  match self {
    :appoint(seat) => scenes.appoint(seat.who, seat.committee, seat.kind.name)
    :remove(seat) => scenes.remove(seat.who, seat.committee, seat.kind.name)
    :release(who) => scenes.release(who)
  }
}

test "competing drafts are published, refused and overtaken as in a plain model" (
  given: Proposals,
) {
  set_time_limit(5m)
  with_chamber(() => {
    proposals = given.map(steps => without_repeats(steps))
    ids = proposals.map(steps => draft_of(steps.map(step => step.json())))
    var seats = copy first_seats, overtaken = Set<Int>(), published = 0
    for at, steps in proposals {
      after = reshuffled(seats, steps)
      changed = differences(seats, after)
      reply = send_publish(ids[at])
      if overtaken.has(at) {
        expect reply.text_at("code") == "overtaken"
      } else if not is_lawful(after)
          or steps.any(step => step is :remove(seat) and not seats.has(seat)) {
        expect reply.text_at("code") == "has_problems"
      } else if changed.is_empty() {
        expect reply.text_at("code") == "no_changes"
      } else {
        expect reply.int_at("gained") + reply.int_at("lost") == changed.size
        for other, rival in proposals {
          if is_in_conflict(seats, changed, rival) { overtaken.add(other) }
        }

        seats = after
        published += 1
      }
    }

    for who in 2..=5 {
      own = seats
        .filter(seat => seat.who == who)
        .map(seat => "{seat.kind.name} of {seat.committee}")
      expect posts_of(who).sorted() == own.sorted()
    }

    expect whip().get("/notices").int_at("items.size") == published * 4
  })
}
