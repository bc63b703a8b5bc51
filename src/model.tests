// Runs generated drafts on the server, and on a slow model that shares no code with it.
import sql
import server/scenarios { Reply }
import server/test_db
import ./scenes {
  draft_of, finance, items_of, posts_of, refusal_of, revision_of, send_publish, set_by_hand, tax,
  whip, with_chamber, workload_limits,
}

with scenarios

type Who = Int where 2 <= it <= 5
type Panel = Int where 1 <= it <= 3
type Kind = chair | member | substitute
data Seat { who: Who, committee: Panel, kind: Kind }

type Step = appoint(Seat) | remove(Seat) | release(Who, Amount?)
type Steps = List<Step> where 1 <= it.size <= 3
type Proposals = List<Steps> where 2 <= it.size <= 6

// The same as in `with_chamber`.
const first_seats: List<Seat> = [
  Seat { who: 2, committee: 1, kind: :member },
  Seat { who: 2, committee: 1, kind: :chair },
  Seat { who: 2, committee: 2, kind: :member },
  Seat { who: 3, committee: 1, kind: :member },
  Seat { who: 4, committee: 3, kind: :member },
]

fn sits(seats: [Seat], who: Int, committee: Int) -> Bool {
  seats.any(seat => seat.who == who and seat.committee == committee and seat.kind is :member)
}

fn alike(seats: [Seat], seat: Seat) -> Int {
  seats.count(other => other.committee == seat.committee and other.kind == seat.kind)
}

fn can_stay(seats: [Seat], seat: Seat) -> Bool {
  (seat.committee != tax or sits(seats, seat.who, finance)) and match seat.kind {
    :chair => sits(seats, seat.who, seat.committee) and alike(seats, seat) == 1
    :substitute => not sits(seats, seat.who, seat.committee)
    :member => true
  }
}

fn releases(steps: [Step], who: Int) -> Bool {
  steps.any(step => step is :release(released, _) and released == who)
}

// Makes the moves, and then takes away one post at a time until all that's left can stay.
fn reshuffled(before: [Seat], steps: [Step]) -> List<Seat> {
  var seats = before.filter(seat => not steps.has(:remove(seat)) and not releases(steps, seat.who))
  for step in steps {
    if step is :appoint(seat) { seats.push_unique(seat) }
  }

  while seats.find_where(seat => not steps.has(:appoint(seat)) and not can_stay(seats, seat))
      is some(at) {
    seats.remove(at)
  }

  seats
}

type Limit = places(Panel) | substitute_places(Panel) | workload(Who)
type Amount = Int where 0 <= it <= 4
data Setting { limit: Limit, amount: Amount }

// It has only those that have been changed since `with_chamber`.
type Limits = Map<Limit, Int>

fn workloads_in(limits: Limits) -> List<Int> {
  [2, 3, 4, 5].map(who => limits.get(:workload(who)) else 3)
}

fn limits_after(limits: Limits, steps: [Step]) -> Limits {
  var changed = copy limits
  for step in steps {
    if step is :release(who, some(amount)) { changed[:workload(who)] = amount }
  }

  changed
}

fn is_lawful(seats: [Seat], limits: Limits) -> Bool {
  seats.all(seat => {
    places = match seat.kind {
      :member => limits.get(:places(seat.committee)) else 2
      :substitute => limits.get(:substitute_places(seat.committee)) else 1
      :chair => 1
    }

    can_stay(seats, seat)
      and alike(seats, seat) <= places
      and seats.count(other => other.who == seat.who) <= (limits.get(:workload(seat.who)) else 3)
  })
}

// Returns false, and leaves the limits as they were, if the seats wouldn't fit.
fn try_setting(edit limits: Limits, setting: Setting, seats: [Seat]) -> Bool {
  var changed = copy limits
  changed[setting.limit] = setting.amount
  if not is_lawful(seats, changed) { return false }
  limits = changed
  true
}

// Gives a new revision to each of the `open` drafts that has a limit for a member whose own
// changed.
fn revise(edit revisions: [Int], proposals: [List<Step>], open: [Int], was: Limits, now: Limits) {
  for at in open {
    is_stale = proposals[at].any(step => {
      step is :release(who, some(_)) and workloads_in(was)[who - 2] != workloads_in(now)[who - 2]
    })

    if is_stale { revisions[at] += 1 }
  }
}

fn differences(a: [Seat], b: [Seat]) -> List<Seat> {
  a.filter(seat => not b.has(seat)) + b.filter(seat => not a.has(seat))
}

fn Step.seat(self) -> Seat? {
  if self is :appoint(seat) | :remove(seat) { seat } else { none }
}

fn is_in_conflict(before: [Seat], changed: [Seat], steps: [Step]) -> Bool {
  own = steps.filter_map(step => step.seat()) + differences(before, reshuffled(before, steps))
  changed.any(
    seat => releases(steps, seat.who)
      or own.any(other => other.who == seat.who or other.committee == seat.committee)
  )
}

// The server refuses a second move about the same thing, which moves.tests checks.
fn without_repeats(steps: [Step]) -> List<Step> {
  var kept = List<Step>()
  for step in steps {
    is_repeat = if step is :release(who, _) {
      releases(kept, who)
    } else {
      kept.any(other => other.seat() == step.seat())
    }

    if not is_repeat { kept.push(step) }
  }

  kept
}

fn Step.json(self) -> Text {
  match self {
    :appoint(seat) => scenes.appoint(seat.who, seat.committee, seat.kind.name)
    :remove(seat) => scenes.remove(seat.who, seat.committee, seat.kind.name)
    :release(who, amount) => scenes.release(who, amount)
  }
}

fn Setting.send(self) -> Reply {
  match @limit {
    :places(id) => whip().patch("/committees/{id}", "\{\"places\":{@amount}}")
    :substitute_places(id) => whip().patch("/committees/{id}", "\{\"substitute_places\":{@amount}}")
    :workload(id) => set_by_hand(id, @amount)
  }
}

fn names_of(seats: [Seat]) -> List<Text> {
  seats.map(seat => "{seat.who} {seat.committee} {seat.kind.name}").sorted()
}

// Reads the table itself, so that a slip in the server's own queries can't hide a row.
fn saved_seats() -> List<Text> {
  rows = test_db.rows("select concat_ws(' ', member_id, committee_id, kind) from post")
  rows.map(row => copy row[0] else panic("concat_ws is never null")).sorted()
}

// Each post is the item itself, or is under `prefix` in it.
fn seats_in(reply: Reply, list: Str, prefix: Str = "") -> List<Text> {
  seats = items_of(reply, list).map(item => {
    (who, committee) = (item.int_at("{prefix}member_id"), item.int_at("{prefix}committee_id"))
    "{who} {committee} {item.text_at("{prefix}kind")}"
  })

  seats.sorted()
}

fn check_notices(draft: Int, before: [Seat], after: [Seat], was: Limits, now: Limits) {
  for who in 2..=5 {
    reply = whip().get("/notices?draft_id={draft}&member_id={who}")
    expect seats_in(reply, "items.0.gained")
      == names_of(after.filter(seat => seat.who == who and not before.has(seat)))
    expect seats_in(reply, "items.0.lost", "post.")
      == names_of(before.filter(seat => seat.who == who and not after.has(seat)))

    limit = workloads_in(now)[who - 2]
    if limit == workloads_in(was)[who - 2] {
      expect not reply.contains("workload")
    } else {
      expect reply.int_at("items.0.workload_limit") == limit
      expect reply.text_at("items.0.text").ends_with(". Your workload limit is now {limit}.")
    }
  }
}

// The drafts are all staged first. Then each is tried in turn, after the setting in that position.
test "competing drafts are published, refused and overtaken as in a plain model" (
  given: Proposals,
  settings: List<Setting>,
) {
  set_time_limit(5m)
  with_chamber(() => {
    proposals = given.map(steps => without_repeats(steps))
    ids = proposals.map(steps => draft_of(steps.map(step => step.json())))
    var seats = copy first_seats, published = 0, limits = Limits()
    var open = List.filled_by(ids.size, at => at), revisions = List.filled(ids.size, 1)
    for at, steps in proposals {
      if settings.get(at) is some(setting) {
        was = copy limits
        expect setting.send().status()
          == if try_setting(edit limits, setting, seats) { 204 } else { 409 }
        revise(edit revisions, proposals, open, was, limits)
      }

      (after, new_limits) = (reshuffled(seats, steps), limits_after(limits, steps))
      changed = differences(seats, after)
      reply = send_publish(ids[at], revisions[at])
      if not open.has(at) {
        expect reply.text_at("code") == "overtaken"
      } else if not is_lawful(after, new_limits)
          or steps.any(step => step is :remove(seat) and not seats.has(seat)) {
        expect reply.text_at("code") == "has_problems"
      } else if changed.is_empty() and workloads_in(new_limits) == workloads_in(limits) {
        expect reply.text_at("code") == "no_changes"
      } else {
        expect reply.int_at("gained") + reply.int_at("lost") == changed.size
        open.retain(other => other != at and not is_in_conflict(seats, changed, proposals[other]))
        revise(edit revisions, proposals, open, limits, new_limits)
        check_notices(ids[at], seats, after, limits, new_limits)
        seats = after
        limits = new_limits
        published += 1
      }

      expect saved_seats() == names_of(seats)
      expect workload_limits() == workloads_in(limits)
      expect ids.map(id => revision_of(id)) == revisions
    }

    for who in 2..=5 {
      own = seats
        .filter(seat => seat.who == who)
        .map(seat => "{seat.kind.name} of {seat.committee}")
      expect posts_of(who).sorted() == own.sorted()
    }

    expect whip().get("/notices").int_at("items.size") == published * 4
  })
}

// ## Writes that go round the server

type Write = insert(Seat) | delete(Seat) | update(Seat, Seat) | set(Setting)

fn Write.statement(self) -> sql.Statement {
  match self {
    :insert(seat) => "insert into post values ({seat.committee}, {seat.who}, {seat.kind.name})"
    :delete(seat) => "delete from post where (committee_id, member_id, kind) = ({seat.committee}, {seat.who}, {seat.kind.name})"
    :update(from, to) => """
      update post set committee_id = {to.committee}, member_id = {to.who}, kind = {to.kind.name}
      where (committee_id, member_id, kind) = ({from.committee}, {from.who}, {from.kind.name})
      """
    :set(Setting { limit, amount }) => match limit {
      :places(id) => "update committee set places = {amount} where id = {id}"
      :substitute_places(id) => "update committee set substitute_places = {amount} where id = {id}"
      :workload(id) => "update member set workload_limit = {amount} where id = {id}"
    }
  }
}

// Sends it to the database, and to the model, where it takes effect only if the result is lawful.
fn try_write(write: Write, edit seats: List<Seat>, edit limits: Limits) {
  after = match write {
    :insert(seat) => seats + [seat]
    :delete(seat) => seats.filter(held => held != seat)
    :update(from, to) => seats.map(held => if held == from { to } else { held })
    :set(_) => copy seats
  }

  is_accepted = if write is :set(setting) {
    try_setting(edit limits, setting, seats)
  } else {
    Set.of(after).size == after.size and is_lawful(after, limits)
  }

  expect (refusal_of(write.statement()) == "accepted") == is_accepted
  if is_accepted { seats = after }
  expect saved_seats() == names_of(seats)
}

type Writes = List<Write> where 10 <= it.size <= 40

test "the database accepts a write to a post or a limit exactly when the rules still hold" (
  writes: Writes,
) {
  set_time_limit(5m)
  with_chamber(() => {
    var seats = copy first_seats, limits = Limits()
    for write in writes { try_write(write, edit seats, edit limits) }
  })
}
