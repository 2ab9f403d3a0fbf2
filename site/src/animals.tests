import random
import time
import ./buyers { rank_buyers }
import ./cases { in_2024 }
import ./clearing { Clearing }
import ./helpers { cleared, cleared_in, is_explained, january, ledger_of, plant, ranch, staying }
import ./model/worlds { with_periods }
import ./records { Records, Shipment }
import ./report { report_row }
import ./sheets { Sheets }
import ./tracer { Target, Tracer }

fn animal(raised_at: Size, rides: [(Size, Bool)]) -> Animal {
  Animal { raised_at, rides: rides.map(((load, has_grazed)) => Ride { load, has_grazed }) }
}

// X was cleared on day 5. It sends one animal to A, which has one of its own and sells one.
fn one_in_one_out(day_in: Int, day_out: Int) -> Ledger {
  ledger_of(
    [cleared("X", 5), ranch("A", 1), plant("P")],
    [(day_in, "X", "A", 1), (day_out, "A", "P", 1)],
  )
}

test "either animal could have been sold, even on the day that one arrived" {
  ledger = one_in_one_out(6, each(6, 7))
  claim could_have_happened(ledger, [animal(0, [(0, true), (1, true)]), animal(1, [])])
  claim could_have_happened(ledger, [animal(0, [(0, true)]), animal(1, [(1, false)])])
}

test "only on the clearing day is it open whether an animal had grazed" {
  day = each(4, 5, 6)
  ledger = one_in_one_out(day, 7)
  claim could_have_happened(ledger, [animal(0, [(0, true), (1, true)])]) == (day >= 5)
  claim could_have_happened(ledger, [animal(0, [(0, false), (1, false)])]) == (day <= 5)
}

test "it's open all through a clearing's month" {
  date = each("01-31", "02-01", "02-29", "03-01")
  ledger = Ledger(in_2024([cleared_in("Y", "2024-02")], [(date, "Y", "P", 1)]))
  claim could_have_happened(ledger, [animal(2, [(0, true)])]) == (date != "01-31")
  claim could_have_happened(ledger, [animal(2, [(0, false)])]) == (date != "03-01")
}

test "an animal that came by shipment keeps the stay, and one that was raised there needn't" {
  day = each(7..=11)
  ledger = ledger_of(
    [cleared("X", 5), staying(ranch("A", 1), 2, 4), plant("P")],
    [(6, "X", "A", 1), (day, "A", "P", 1)],
  )

  claim could_have_happened(ledger, [animal(0, [(0, true), (1, true)])]) == (8 <= day <= 10)
  claim could_have_happened(ledger, [animal(0, [(0, true)]), animal(1, [(1, false)])])
}

// A season in which every animal is watched, with the records that a clerk would have kept of it.
// Here a ride's load is a position among the records' shipments, which are in the true order.
data Season {
  records: Records,
  animals: List<Animal> = [],
  living: List<Grazer> = [],
  day: Int = 1,
}

data Grazer { animal: Size, place: Size, has_grazed: Bool = false }

const ranch_count = 8

fn random_season(seed: u64) -> Season {
  var rng = random.new(seed)
  places = List.filled_by(ranch_count, i => ranch("R{i}", 0)) + [plant("P"), plant("Q")]
  var season = Season { records: Records { places } }
  for _ in 0..60 { season.add_calf(rng.below(ranch_count)) }
  for _ in 0..100 {
    place = rng.below(ranch_count)
    match rng.below(40) {
      0 => season.clear(place)
      1..=6 => season.day = min(season.day + 1, 31)
      7..=14 => season.add_calf(place)
      15..=16 => season.living.retain(it => it.place != place or rng.below(3) > 0)
      else => season.ship(place, (place + 1 + rng.below(places.size - 1)) % places.size, edit rng)
    }
  }

  season
}

fn Season.add_calf(edit self, place: Size) {
  @living.push(Grazer { animal: @animals.size, place })
  @animals.push(Animal { raised_at: place })
  if edit @records.places[place].own_herd is some(herd) { herd += 1 }
}

fn Season.clear(edit self, place: Size) {
  if @records.places[place].cleared_on is none {
    @records.places[place].cleared_on = :day(january(@day))
  }
}

fn Season.ship(edit self, from: Size, to: Size, edit rng: random.Rng) {
  load = @records.shipments.size
  var head = 0
  for edit grazer in @living {
    if grazer.place != from or rng.below(3) == 0 { continue }
    grazer.place = to
    if @records.places[from].cleared_on is not none { grazer.has_grazed = true }
    @animals[grazer.animal].rides.push(Ride { load, has_grazed: grazer.has_grazed })
    head += 1
  }

  if head == 0 { return }
  names = @records.places.map(place => place.name)
  @records.shipments.push(Shipment {
    id: "S{load}",
    date: january(@day),
    from: names[from],
    to: names[to],
    head,
  })
}

// Gives most ranches the tightest stays that their animals really kept.
fn with_true_stays(take season: Season, seed: u64) -> Season {
  var rng = random.new(seed), visits = Map<Text, List<Int>>()
  for it in season.animals {
    trips = it.rides.map(ride => season.records.shipments[ride.load])
    for hop in 1..trips.size {
      days = trips[hop].date.day_number() - trips[hop - 1].date.day_number()
      visits.get_or_insert(trips[hop].from, []).push(days)
    }
  }

  for edit place in season.records.places {
    days = visits.get(place.name) else continue
    if rng.below(4) > 0 { place.shortest_stay = days.min() }
    if rng.below(4) > 0 { place.longest_stay = days.max() }
  }

  season
}

fn either_season(seed: u64) -> Season {
  if each(false, true) { with_true_stays(random_season(seed), seed) } else { random_season(seed) }
}

fn Season.grazed_in(self, is_chosen: fn(Shipment) -> Bool) -> Int {
  @animals.sum(
    it => it.rides.count(ride => ride.has_grazed and is_chosen(@records.shipments[ride.load]))
  )
}

test "what really happened could have happened" (seed: u64) {
  season = either_season(seed)
  claim could_have_happened(Ledger(season.records), season.animals)
}

test "true records, loaded in any order, raise no warning and get bounds that hold the truth" (
  seed: u64,
) {
  season = either_season(seed)
  var records = copy season.records, rng = random.new(seed)
  rng.shuffle(edit records.places)
  rng.shuffle(edit records.shipments)
  tracer = Tracer(Ledger(Sheets(records).records()))
  expect tracer.ledger.shortfalls.is_empty()

  for position in 0..records.shipments.size {
    row = report_row(tracer, position)
    expect row.least <= season.grazed_in(it => it.id == row.id) <= row.most
  }

  for buyer in rank_buyers(tracer) {
    expect buyer.total.least <= season.grazed_in(it => it.to == buyer.name) <= buyer.total.most
  }
}

test "in a whole season, only a round trip leaves a bound unexplained" (seed: u64) {
  tracer = Tracer(Ledger(random_season(seed).records))
  for position, is_after_round_trip in tracer.is_after_round_trip {
    finding = tracer.find(:load(position))
    expect is_after_round_trip or finding.bounds.most == 0 or is_explained(tracer.ledger, finding)
  }
}

fn cleared_exactly(take records: Records, on: fn(Clearing) -> time.Date) -> Tracer {
  for edit place in records.places {
    if place.cleared_on is some(given) { place.cleared_on = :day(on(given)) }
  }

  Tracer(Ledger(records))
}

test "a month or a year has the lower bound of its last day, and the upper bound of its first" (
  seed: u64,
) {
  set_time_limit(5m)
  var rng = random.new(seed)
  records = with_periods(either_season(seed).records, edit rng)
  tracer = Tracer(Ledger(records))
  earliest = cleared_exactly(records, given => given.first_date())
  latest = cleared_exactly(records, given => given.last_date())
  loads = List.filled_by(records.shipments.size, i => Target.load(i))
  for target in loads + [:deliveries(ranch_count), :deliveries(ranch_count + 1)] {
    bounds = tracer.find(target).bounds
    expect bounds.most == earliest.find(target).bounds.most

    // With stays a bound needn't be exact. A load that has a chain only by a month or a year can
    // loosen it, and tracer.tests checks how far.
    least = latest.find(target).bounds.least
    expect if tracer.ledger.has_stays() { bounds.least <= least } else { bounds.least == least }
  }
}

test "the seasons have links of every kind, and not just on loads from cleared ranches" {
  var links = Set<Text>()
  for seed in 0..10 {
    for buyer in rank_buyers(Tracer(Ledger(random_season(u64(seed)).records))) {
      links.add(buyer.indirect.link().name)
    }
  }

  expect links.size == 3
}
