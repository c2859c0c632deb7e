// A slow, plain auction, written from NOTES.md, which scenes/against_model.tests compares with the
// server. It shares no code with the server.
import time { Date }

pub type Grower = ann | bo | cy | dee | eli

pub type Flower = rose | tulip | iris

// `number` is none and `seconds` is 0 while the lot is a draft.
pub data Offer {
  path: Text,
  day: Date,
  grower: Grower,
  flower: Flower,
  number: Int? = none,
  seconds: Int = 0,
  is_late: Bool = false,
  is_withdrawn: Bool = false,
  is_reached: Bool = false,
  called_at: Int? = none,
}

// `offers` are in the order of their entry. `catalogs` has each published day's two sales, as
// positions in `offers`. `last_led` has each line of the standings, with none for never.
// Times are in seconds from their day's start. Only `today` is ever called, held or begun.
pub data Model {
  today: Date,
  seconds_per_lot: [Int; 3] = [60, 30, 20],  // by flower
  offers: List<Offer> = [],
  catalogs: Map<Date, List<List<Int>>> = Map(),
  editions: Map<Date, Int> = Map(),
  last_led: Map<(Flower, Grower), Date?> = Map(),
  now: Int = -3600,
  runs_from: [Int; 2] = [0, 0],  // by sale
}

// Adds up how far a grower is behind, in millionths of a place, from the catalogs as they stand.
pub fn Model.owed(self, flower: Flower, grower: Grower) -> Int {
  @catalogs.values().sum(sales => {
    group = sales
      .flat_map(sale => sale.map(at => @offers[at]))
      .filter(offer => offer.flower == flower and not offer.is_late)
    counting = Set.of(group.map(offer => offer.grower))
      .keys()
      .filter(
        each_grower => group.any(offer => offer.grower == each_grower and not offer.is_withdrawn)
      )
    place = counting.find(grower) else return 0
    early_places = if counting.size > 4 { 2 } else { 1 }
    early_places * 1_000_000 / counting.size - if place < early_places { 1_000_000 } else { 0 }
  })
}

// Returns a group's drafts in their running order, and notes who led it.
fn Model.run_group(edit self, day: Date, flower: Flower) -> List<Int> {
  drafts = List.filled_by(@offers.size, at => Int(at)).filter(at => {
    @offers[at].day == day and @offers[at].flower == flower and not @offers[at].is_withdrawn
  })

  ordered = drafts.sorted_by(at => {
    grower = @offers[at].grower
    round = drafts.count(other => other < at and @offers[other].grower == grower)
    led = @last_led.get((flower, grower)) else none
    (round, -@owed(flower, grower), led?.day_number() else -1, at)
  })

  for place, at in ordered {
    edit led = @last_led.get_or_insert((flower, @offers[at].grower), none)
    if place == 0 { led = max(led else day, day) }
  }

  ordered
}

pub fn Model.retime(edit self, flower: Flower, seconds: Int) {
  @seconds_per_lot[Int(flower)] = seconds
}

// The rules allow many layouts, so the model is told each sale's groups.
pub fn Model.publish(edit self, day: Date, layout: [List<Flower>]) {
  groups = Flower.all.map(flower => @run_group(day, flower))
  expect layout.flat_map(sale => sale).sorted_by(flower => Int(flower))
    == Flower.all.filter(flower => not groups[Int(flower)].is_empty())

  sales = layout.map(sale => sale.flat_map(flower => groups[Int(flower)]))
  for i, at in sales.flat_map(sale => sale) {
    @offers[at].number = i + 1
    @offers[at].seconds = @seconds_per_lot[Int(@offers[at].flower)]
  }

  @catalogs[day] = sales
}

fn Model.is_to_come(self, at: Int) -> Bool {
  not @offers[at].is_withdrawn and not @offers[at].is_reached
}

// When the lot in this place would begin, in one of a published day's sales.
fn Model.time_at(self, day: Date, sale: Int, place: Int) -> Int {
  above = @sale(day, sale)[..place].filter(at => @is_to_come(at))
  (if day == @today { @runs_from[sale] } else { 0 }) + above.sum(at => @offers[at].seconds)
}

fn Model.sale(self, day: Date, sale: Int) -> List<Int> {
  (@catalogs.get(day) else panic("it's published"))[sale]
}

fn Model.end(self, day: Date, sale: Int) -> Int { @time_at(day, sale, @sale(day, sale).size) }

// Returns a listed lot's sale, and its place in that.
fn Model.find(self, at: Int) -> (Int, Int) {
  places = [0, 1].filter_map(sale => (sale, try @sale(@offers[at].day, sale).find(at)))
  places[0]
}

fn Model.is_over(self) -> Bool { @now >= 86_400 }

pub fn Model.edition(self, day: Date) -> Int { @editions.get(day) else 0 }

// Counts a supplement, if the day is published.
fn Model.issue(edit self, day: Date) {
  if @catalogs.has(day) { @editions.get_or_insert(day, 0) += 1 }
}

// Each of a member's requests returns its refusal, as in "409 too_late", or "" if it's accepted.
pub fn Model.enter(edit self, take offer: Offer) -> Text {
  if @catalogs.get(offer.day) is some(published) {
    var sales = copy published
    offer.number = sales.sum(sale => sale.size) + 1
    offer.seconds = @seconds_per_lot[Int(offer.flower)]
    offer.is_late = true
    running = [0, 1].filter(sale => @end(offer.day, sale) > @now)
    i = sales.find_where(sale => sale.any(at => @offers[at].flower == offer.flower))
      else running.sorted_by(sale => @end(offer.day, sale)).first().map(sale => sale)
      else return "409 too_late"
    last = sales[i].find_last_where(at => @offers[at].flower == offer.flower)
    place = last.map(at => at + 1) else sales[i].size
    if @is_over()
        or sales[i][place..].any(at => @offers[at].is_reached)
        or @time_at(offer.day, i, place) <= @now {
      return "409 too_late"
    }

    sales[i].insert(place, @offers.size)
    @catalogs[offer.day] = sales
  }

  @issue(offer.day)
  @offers.push(offer)
  ""
}

pub fn Model.edit_draft(edit self, at: Int, flower: Flower) -> Text {
  if @catalogs.has(@offers[at].day) { return "409 published" }
  if @offers[at].is_withdrawn { return "404 not_found" }
  @offers[at].flower = flower
  ""
}

pub fn Model.withdraw(edit self, at: Int, by_auctioneer: Bool) -> Text {
  if @offers[at].number is none {
    if @offers[at].is_withdrawn { return "404 not_found" }
  } else {
    (sale, place) = @find(at)
    if @is_over() or @offers[at].is_reached { return "409 too_late" }
    if @offers[at].is_withdrawn { return "409 withdrawn" }
    if not by_auctioneer and @time_at(@offers[at].day, sale, place) <= @now {
      return "409 too_late"
    }
  }

  @offers[at].is_withdrawn = true
  @issue(@offers[at].day)
  ""
}

// Returns the lots that go, in the order of their supplements, or none if it's too late.
pub fn Model.withdraw_all(
  edit self,
  day: Date,
  grower: Grower,
  by_auctioneer: Bool,
) -> List<Offer>? {
  if @catalogs.has(day) and (@is_over() or (not by_auctioneer and @now >= 0)) { return none }
  own = List
    .filled_by(@offers.size, at => Int(at))
    .filter(at => @offers[at].day == day and @offers[at].grower == grower and @is_to_come(at))
    .sorted_by(at => @offers[at].number else at)
  for at in own {
    @offers[at].is_withdrawn = true
    @issue(day)
  }

  own.map(at => @offers[at])
}

fn Model.passes_far_lot(self, sale: Int, place: Int) -> Bool {
  for above, at in @sale(@today, sale)[..place] {
    if @is_to_come(at) and @time_at(@today, sale, above) > @now + 300 { return true }
  }

  false
}

// Returns the number of the furthest lot that can be called in this lot's sale.
pub fn Model.furthest_call(self, at: Int) -> Int? {
  accepted = @sale(@today, @find(at).0).filter(other => {
    var tried = copy self
    tried.call(other) == ""
  })

  @offers[try accepted.last()].number
}

pub fn Model.call(edit self, at: Int) -> Text {
  if @now < 0 { return "409 too_early" }
  if @is_over() or @offers[at].is_reached { return "409 too_late" }
  if @offers[at].is_withdrawn { return "409 withdrawn" }
  (sale, place) = @find(at)
  if @passes_far_lot(sale, place) { return "409 too_far" }
  for above in @sale(@today, sale)[..place + 1] {
    @offers[above].is_reached = not @offers[above].is_withdrawn
    @offers[above].called_at = if above == at { @now } else { none }
  }

  @runs_from[sale] = @now + @offers[at].seconds
  @issue(@today)
  ""
}

pub fn Model.hold(edit self, sale: Int, until: Int) -> Text {
  if @is_over() { return "409 too_late" }
  if until <= @now or until < 0 or until >= 86_400 { return "400 bad_until" }
  (lines, from) = (@lines(@today), @runs_from[sale])
  @runs_from[sale] = until
  if @lines(@today) == lines {
    @runs_from[sale] = from
    return "409 no_change"
  }

  @issue(@today)
  ""
}

// The sales begin at 06:00.
fn time_of_day(since: Int) -> Text {
  [(6 + since / 3600) % 24, since / 60 % 60, since % 60].map(n => n.zero_pad(2)).join(":")
}

pub fn Model.ends(self, day: Date) -> List<Text> {
  [0, 1].map(sale => time_of_day(@end(day, sale)))
}

// Each line is as `lines_of` in scenes/helpers/replies.tests writes it.
pub fn Model.lines(self, day: Date) -> List<Text> {
  var lines = List<Text>()
  for i, sale in @catalogs.get(day) else [] {
    for place, at in sale {
      Offer { number, flower, grower, is_withdrawn, is_reached, called_at, .. } = @offers[at]
      shown = if is_withdrawn {
        "withdrawn"
      } else if called_at is some(since) {
        "reached {time_of_day(since)}"
      } else if is_reached {
        "reached"
      } else {
        time_of_day(@time_at(day, i, place))
      }

      lines.push("{i + 1} #{number else panic("it's listed")} {flower.name} {grower.name} {shown}")
    }
  }

  lines
}

// Each sale is as `board_lines` in scenes/helpers/replies.tests writes it.
pub fn Model.board(self, day: Date) -> List<Text> {
  [0, 1].map(i => {
    sale = @sale(day, i)
    called = sale.filter(at => @offers[at].called_at is not none)
    var parts = called.map(at => "#{@offers[at].number else panic("it's listed")}")
    to_come = sale.filter(at => @is_to_come(at))
    for flower, lots in to_come.group_by(at => @offers[at].flower) {
      from = @time_at(day, i, @find(lots[0]).1)
      to = from + lots.sum(at => @offers[at].seconds)
      parts.push("{lots.size} {flower.name} {time_of_day(from)}-{time_of_day(to)}")
    }

    parts.push("ends {time_of_day(@end(day, i))}")
    parts.join(", ")
  })
}
