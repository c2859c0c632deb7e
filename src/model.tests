// A slow, plain auction, written from NOTES.md, which main.tests compares with the server. It
// shares no code with the server.

pub type Grower = ann | bo | cy | dee | eli

pub type Flower = rose | tulip | iris

// `number` is none and `seconds` is 0 while the lot is a draft.
pub data Offer {
  path: Text,
  day: Int,
  grower: Grower,
  flower: Flower,
  number: Int? = none,
  seconds: Int = 0,
  is_late: Bool = false,
  is_withdrawn: Bool = false,
}

// `offers` are in the order of their entry. `catalogs` has each published day's two sales, as
// positions in `offers`. `last_led` has each line of the standings, with a day, or -1 for never.
pub data Model {
  seconds_per_lot: [Int; 3] = [60, 30, 20],  // by flower
  offers: List<Offer> = [],
  catalogs: Map<Int, List<List<Int>>> = Map(),
  last_led: Map<(Flower, Grower), Int> = Map(),
}

// Adds up how far a grower is behind, in millionths of a place, from the catalogs as they stand.
pub fn Model.owed(self, flower: Flower, grower: Grower) -> Int {
  @catalogs.values().sum(sales => {
    group = sales
      .flat_map(sale => sale.map(at => @offers[at]))
      .filter(offer => offer.flower == flower and not offer.is_late)
    counting = Set.of(group.map(offer => offer.grower))
      .keys()
      .filter(
        each_grower => group.any(offer => offer.grower == each_grower and not offer.is_withdrawn)
      )
    place = counting.find(grower) else return 0
    early_places = if counting.size > 4 { 2 } else { 1 }
    early_places * 1_000_000 / counting.size - if place < early_places { 1_000_000 } else { 0 }
  })
}

// Returns a group's drafts in their running order, and notes who led it.
fn Model.run_group(edit self, day: Int, flower: Flower) -> List<Int> {
  drafts = List.filled_by(@offers.size, at => Int(at)).filter(at => {
    @offers[at].day == day and @offers[at].flower == flower and not @offers[at].is_withdrawn
  })

  ordered = drafts.sorted_by(at => {
    grower = @offers[at].grower
    round = drafts.count(other => other < at and @offers[other].grower == grower)
    (round, -@owed(flower, grower), @last_led.get((flower, grower)) else -1, at)
  })

  for place, at in ordered {
    edit led = @last_led.get_or_insert((flower, @offers[at].grower), -1)
    if place == 0 { led = max(led, day) }
  }

  ordered
}

// The rules allow many layouts, so the model is told each sale's groups.
pub fn Model.publish(edit self, day: Int, layout: [List<Flower>]) {
  groups = Flower.all.map(flower => @run_group(day, flower))
  expect layout.flat_map(sale => sale).sorted_by(flower => Int(flower))
    == Flower.all.filter(flower => not groups[Int(flower)].is_empty())

  sales = layout.map(sale => sale.flat_map(flower => groups[Int(flower)]))
  for i, at in sales.flat_map(sale => sale) {
    @offers[at].number = i + 1
    @offers[at].seconds = @seconds_per_lot[Int(@offers[at].flower)]
  }

  @catalogs[day] = sales
}

fn Model.seconds(self, at: Int) -> Int {
  if @offers[at].is_withdrawn { 0 } else { @offers[at].seconds }
}

pub fn Model.enter(edit self, take offer: Offer) {
  if @catalogs.get(offer.day) is some(published) {
    var sales = copy published
    offer.number = sales.sum(sale => sale.size) + 1
    offer.seconds = @seconds_per_lot[Int(offer.flower)]
    offer.is_late = true
    if sales.find_where(sale => sale.any(at => @offers[at].flower == offer.flower)) is some(i) {
      last = sales[i].find_last_where(at => @offers[at].flower == offer.flower) else panic("found")
      sales[i].insert(last + 1, @offers.size)
    } else {
      lengths = sales.map(sale => sale.sum(at => @seconds(at)))
      sales[if lengths[0] <= lengths[1] { 0 } else { 1 }].push(@offers.size)
    }

    @catalogs[offer.day] = sales
  }

  @offers.push(offer)
}

// The sales begin at 06:00.
fn Model.time_after(self, sold: [Int]) -> Text {
  since = sold.sum(at => @seconds(at))
  [6 + since / 3600, since / 60 % 60, since % 60].map(n => n.zero_pad(2)).join(":")
}

pub fn Model.ends(self, day: Int) -> List<Text> {
  (@catalogs.get(day) else []).map(sale => @time_after(sale))
}

// Each line is as `lines_of` in main.tests writes it.
pub fn Model.lines(self, day: Int) -> List<Text> {
  var lines = List<Text>()
  for i, sale in @catalogs.get(day) else [] {
    for place, at in sale {
      Offer { number, flower, grower, is_withdrawn, .. } = @offers[at]
      shown = if is_withdrawn { "withdrawn" } else { @time_after(sale[..place]) }
      lines.push("{i + 1} #{number else panic("it's listed")} {flower.name} {grower.name} {shown}")
    }
  }

  lines
}
