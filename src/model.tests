// A slow, plain auction, written from NOTES.md, which main.tests compares with the server. It
// shares no code with the server.

pub type Grower = ann | bo | cy | dee | eli

pub table Flower | seconds: Int {
  rose           | 60
  tulip          | 30
  iris           | 20
}

// `number` is none while the lot is a draft.
pub data Offer {
  path: Text,
  day: Int,
  grower: Grower,
  flower: Flower,
  number: Int? = none,
  is_withdrawn: Bool = false,
}

// `owed` is in millionths of a place, and `last_led` is a day, or -1 for never.
pub data Record { owed: Int = 0, last_led: Int = -1 }

// `offers` are in the order of their entry. `catalogs` has each published day's two sales, as
// positions in `offers`.
pub data Model {
  offers: List<Offer> = [],
  catalogs: Map<Int, List<List<Int>>> = Map(),
  records: Map<(Flower, Grower), Record> = Map(),
}

fn Model.record(self, flower: Flower, grower: Grower) -> Record {
  @records.get((flower, grower)) else Record {}
}

// Returns a group's drafts in their running order, and moves its growers' records.
fn Model.run_group(edit self, day: Int, flower: Flower) -> List<Int> {
  drafts = List.filled_by(@offers.size, at => Int(at)).filter(at => {
    @offers[at].day == day and @offers[at].flower == flower and not @offers[at].is_withdrawn
  })

  ordered = drafts.sorted_by(at => {
    grower = @offers[at].grower
    round = drafts.count(other => other < at and @offers[other].grower == grower)
    (round, -@record(flower, grower).owed, @record(flower, grower).last_led, at)
  })

  count = Set.of(drafts.map(at => @offers[at].grower)).size
  early_places = if count > 4 { 2 } else { 1 }
  for place, at in ordered[..count] {
    edit record = @records.get_or_insert((flower, @offers[at].grower), Record {})
    record.owed += early_places * 1_000_000 / count
    if place < early_places { record.owed -= 1_000_000 }
    if place == 0 { record.last_led = max(record.last_led, day) }
  }

  ordered
}

// The rules allow many layouts, so the model is told each sale's groups.
pub fn Model.publish(edit self, day: Int, layout: [List<Flower>]) {
  groups = Flower.all.map(flower => @run_group(day, flower))
  expect layout.flat_map(sale => sale).sorted_by(flower => Int(flower))
    == Flower.all.filter(flower => not groups[Int(flower)].is_empty())

  sales = layout.map(sale => sale.flat_map(flower => groups[Int(flower)]))
  for i, at in sales.flat_map(sale => sale) { @offers[at].number = i + 1 }
  @catalogs[day] = sales
}

fn Model.seconds(self, at: Int) -> Int {
  if @offers[at].is_withdrawn { 0 } else { @offers[at].flower.seconds }
}

pub fn Model.enter(edit self, take offer: Offer) {
  if @catalogs.get(offer.day) is some(published) {
    var sales = copy published
    offer.number = sales.sum(sale => sale.size) + 1
    if sales.find_where(sale => sale.any(at => @offers[at].flower == offer.flower)) is some(i) {
      last = sales[i].find_last_where(at => @offers[at].flower == offer.flower) else panic("found")
      sales[i].insert(last + 1, @offers.size)
    } else {
      lengths = sales.map(sale => sale.sum(at => @seconds(at)))
      sales[if lengths[0] <= lengths[1] { 0 } else { 1 }].push(@offers.size)
    }

    @catalogs[offer.day] = sales
  }

  @offers.push(offer)
}

// Each line is as `lines_of` in main.tests writes it. The sales begin at 06:00.
pub fn Model.lines(self, day: Int) -> List<Text> {
  var lines = List<Text>()
  for i, sale in @catalogs.get(day) else [] {
    for place, at in sale {
      Offer { number, flower, grower, is_withdrawn, .. } = @offers[at]
      since = sale[..place].sum(earlier => @seconds(earlier))
      clock = [6 + since / 3600, since / 60 % 60, since % 60].map(n => n.zero_pad(2)).join(":")
      shown = if is_withdrawn { "withdrawn" } else { clock }
      lines.push("{i + 1} #{number else panic("it's listed")} {flower.name} {grower.name} {shown}")
    }
  }

  lines
}
