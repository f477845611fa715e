// A slow model of --gaps, written from the rule's words. It keeps each count's events and no
// ranges, and tries every number in turn, so it suits only small ones. It shares no code with the
// program.
import ./browser { Delivery }

data Arrival { number: Int, id: Text, place: Text }

pub type GapModel { counts: List<List<Arrival>> = [], checked: Int = 0 }

pub fn GapModel.new() -> GapModel { GapModel {} }

// Returns the words for what it finds, if anything.
pub fn GapModel.see(edit self, delivery: Delivery, is_replay: Bool, place: Str) -> Text? {
  digits = delivery.id.char_list()
  if not delivery.has_own_id or not 1 <= digits.size <= 18 { return none }
  if not digits.all(char => char is '0'..='9') { return none }
  number = try delivery.id.to_int()
  arrival = Arrival { number, id: delivery.id, place }
  @checked += 1
  count = copy @counts.last() else {
    @counts.push([arrival])
    return none
  }

  if number >= highest(count) {
    @counts[@counts.size - 1].push(arrival)
    if number <= highest(count) + 1 { return none }
    return "skipped {ids(highest(count) + 1, number - 1)}"
  }

  if is_missing(count, number) {
    @counts[@counts.size - 1].push(arrival)
    return "ID {number} came late"
  }

  if is_replay { return none }
  @counts.push([arrival])
  "the count starts again at {number}"
}

pub fn GapModel.summary(self, received: Int) -> Text {
  var lines = "", total = 0, recovery = ""
  for count in @counts {
    recovery = ""
    var low = 0
    for number in 0..highest(count) {
      if not is_missing(count, number) { continue }
      total += 1
      if not is_missing(count, number - 1) { low = number }
      if is_missing(count, number + 1) { continue }
      skipper = count.first_where(each => each.number > number) else panic("one is higher")
      below = count.first_where(each => each.number == low - 1) else panic("it isn't missing")
      lines.add("Missing {ids(low, number)}, skipped at {skipper.place}\n")
      if recovery == "" {
        recovery = "To recover, request Last-Event-ID \"{below.id}\"\n"
      }
    }
  }

  "{lines}Events checked: {@checked} of {received}. IDs missing: {total}\n{recovery}"
}

fn highest(count: [Arrival]) -> Int {
  count.map(arrival => arrival.number).max() else panic("a count begins with an event")
}

fn is_missing(count: [Arrival], number: Int) -> Bool {
  count[0].number < number < highest(count) and count.all(arrival => arrival.number != number)
}

fn ids(low: Int, high: Int) -> Text {
  if low == high { "ID {low}" } else { "IDs {low} to {high}" }
}
