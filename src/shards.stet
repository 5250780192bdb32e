// A code's shards, and which of them a repair is asked for.
import ./field { Width }
import ./matrix { Matrix }

pub type Shard = data(Size) | parity(Size)

pub fn Shard.name(self) -> Text {
  match self {
    :data(number) => "d{number}"
    :parity(number) => "p{number}"
  }
}

pub fn names(shards: [Shard]) -> Text { shards.map(shard => shard.name()).join(" ") }

pub fn packet_names(shards: [Shard], width: Width) -> List<Text> {
  shards.flat_map(shard => List.filled_by(width, packet => "{shard.name()}.{packet}"))
}

pub fn all(code: Matrix) -> List<Shard> {
  List.filled_by(code.columns, number => Shard.data(number))
    + List.filled_by(code.rows.size, number => Shard.parity(number))
}

// Data goes first, by number.
pub fn in_order(shards: [Shard]) -> List<Shard> { shards.sorted_by(shard => shard.place()) }

pub fn Shard.place(self) -> (Int, Int) {
  match self {
    :data(number) => (0, number)
    :parity(number) => (1, number)
  }
}

pub fn Shard.is_in(self, code: Matrix) -> Bool {
  match self {
    :data(number) => number < code.columns
    :parity(number) => number < code.rows.size
  }
}

pub data Request { lost: List<Shard>, wanted: List<Shard> }
  where wanted.size > 0 and wanted.all(shard => lost.has(shard))

pub fn Request.lost_data(self) -> List<Size> {
  @lost.filter_map(shard => if shard is :data(number) { number } else { none })
}

pub fn Request.surviving_parity(self, code: Matrix) -> List<Size> {
  List
    .filled_by(code.rows.size, number => Size(number))
    .filter(number => not @lost.has(:parity(number)))
}

pub data BadRequest { message: Text }

// Takes each use of --lost and of --want. With no --want, every lost shard is wanted.
pub fn parse_request(code: Matrix, lost_lists: [Text], wanted_lists: [Text]) -> Request {
  lost = parse_list(code, "--lost", lost_lists.join(","))
  if wanted_lists.is_empty() { return Request { lost, wanted: lost } }

  wanted = parse_list(code, "--want", wanted_lists.join(","))
  if wanted.first_where(shard => not lost.has(shard)) is some(survivor) {
    fail BadRequest { message: "--want: {survivor.name()} isn't lost" }
  }

  Request { lost, wanted }
}

fn parse_list(code: Matrix, option: Str, list: Str) -> List<Shard> {
  if list.is_empty() {
    fail BadRequest { message: "{option}: expected shards such as d2,d5,p1" }
  }

  var found = Set<Shard>()
  for word in list.split(',') {
    shard = parse_shard(code, word) else {
      known = "d0 to d{code.columns - 1} and p0 to p{code.rows.size - 1}"
      fail BadRequest { message: "{option}: \"{word}\" isn't a shard, as the code has {known}" }
    }

    if found.has(shard) {
      fail BadRequest { message: "{option}: {word} is listed twice" }
    }

    found.add(shard)
  }

  in_order(found.keys())
}

pub fn parse_shard(code: Matrix, word: Str) -> Shard? {
  number = try Size.of(try word.bytes.slice(1, word.size)?.parse_digits(10))
  shard = if word.starts_with("d") { Shard.data(number) } else { Shard.parity(number) }
  if shard.name() == word and shard.is_in(code) { shard } else { none }
}
