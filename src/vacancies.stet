// Tracks which cells are vacant, 64 to a word. A cell is vacant while what's drawn next may still
// change it. That ends when it's filled with a source, or when it's closed and keeps what it has.

pub type Vacancies {
  words: List<u64>,
  pub readonly count: Size,
  // What the words stand for.
  pub readonly is_vacant: ProofOnly<List<Bool>>,
}
  claim @is_vacant.size <= @words.size * 64
  claim every cell, is_vacant in @is_vacant { is_vacant == has_bit(@words[cell / 64], cell % 64) }
  claim @count == @is_vacant.count(is_vacant => is_vacant)

// The source that a cell has been filled with, if it's no longer vacant.
pub spec fn Vacancies.source(self, cells: [u32], cell: Int) -> u32? {
  if 0 <= cell < min(cells.size, @is_vacant.size) and not @is_vacant[cell] {
    cells[cell]
  } else {
    none
  }
}

// A cell keeps the first source that's drawn on it.
pub spec fn drawn(before: u32?, is_hit: Bool, source: u32) -> u32? {
  if before is none and is_hit { source } else { before }
}

// Every cell starts vacant.
pub fn Vacancies.new(count: Size) -> Vacancies {
  claim result.is_vacant.size == count and every is_vacant in result.is_vacant { is_vacant }

  Vacancies {
    words: List.filled(count.ceil_div(64), u64.max_value()),
    count,
    is_vacant: proof_only(range_list(0, count).map(_ => true)),
  }
}

// The bits of a word that stand for the cells from `first` to just before `end`.
inline fn mask(word: Int, first: Int, end: Int) -> u64 {
  claim every bit in 0..64 { has_bit(result, bit) == (first <= word * 64 + bit < end) }

  from_first = u64.max_value() <<% max(first - word * 64, 0)
  before_end = u64.max_value() >> max(word * 64 + 64 - end, 0)
  from_first & before_end
}

pub inline fn Vacancies.has(self, cell: Int) -> Bool {
  proved require 0 <= cell < @is_vacant.size

  claim result == @is_vacant[cell]

  ((@words[cell >> 6] >> (cell & 63)) & 1) != 0
}

pub inline fn Vacancies.has_any(self, first: Int, end: Int) -> Bool {
  require 0 <= first < end
  proved require end <= @is_vacant.size

  claim result or every cell in first..end { not @is_vacant[cell] }

  for word in first >> 6..((end - 1) >> 6) + 1 {
    if (@words[word] & mask(word, first, end)) != 0 { return true }
  }

  false
}

// The first vacant cell from `first` to just before `end`.
pub inline fn Vacancies.first_in(self, first: Int, end: Int) -> Int? {
  proved require first >= 0 and (first >= end or end <= @is_vacant.size)

  claim if result is some(cell) { first <= cell < end and @is_vacant[cell] }
  claim every cell in first..(result else end) { not @is_vacant[cell] }

  if first >= end { return none }
  for word in first >> 6..((end - 1) >> 6) + 1 {
    bits = @words[word] & mask(word, first, end)
    if bits != 0 { return word * 64 + Int(bits.trailing_zeros()) }
  }

  none
}

// Ends a cell's vacancy, and leaves what it holds as it is.
pub inline fn Vacancies.close(edit self, cell: Int) {
  proved require 0 <= cell < @is_vacant.size and @is_vacant[cell]

  claim @is_vacant == (old @is_vacant).with_item_at(cell, false)

  @words[cell >> 6] &= ~(u64(1) << (cell & 63))
  @count -= 1
  @is_vacant = proof_only(@is_vacant.with_item_at(cell, false))
}

// Gives the source to each vacant cell from `first` to just before `end`.
pub inline fn Vacancies.fill(edit self, edit cells: [u32], first: Int, end: Int, source: u32) {
  require 0 <= first < end <= cells.size
  proved require @is_vacant.size == cells.size

  claim @is_vacant.size == cells.size
  claim every cell in 0..cells.size {
    @source(cells, cell) == drawn((old self).source(old cells, cell), first <= cell < end, source)
  }

  for word in first >> 6..((end - 1) >> 6) + 1 {
    invariant every cell in 0..cells.size {
      @source(cells, cell)
        == drawn((old self).source(old cells, cell), first <= cell < min(word * 64, end), source)
    }

    @fill_word(edit cells, word, mask(word, first, end), source)
  }
}

// Gives the source to each vacant cell of a word that's among the `chosen` bits.
inline fn Vacancies.fill_word(edit self, edit cells: [u32], word: Int, chosen: u64, source: u32) {
  proved require @is_vacant.size == cells.size

  claim @is_vacant.size == cells.size
  claim every cell in 0..cells.size {
    @source(cells, cell)
      == drawn((old self).source(old cells, cell), has_bit(chosen, cell - word * 64), source)
  }

  var bits = @words[word] & chosen
  spec taken = bits
  @words[word] ^= bits
  @count -= Int(bits.count_ones())
  while bits != 0 {
    invariant bits & taken == bits and @is_vacant.size == cells.size
    invariant @count + bits.count_ones() == @is_vacant.count(is_vacant => is_vacant)
    invariant every cell in 0..cells.size {
      is_done = has_bit(taken, cell - word * 64) and not has_bit(bits, cell - word * 64)
      @is_vacant[cell] == (old @is_vacant[cell] and not is_done)
        and cells[cell] == if is_done { source } else { (old cells)[cell] }
    }

    cell = word * 64 + Int(bits.trailing_zeros())
    cells[cell] = source
    @is_vacant = proof_only(@is_vacant.with_item_at(cell, false))
    proof lowest_bit_goes(bits)
    bits &= bits - 1
  }
}

proof fn lowest_bit_goes(bits: u64) {
  require bits != 0

  claim has_bit(bits, bits.trailing_zeros())
  claim every bit in 0..64 {
    has_bit(bits & (bits - 1), bit) == (has_bit(bits, bit) and bit != bits.trailing_zeros())
  }

  claim (bits & (bits - 1)).count_ones() == bits.count_ones() - 1
}

test "a cell keeps the first source that it's given" (runs: List<(u8, u8)>) {
  var vacancies = Vacancies(256), cells = [u32(0); 256], expected = [u32(0); 256]
  for index, (a, b) in runs {
    first = Int(min(a, b))
    end = Int(max(a, b)) + 1
    expect vacancies.has(first) == (expected[first] == 0)
    expect vacancies.has_any(first, end) == expected[first..end].has(0)

    vacancies.fill(edit cells, first, end, u32(index + 1))
    for edit cell in expected[first..end] {
      if cell == 0 { cell = u32(index + 1) }
    }

    expect cells == expected
    expect vacancies.count == expected.count(cell => cell == 0)
  }
}

test "a closed cell is passed over" (runs: List<(u8, u8)>) {
  var vacancies = Vacancies(256), is_open = [true; 256]
  for (a, b) in runs {
    (first, end) = (Int(min(a, b)), Int(max(a, b)))
    found = vacancies.first_in(first, end)
    expect found == is_open[first..end].find(true).map(offset => first + offset)
    if found is some(cell) {
      vacancies.close(cell)
      is_open[cell] = false
    }

    expect vacancies.count == is_open.count(each => each)
  }
}
