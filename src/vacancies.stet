// Tracks which cells have no source yet, 64 to a word.

pub type Vacancies { words: List<u64>, pub readonly count: Size }

// Every cell starts vacant.
pub fn Vacancies.new(count: Size) -> Vacancies {
  Vacancies { words: List.filled(count.ceil_div(64), u64.max_value()), count }
}

// The bits of a word that stand for the cells from `first` to just before `end`.
inline fn mask(word: Int, first: Int, end: Int) -> u64 {
  from_first = u64.max_value() <<% max(first - word * 64, 0)
  before_end = u64.max_value() >> max(word * 64 + 64 - end, 0)
  from_first & before_end
}

pub inline fn Vacancies.has_any(self, first: Int, end: Int) -> Bool {
  require 0 <= first < end

  for word in first >> 6..=(end - 1) >> 6 {
    if (@words[word] & mask(word, first, end)) != 0 { return true }
  }

  false
}

// Gives the source to each vacant cell from `first` to just before `end`.
pub inline fn Vacancies.fill(edit self, edit cells: [u32], first: Int, end: Int, source: u32) {
  require 0 <= first < end <= cells.size

  for word in first >> 6..=(end - 1) >> 6 {
    var bits = @words[word] & mask(word, first, end)
    @words[word] ^= bits
    @count -= Int(bits.count_ones())
    while bits != 0 {
      cells[word * 64 + Int(bits.trailing_zeros())] = source
      bits &= bits - 1
    }
  }
}

test "a cell keeps the first source that it's given" (runs: List<(u8, u8)>) {
  var vacancies = Vacancies(256), cells = [u32(0); 256], expected = [u32(0); 256]
  for index, (a, b) in runs {
    first = Int(min(a, b))
    end = Int(max(a, b)) + 1
    expect vacancies.has_any(first, end) == expected[first..end].has(0)

    vacancies.fill(edit cells, first, end, u32(index + 1))
    for edit cell in expected[first..end] {
      if cell == 0 { cell = u32(index + 1) }
    }

    expect cells == expected
    expect vacancies.count == expected.count(cell => cell == 0)
  }
}
