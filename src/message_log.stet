// Keeps what the report says about each message and character, in about three bytes a character.
import leb128
import ./characters { Character, average_bit, character_bits }
import ./protocol { Kind, Message, Sender }
import ./speed { Baud, SampleRate, bit_at }

// How a character is shown. It's an ASCII code, or one of these plus the character's eight bits.
pub type Symbol = Int where 0 <= it < symbol_count
pub const first_damaged = 128
pub const first_binary = first_damaged + 256
pub const symbol_count = first_binary + 256

const bookmark_spacing = 128  // No lookup unpacks more characters than this.

pub data Entry {
  kind: Kind,
  sender: Sender,
  baud: Baud,
  measured_bit: F64?,
  earliest: Size,  // The bounds of its first edge.
  latest: Size,
  first: Size,  // Its characters are `first..end`, counting through all messages.
  end: Size,
}

// A sample is in a character if it's after `earliest` and before `end`.
data Unpacked { symbol: Symbol = 0, earliest: Int = 0, end: Int = 0 }

// A character, and where the next one's bytes are. Each is packed as its difference from the last.
data Bookmark { index: Int = -1, character: Unpacked = Unpacked {}, offset: Int = 0 }

pub type MessageLog {
  pub readonly entries: List<Entry> = [],
  // A spike can widen a message's first edge back past an earlier message.
  is_ordered: Bool = true,
  bytes: List<u8> = [],
  bookmarks: List<Bookmark> = [],
  last: Bookmark = Bookmark {},
}

pub fn MessageLog.new() -> MessageLog { MessageLog {} }

pub fn MessageLog.add(
  edit self,
  message: Message,
  characters: [Character],
  sample_rate: SampleRate,
) {
  (start, first) = (message.start, @last.index + 1)
  if @entries.last() is some(previous) and start.earliest < previous.earliest {
    @is_ordered = false
  }

  @entries.push(Entry {
    kind: message.kind,
    sender: message.sender,
    baud: message.baud,
    measured_bit: average_bit(characters),
    earliest: start.earliest,
    latest: start.latest,
    first,
    end: first + characters.size,
  })

  nominal_bit = bit_at(message.baud, sample_rate)
  for index, character in characters {
    bit = average_bit(characters[index..=index]) else nominal_bit
    end = (character.start.time + F64(character_bits) * bit).ceil().to_int()
      else panic("a bit has a length")
    @pack(Unpacked {
      symbol: symbol_of(character, message.kind),
      earliest: character.start.earliest,
      end,
    })
  }
}

fn symbol_of(character: Character, kind: Kind) -> Symbol {
  if not kind.has_parity() and character.ending is :stopped {
    return first_binary + Int(character.raw)
  }

  Int(protocol.value(character) else return first_damaged + Int(character.raw))
}

fn Unpacked.length(self) -> Int { @end - @earliest }

inline fn MessageLog.pack(edit self, character: Unpacked) {
  leb128.put(edit @bytes, u64(character.symbol))
  leb128.put_zigzag(edit @bytes, character.earliest - @last.character.end)
  leb128.put_zigzag(edit @bytes, character.length() - @last.character.length())
  @last = Bookmark { index: @last.index + 1, character, offset: @bytes.size }
  if @last.index % bookmark_spacing == 0 { @bookmarks.push(@last) }
}

inline fn MessageLog.after(self, bookmark: Bookmark) -> Bookmark {
  var offset = bookmark.offset
  symbol = Int(@number(edit offset))
  earliest = bookmark.character.end + leb128.from_zigzag(@number(edit offset))
  length = bookmark.character.length() + leb128.from_zigzag(@number(edit offset))
  Bookmark {
    index: bookmark.index + 1,
    character: Unpacked { symbol, earliest, end: earliest + length },
    offset,
  }
}

inline fn MessageLog.number(self, edit offset: Int) -> u64 {
  leb128.read(@bytes, edit offset) else panic("a character has three numbers")
}

fn MessageLog.bookmark_at(self, index: Size) -> Bookmark {
  var bookmark = @bookmarks[index / bookmark_spacing]
  while bookmark.index < index { bookmark = @after(bookmark) }
  bookmark
}

pub fn MessageLog.symbol(self, message: Size, character: Size) -> Symbol {
  @bookmark_at(@entries[message].first + character).character.symbol
}

pub inline fn MessageLog.each_symbol(self, entry: Entry, visit: fn(Symbol)) {
  var bookmark = @bookmark_at(entry.first)
  loop {
    visit(bookmark.character.symbol)
    if bookmark.index + 1 >= entry.end { break }
    bookmark = @after(bookmark)
  }
}

// The character that a sample is in or after.
pub data Surroundings { message: Size, character: Size, symbol: Symbol, is_inside: Bool }

// Finds the surroundings of rising positions, by carrying on from the last one's.
pub type Locator {
  log: read MessageLog,
  message: Int = -1,
  current: Bookmark = Bookmark {},
  next: Bookmark? = none,  // Of the same message.
  sure_until: Int = -1,    // No other message has to be looked for up to this position.
}

pub fn Locator.new(log: MessageLog) -> Locator { Locator { log } }

// Returns none before any message.
pub inline fn Locator.find(edit self, position: Size) -> Surroundings? {
  if position > @sure_until { @find_message(position) }
  entry = try @log.entries.get(@message)
  while @next is some(next) and next.character.earliest < position { @move_to(next, entry) }
  Surroundings {
    message: @message,
    character: @current.index - entry.first,
    symbol: @current.character.symbol,
    is_inside: position < @current.character.end,
  }
}

fn Locator.find_message(edit self, position: Size) {
  begun = @log.entries.partition_point(entry => entry.earliest < position)
  if @log.is_ordered {
    @sure_until = @log.entries.get(begun)?.earliest else Int.max_value()
  }

  if begun - 1 == @message { return }

  @message = begun - 1
  entry = @log.entries.get(@message) else return
  bookmarks =
    @log.bookmarks[entry.first.ceil_div(bookmark_spacing)..entry.end.ceil_div(bookmark_spacing)]
  passed = bookmarks.partition_point(bookmark => bookmark.character.earliest < position)
  @move_to(bookmarks.get(passed - 1) else @log.bookmark_at(entry.first), entry)
}

inline fn Locator.move_to(edit self, bookmark: Bookmark, entry: Entry) {
  @current = bookmark
  @next = if bookmark.index + 1 < entry.end { @log.after(bookmark) } else { none }
}
