// Cuts a line of shorthand into numbers, dates, tickers, words and signs.
import time { Date }
import ./dates
import ./problem { Place, Problem, refuse, refuse_unknown }
import ./structures
import ../payoff/price { Price, ticks_per_dollar }

pub const max_number = 1_000_000

pub type Side = buy | sell
pub type Direction = debit | credit

pub type Piece =
  | side(Side)
  // A quantity or a percent is read as a price is, in ticks.
  | number(Price)
  | date(Date)
  | ratio(bought: Int, sold: Int)
  | ticker(Text)
  | word(Text)
  | times
  | contracts
  | slash
  | at
  | spot
  | percent
  | at_the_money
  | separator

pub data Token { piece: Piece, place: Place, is_in_dollars: Bool }

const digits = ascii_set("0123456789")
const letters = ascii_set_where(c => c is 'a'..='z')
const capitals = ascii_set_where(c => c is 'A'..='Z')
const max_ticker_size = 5
const iso_date_size = 10
const minus_signs = ["-", "−", "–"]
const spot_words = ["ref", "spot"]

// `text` is what was `typed`, in lower case and without its note.
type Scanner {
  typed: Str,
  text: Str,
  line: Size,
  today: Date,
  start: Size = 0,
  at: Size = 0,
  last_number_end: Size? = none,
}

// Refuses the line at its first mistake.
pub fn scan(text: Str, line: Size, today: Date) -> List<Token> {
  scan_with(text, line, today, mistake => fail mistake)
}

// Every token on a line, even one that comes after a mistake.
pub fn scan_past_mistakes(text: Str, line: Size, today: Date) -> List<Token> {
  scan_with(text, line, today, _ => {})
}

fn scan_with<E>(text: Str, line: Size, today: Date, on_mistake: fn(Problem) fails E) -> List<Token>
    fails E {
  shorthand = without_note(text)
  var scanner = Scanner { typed: text, text: shorthand, line, today }
  var tokens = List<Token>()
  while scanner.at < scanner.text.size {
    next = scanner.next_token() catch mistake {
      on_mistake(mistake)
      continue
    }

    if next is some(token) { tokens.push(token) }
  }

  tokens
}

// This is far quicker than scanning a pasted page of prose.
pub fn may_have_spot(text: Str) -> Bool {
  shorthand = without_note(text)
  spot_words.any(word => shorthand.contains(word))
}

pub fn dates_in(text: Str, line: Size, today: Date) -> List<(Date, Place)> {
  scan_past_mistakes(text, line, today).filter_map(token => {
    if token.piece is :date(date) { (date, token.place) } else { none }
  })
}

fn without_note(line: Str) -> Text { line.cut('#').0.lower_ascii() }

fn Scanner.place(self) -> Place { Place { line: @line, start: @start, end: @at } }

fn Scanner.is_beside_dollar_sign(self) -> Bool {
  @text[..@start].trim_end().ends_with("$") or @text[@at..].starts_with("$")
}

fn Scanner.next_token(edit self) -> Token? {
  @start = @at
  piece = try @next_piece()
  is_in_dollars = piece is :number(_) and @is_beside_dollar_sign()
  Token { piece, place: @place(), is_in_dollars }
}

// Returns none for a space, or anything else that means nothing.
fn Scanner.next_piece(edit self) -> Piece? {
  if @ticker() is some(ticker) { return :ticker(ticker) }
  if @iso_date() is some(date) { return :date(date) }
  if @month_date() is some(date) { return :date(date) }
  if @ratio() is some(ratio) { return ratio }
  if digits.has(@text[@at]) or @text[@at] == '.' { return :number(@number()) }
  if letters.has(@text[@at]) {
    @at = @text.skip(@at, letters)
    @check_word()
    return word_piece(@text[@start..@at])
  }

  @symbol()
}

table word_piece(word: Str) -> Piece {
  "buy" or "b" or "long"              => :side(:buy)
  "sell" or "s" or "short" or "write" => :side(:sell)
  "x"                                 => :times
  "lot" or "lots" or "contract" or "contracts" => :contracts
  "at"                                => :at
  "atm"                               => :at_the_money
  "and"                               => :separator
  else                                => if spot_words.has(word) { :spot } else { :word(word) }
}

// These would pass for tickers in capitals, and the trade wouldn't be the one that they describe.
// Nor would it if they were just deleted, so each has advice on what to write.
table advice_against(word: Str) -> Str? {
  "bull"  => "A bull spread is buy 100/110 cs or sell 90/100 ps."
  "bear"  => "A bear spread is sell 100/110 cs or buy 90/100 ps."
  "ratio" => "Give the ratio in numbers, as in 100/110 1x2 cs."
  "sold"  => "Start the order with sell."
  else    => none
}

fn Scanner.check_word(self) {
  advice = advice_against(@text[@start..@at]) else return
  word = @typed[@start..@at]
  is_in_capitals = word == word.upper_ascii()
  as_ticker = if is_in_capitals { " A ticker of that name needs a $, as in ${word}." } else { "" }
  refuse_unknown(@place(), word, "{advice}{as_ticker}")
}

pub table direction_of(word: Str) -> Direction? {
  "cr" or "credit" => :credit
  "db" or "debit"  => :debit
  else             => none
}

// Reads a ticker such as AAPL, BRK.B or $MAR. In 90$P, the $ is the number's.
fn Scanner.ticker(edit self) -> Text? {
  if @last_number_end == some(@at) { return none }

  is_marked = @text[@at] == '$'
  start = if is_marked { @at + 1 } else { @at }
  name_end = @typed.skip(start, capitals)
  if not (1 <= name_end - start <= max_ticker_size) { return none }

  // It has to be a whole word, or 10K would be ten of K.
  end = if @typed.bytes[name_end..] is ['.', 'A'..='Z', ..] { name_end + 2 } else { name_end }
  if start > 0 and digits.has(@text[start - 1]) { return none }
  if @text.bytes[end..] is ['a'..='z' | '0'..='9', ..] { return none }
  if not is_marked and is_reserved(@text[start..name_end]) { return none }

  @at = end
  Text(@typed[start..end])
}

// Whether a word would be a ticker if it were in capitals.
pub fn could_be_ticker(word: Str) -> Bool { word.size <= max_ticker_size and not is_reserved(word) }

fn is_reserved(word: Str) -> Bool {
  word_piece(word) is not :word(_)
    or advice_against(word) is not none
    or direction_of(word) is not none
    or dates.month_number(word) is not none
    or structures.is_in_a_name(word)
}

fn Scanner.symbol(edit self) -> Piece? {
  symbol = @text[@at..].chars.first() else panic("the line has more in it")
  @at += "{symbol}".size
  if minus_signs.has("{symbol}") { return :side(:sell) }
  match symbol {
    ' ' | '\t' | '\r' | '\u{a0}' | '$' => none
    '+' => :side(:buy)
    '×' => :times
    '/' => :slash
    '@' => :at
    '%' => :percent
    ',' | ';' => :separator
    else => refuse_unknown(@place(), "{symbol}", "A note goes after a #.")
  }
}

// Reads a date such as 2027-03-19.
fn Scanner.iso_date(edit self) -> Date? {
  rest = @text.bytes[@at..]
  if rest.size < iso_date_size or rest.skip(0, digits) != 4 { return none }
  if rest[4] != '-' or rest.skip(5, digits) != 7 or rest[7] != '-' { return none }

  @at += 8
  @skip_date_digits()
  Date.parse(@text.bytes[@start..@at]) else refuse(@place(), "There's no such date.")
}

// Reads a month, with any day that's joined to its front and any year that's joined to its end.
fn Scanner.month_date(edit self) -> Date? {
  day_end = @text.skip(@at, digits)
  month_end = @text.skip(day_end, letters)
  month = try dates.month_number(@text[day_end..month_end])

  @at = month_end
  @skip_date_digits()
  if @at == month_end and @hyphenated_year_end() is some(end) {
    @at = end
    refuse(@place(), "That could be a year or a sale. Write Mar27, or put a space before the -.")
  }

  dates.resolve(@text[@start..day_end], month, @text[month_end..@at], @today)
    else refuse(@place(), "There's no such date. Write one as Mar, Mar27 or 19Mar27.")
}

// The digits that end a date mustn't be the start of a longer number, as they are in Mar27.5c.
fn Scanner.skip_date_digits(edit self) {
  end = @text.skip(@at, digits)
  if end == @at { return }

  @at = @number_end(@at)
  if @at != end {
    refuse(@place(), "Put a space between the date and the number after it.")
  }
}

// A spreadsheet writes Mar27 as Mar-27, and that mustn't be taken for selling 27 contracts.
fn Scanner.hyphenated_year_end(self) -> Size? {
  sign = try minus_signs.first_where(it => @text[@at..].starts_with(it))
  start = @at + sign.size
  end = @text.skip(start, digits)
  is_strike = @text.bytes[end..] is ['a'..='z' | '.' | '/', ..]
  if end - start is 2 | 4 and not is_strike { end } else { none }
}

// Reads a ratio such as 1x2. Longer numbers are a quantity and a strike, as in 10x100c.
fn Scanner.ratio(edit self) -> Piece? {
  [bought, 'x', sold, ..] = @text.bytes[@at..] else return none
  if bought is not '1'..='9' or sold is not '1'..='9' or @number_end(@at + 2) != @at + 3 {
    return none
  }

  @at += 3
  :ratio(Int(bought - '0'), Int(sold - '0'))
}

// A comma between two digits is part of a number, and any other comma separates two orders.
fn Scanner.number_end(self, from: Size) -> Size {
  var end = @text.skip(from, digits)
  while @text.bytes[end..] is ['.', ..] | [',', '0'..='9', ..] { end = @text.skip(end + 1, digits) }
  end
}

fn Scanner.number(edit self) -> Price {
  @at = @number_end(@at)
  @last_number_end = @at
  (grouped, point) = @text[@start..@at].cut('.')
  decimals = point else ""
  if not is_grouped_in_threes(grouped)
      or decimals.skip(0, digits) < decimals.size
      or @text[@start..@at] == "." {
    refuse(@place(), "That isn't a number. Write one as 4.25 or 1,000.")
  }

  if decimals.size > 4 {
    refuse(@place(), "A number can have at most four decimal places.")
  }

  ticks = "{grouped.replace(",", "")}{decimals.pad_end(4, '0')}".to_int()
  if ticks is some(it) and 0 <= it <= max_number * ticks_per_dollar { return it }
  refuse(@place(), "A number can be at most {max_number.with_commas()}.")
}

// No thousands start with a zero, so 0,125 is somebody's decimal.
fn is_grouped_in_threes(whole: Str) -> Bool {
  groups = whole.split(',').list()
  groups.size == 1
    or (groups[0].size <= 3 and not whole.starts_with("0") and groups[1..].all(it => it.size == 3))
}
