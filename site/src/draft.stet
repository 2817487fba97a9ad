// A job as it's being typed, which may be half finished.
import json { Json }
import ./job { Job, Piece, Side, Vein, longest_side, shortest_side }
import ./slab { Kerf }
import ./words

// Pieces are marked from A to Z.
pub const most_rows = 26

pub data Row is Json {
  key id: Int,
  name: Text = "",
  length: Text = "",
  width: Text = "",
  vein: Vein = :along,
  is_mirrored: Bool = false,
}

pub data Draft is Json { rows: List<Row> = [], kerf: Kerf = 4, next_id: Int = 0 }
  where rows.size <= most_rows

// A row is changed and removed by its id, so saved rows get new ones if theirs could clash.
pub fn read_draft(text: Str) -> Draft? {
  saved = try json.try_decode<Draft>(text)
  ids = Set.of(saved.rows.map(row => row.id))
  is_counted = i32.of(saved.next_id) is not none and saved.rows.all(row => row.id < saved.next_id)
  if is_counted and ids.size == saved.rows.size { return saved }
  var renumbered = Draft { kerf: saved.kerf }
  renumbered.replace_rows(saved.rows)
  renumbered
}

pub fn read_side(text: Str) -> Side? { Side.of(try text.trim().parse_digits(10)) }

// A row that has nothing typed in it doesn't hold up the search.
pub fn Row.is_blank(self) -> Bool {
  @name.is_blank() and @length.is_blank() and @width.is_blank()
}

pub fn Row.problem(self) -> Text? {
  if @is_blank() { return none }
  for (side, text) in [("length", @length), ("width", @width)] {
    if text.is_blank() { return "Add its {side}." }
    if read_side(text) is none {
      return "Give the {side} in whole millimeters, from {shortest_side} to {longest_side}."
    }
  }

  none
}

fn Row.piece(self, position: Int) -> Piece? {
  Piece {
    name: if @name.is_blank() { "Piece {words.letter(position)}" } else { @name.trim() },
    length: try read_side(@length),
    width: try read_side(@width),
    vein: @vein,
    is_mirrored: @is_mirrored,
  }
}

spec fn Row.describes(self, piece: Piece) -> Bool {
  read_side(@length) == piece.length
    and read_side(@width) == piece.width
    and @vein == piece.vein
    and @is_mirrored == piece.is_mirrored
}

// This is none while a row has a problem, since slabs for part of a job could mislead.
pub fn Draft.job(self) -> Job? {
  claim if result is some(job) {
    job.kerf == @kerf and job.pieces.size == @rows.count(row => not row.is_blank())
  }

  // No row that has a name or a size typed in it is left out.
  claim if result is some(job) {
    job.pieces.size == @rows.count(
      row => not row.name.is_blank() or not row.length.is_blank() or not row.width.is_blank()
    )
  }

  // Each piece is as its row was typed, and they're in the same order.
  claim if result is some(job) {
    every at, row in @rows.filter(it => not it.is_blank()) { row.describes(job.pieces[at]) }
  }

  var pieces = List<Piece>()
  for row in @rows {
    if not row.is_blank() { pieces.push(try row.piece(pieces.size)) }
  }

  Job { pieces, kerf: @kerf }
}

// How a layout's job differs from what's typed.
pub type Mismatch = piece_left_out | piece_removed | other_saw

// This is none if the job has just the rows and the saw that are typed now, in any order.
pub fn Draft.mismatch_with(self, job: Job) -> Mismatch? {
  claim (result is none)
    == (job.kerf == @kerf and @job() is some(typed) and is_permutation(job.pieces, typed.pieces))

  typed = @job() else return :piece_left_out

  // This goes by the count, since removing a row renames any nameless pieces below it.
  if typed.pieces.size < job.pieces.size { return :piece_removed }
  for piece in typed.pieces + job.pieces {
    if typed.pieces.count(it => it == piece) != job.pieces.count(it => it == piece) {
      return :piece_left_out
    }
  }

  if job.kerf != @kerf { :other_saw } else { none }
}

// The letter that a row's piece has in the drawings. A blank row has no piece.
pub fn Draft.letter_at(self, index: Size) -> Text? {
  if @rows[index].is_blank() { return none }
  words.letter(@rows[..index].count(row => not row.is_blank()))
}

// Adds a row under a new id, if there's room for it.
pub fn Draft.insert(edit self, index: Size, row: Row) {
  if @rows.size >= most_rows { return }
  @rows.insert(min(index, @rows.size), Row { ..row, id: @next_id })
  @next_id += 1
}

pub fn Draft.replace_rows(edit self, rows: [Row]) {
  @rows.clear()
  for row in rows { @insert(@rows.size, row) }
}
