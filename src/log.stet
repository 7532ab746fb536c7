// The log of all that has gone into or out of a bottle, as one user may read it.
import csv
import fields
import text_search
import extra/data_table { Query, ServerPage }
import server/backend { User }
import server/store { InMemory, Table }
import ../share/amounts { Mg }
import ../share/searching
import ./access
import ./account
import ./indexes { EntryIndexes }
import ./ledger
import ./records { Entry, Reason }
import ./state { State }

pub type Kind = withdrawal | correction | undo | delivery | comparison | weighing | sent_back

// What a correction did, and to whose withdrawal.
pub data Correction { was: Mg, now: Mg, chemist: Text, taken_at: Moment }

pub data Line {
  key id: Text,
  at: Moment,
  material_id: Text,
  material: Text,
  lot: Text,
  bottle: Int,
  kind: Kind,
  change: Mg,
  person: Text,
  note: Text,
  correction: Correction?,  // on a correction's line
  corrected_to: Mg?,        // on the line of a withdrawal that has been corrected
  times_corrected: Int,
  is_undone: Bool,
  may_undo: Bool,  // or correct
}

pub Line is fields.Fields

// One page of a material's lines, or of everyone's. The log is only ever in the order of time.
// So that privacy.stet's proofs can follow them, this and `as_sheet` call `line` only in a `map`.
export query page(user: User, db: State, material_id: Text?, query: Query) -> ServerPage<Line> {
  terms = searching.terms(query.search)
  var ids = ids_of(db.log, material_id, query.filter_values("kind"))
  if not terms.is_empty() {
    ids = only_marked(ids, ids.map(id => mentions(line(db, user, id), terms)))
  }

  if query.order("-at").is_descending { ids.reverse() }
  found = query.page_of(ids)
  ServerPage {
    rows: found.rows.map(id => line(db, user, id)),
    total: found.total,
    query: found.query,
  }
}

// The whole log, oldest first, for a spreadsheet.
pub fn as_sheet(db: State, user: User) -> csv.Writer {
  sheet_of(ids_of(db.log, none, []).map(id => line(db, user, id)))
}

fn sheet_of(lines: [Line]) -> csv.Writer {
  var sheet = csv.Writer.for_people(',', [
    :words, :words, :codes, :general, :words, :general, :words, :words, :general, :general, :words,
    :words,
  ])
  sheet.write_row([
    "Time (UTC)", "Material", "Lot", "Bottle", "What", "Change (mg)", "Who", "Experiment or note",
    "Old amount (mg)", "New amount (mg)", "Taken by", "Taken at (UTC)",
  ])
  for shown in lines {
    Line { at, material, lot, bottle, kind, change, person, note, .. } = shown
    cells: List<Text> = ["{at}", material, lot, "{bottle}", kind.name, "{change}", person, note]
    sheet.write_row(cells + correction_cells(shown.correction))
  }

  sheet
}

fn correction_cells(correction: Correction?) -> List<Text> {
  Correction { was, now, chemist, taken_at } = correction else return ["", "", "", ""]
  ["{was}", "{now}", chemist, "{taken_at}"]
}

// With no kinds, it has lines of every kind.
fn ids_of(
  log: Table<Text, Entry, InMemory, EntryIndexes>,
  material_id: Text?,
  kinds: [Text],
) -> List<Text> {
  var ids = if material_id is some(id) {
    log.all_with_key(it => it.material, id).keys()
  } else {
    log.all().keys()
  }

  if not kinds.is_empty() {
    ids.retain(id => log.get(id) is some(entry) and kinds.has(kind_of(entry.reason).name))
  }

  ids
}

fn only_marked(ids: [Text], marks: [Bool]) -> List<Text> {
  var kept = List<Text>()
  for position, id in ids {
    if marks[position] { kept.push(id) }
  }

  kept
}

// This searches a line as it's shown, so it can't find what the user may not read.
fn mentions(shown: Line, terms: [Text]) -> Bool {
  text =
    "{shown.material} {shown.lot} {shown.person} {shown.note} {shown.correction?.chemist else ""}"
  bottle = "bottle {shown.bottle}"
  terms.all(term => term == bottle or text_search.contains(text, term))
}

fn line(db: State, user: User, id: Str) -> Line {
  entry = db.log.get(id) else panic("the id came from the log")
  material = db.materials.get(entry.material_id) else panic("a line's material exists")
  batch = db.batches.get(entry.batch_id) else panic("a line's batch exists")
  corrected = db.corrected.get(id)
  Line {
    id,
    at: entry.at,
    material_id: entry.material_id,
    material: material.plan.name,
    lot: batch.lot.number,
    bottle: entry.bottle,
    kind: kind_of(entry.reason),
    change: entry.change,
    person: account.name_of(db, entry.by),
    note: note_for(db, user, id, entry),
    correction: correction_of(db, entry),
    corrected_to: corrected?.amount,
    times_corrected: corrected?.times_corrected else 0,
    is_undone: ledger.is_undone(db, id),
    may_undo: access.refusal_of(:undo, db, user, id, entry) is none,
  }
}

fn correction_of(db: State, entry: Entry) -> Correction? {
  :correction(withdrawal_id, was, now) = entry.reason else return none
  withdrawal = db.log.get(withdrawal_id) else panic("a correction's withdrawal exists")
  Correction { was, now, chemist: account.name_of(db, withdrawal.by), taken_at: withdrawal.at }
}

fn note_for(db: State, user: User, id: Str, entry: Entry) -> Text {
  stored = db.experiments.get(id) else return entry.note
  access.private_detail(user, stored) else ""
}

table kind_of(reason: Reason) -> Kind {
  :delivery            => :delivery
  :withdrawal          => :withdrawal
  :correction(_, _, _) => :correction
  :undo(_)             => :undo
  :comparison(_)       => :comparison
  :weighing            => :weighing
  :sent_back           => :sent_back
}
