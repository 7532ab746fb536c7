// The log of all that has gone into or out of a bottle, as one user may read it.
import csv
import fields
import text_search
import extra/data_table { Query, ServerPage }
import server/backend { User }
import ../share/amounts { Mg }
import ./access
import ./account
import ./ledger
import ./records { Entry, Reason }
import ./state { State }

pub type Kind = withdrawal | undo | delivery | comparison | weighing

pub data Line {
  key id: Text,
  at: Moment,
  material_id: Text,
  material: Text,
  lot: Text,
  bottle: Int,
  kind: Kind,
  change: Mg,
  person: Text,
  note: Text,
  is_undone: Bool,
  may_undo: Bool,
}

pub Line is fields.Fields

// One page of a material's lines, or of everyone's. The log is only ever in the order of time.
export query page(user: User, db: State, material_id: Text?, query: Query) -> ServerPage<Line> {
  (words, kinds) = (query.search_words(), query.filter_values("kind"))
  var ids = List<Text>()
  for id in ids_of(db, material_id) {
    entry = access.entry(db, id)
    if not kinds.is_empty() and not kinds.has(kind_of(entry.reason).name) { continue }
    if words.is_empty() or mentions(line(db, user, id), words) { ids.push(id) }
  }

  if query.order("-at").is_descending { ids.reverse() }
  found = query.page_of(ids)
  ServerPage {
    rows: found.rows.map(id => line(db, user, id)),
    total: found.total,
    query: found.query,
  }
}

// The whole log, oldest first, for a spreadsheet.
pub fn as_sheet(db: State, user: User) -> csv.Writer {
  var sheet =
    csv.Writer.for_people(',', [:words, :words, :codes, :general, :words, :general, :words, :words])
  sheet.write_row([
    "Time (UTC)", "Material", "Lot", "Bottle", "What", "Change (mg)", "Who", "Experiment or note",
  ])
  for id in db.log.all().keys() {
    Line { at, material, lot, bottle, kind, change, person, note, .. } = line(db, user, id)
    sheet.write_row(["{at}", material, lot, "{bottle}", kind.name, "{change}", person, note])
  }

  sheet
}

fn ids_of(db: State, material_id: Text?) -> List<Text> {
  if material_id is some(id) {
    db.log.all_with_key(it => it.material, id).keys()
  } else {
    db.log.all().keys()
  }
}

// This searches a line as it's shown, so it can't find what the user may not read.
fn mentions(shown: Line, words: [Text]) -> Bool {
  text = "{shown.material} {shown.lot} {shown.person} {shown.note}"
  words.all(word => text_search.contains(text, word))
}

fn line(db: State, user: User, id: Str) -> Line {
  entry = db.log.get(id) else panic("the id came from the log")
  material = db.materials.get(entry.material_id) else panic("a line's material exists")
  batch = db.batches.get(entry.batch_id) else panic("a line's batch exists")
  Line {
    id,
    at: entry.at,
    material_id: entry.material_id,
    material: material.plan.name,
    lot: batch.lot.number,
    bottle: entry.bottle,
    kind: kind_of(entry.reason),
    change: entry.change,
    person: account.name_of(db, entry.by),
    note: note_for(db, user, id, entry),
    is_undone: ledger.is_undone(db, id),
    may_undo: access.undo_refusal(db, user, id, entry) is none,
  }
}

fn note_for(db: State, user: User, id: Str, entry: Entry) -> Text {
  stored = db.experiments.get(id) else return entry.note
  access.experiment(user, stored) else ""
}

table kind_of(reason: Reason) -> Kind {
  :delivery      => :delivery
  :withdrawal    => :withdrawal
  :undo(_)       => :undo
  :comparison(_) => :comparison
  :weighing      => :weighing
}
